// Where a point is from the eye, along the camera's own axes.
part of frustum

data Bearing { right: F64, up: F64, depth: F64 }

fn Camera.measure(self, point: Vector) -> Bearing {
  from_eye = point - @setup.eye
  Bearing { right: @right.dot(from_eye), up: @up.dot(from_eye), depth: @forward.dot(from_eye) }
}

// The bearing of the point that has this screen position and depth.
fn Camera.bearing_at(self, screen: ScreenPoint) -> Bearing {
  depth = screen.depth
  (rightward, upward) = @setup.viewport.from_middle(screen.x, screen.y)
  Bearing { right: rightward * @half_width.at(depth), up: upward * @half_height.at(depth), depth }
}

// The way from the eye to a point that has this bearing, in the world.
fn Camera.offset(self, bearing: Bearing) -> Vector {
  @right * bearing.right + @up * bearing.up + @forward * bearing.depth
}

// Undoes `measure`: returns the eye from which a point has this bearing.
fn Camera.eye_for(self, point: Vector, bearing: Bearing) -> Vector { point - @offset(bearing) }
