// From the screen back to the world.
part of frustum

// It starts on the near plane, so that it can't hit anything that was clipped away, and reaches the
// far plane after `length`. The direction is a unit vector.
pub data Ray { origin: Vector, direction: Vector, length: F64 }

pub fn Ray.at(self, distance: F64) -> Vector { @origin + @direction * distance }

pub data BadScreenPoint {}

BadScreenPoint is Shown {
  fn text(self) -> Text {
    "the screen position isn't a number, or is too far out to be in the world"
  }
}

// Returns the ray of the points that land on a screen position. That may be outside the viewport,
// as a pointer can be during a drag.
pub fn Camera.ray(self, x: F64, y: F64) -> Ray fails BadScreenPoint {
  origin = @unproject(ScreenPoint { x, y, depth: @setup.near })

  // Subtracting two points on the ray would lose precision far from the world's origin.
  (rightward, upward) = @setup.viewport.from_middle(x, y)
  step = @offset(Bearing {
    right: rightward * @half_width.per_depth,
    up: upward * @half_height.per_depth,
    depth: 1.0,
  })

  if not is_in_range(step) { fail BadScreenPoint {} }

  stretch = step.length()
  Ray { origin, direction: step / stretch, length: (@setup.far - @setup.near) * stretch }
}

// Undoes `project`. The position and the depth needn't be in view.
pub fn Camera.unproject(self, screen: ScreenPoint) -> Vector fails BadScreenPoint {
  point = @to_world(screen)
  if not point.is_finite() { fail BadScreenPoint {} }
  point
}

fn Camera.to_world(self, screen: ScreenPoint) -> Vector {
  @setup.eye + @offset(@bearing_at(screen))
}
