// Zooming in on a point, or out from it.
part of frustum

// Makes things at a point's depth look `factor` times as large, and leaves the point where it is on
// the screen. A parallel camera changes its height and slides across the view. A perspective one
// moves along the line to the point, and stops coming closer when the point's depth is twice near.
pub fn Camera.zoom(self, point: Vector, factor: F64) -> Camera fails MoveError {
  claim if succeeds { result.keeps_spot_of(self, point) }
  claim if succeeds { result.keeps_settings_of(self) }
  claim if succeeds { identical(result.setup.direction, @setup.direction) }
  claim if not @has_in_front(point) { fails }

  if not (0.0 < factor <= max_magnitude) { fail :bad_factor }

  @check_in_front(point)
  match @setup.lens {
    :parallel(height) => @zoom_parallel(point, factor, height)
    :perspective(_) => @zoom_perspective(point, factor)
  }
}

fn Camera.zoom_parallel(self, point: Vector, factor: F64, height: F64) -> Camera fails MoveError {
  Bearing { right, up, .. } = @measure(point)
  bearing = Bearing { right: right / factor, up: up / factor, depth: @depth_to_keep(point) }
  @slide(point, bearing, :parallel(height / factor), @spot_of(point))
}

fn Camera.zoom_perspective(self, point: Vector, factor: F64) -> Camera fails MoveError {
  claim if succeeds { result.keeps_spot_of(self, point) }

  bearing = @measure(point)
  depth = max(bearing.depth / factor, min(bearing.depth, 2.0 * @setup.near))
  if depth == bearing.depth { return self }

  growth = bearing.depth / depth
  along_line = Bearing { right: bearing.right / growth, up: bearing.up / growth, depth }
  @move_about(point, along_line, @setup.lens)
}
