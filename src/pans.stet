// Dragging a point across the screen.
part of frustum

// Slides the eye across the view until a point lines up with a screen position, at the same depth.
// The position may be outside the viewport, as a pointer can be during a drag.
pub fn Camera.pan(self, point: Vector, x: F64, y: F64) -> Camera fails MoveError {
  spec view = @setup.viewport
  spec is_on_screen = view.x <= x <= view.x + view.width and view.y <= y <= view.y + view.height

  claim if succeeds and @sees(point) and is_on_screen { result.has_at_spot(point, x, y) }

  claim if succeeds {
    identical(result.setup, Setup { ..@setup, eye: result.setup.eye })
  }

  claim if not @has_in_front(point) { fails }

  if not (x.abs() <= max_magnitude and y.abs() <= max_magnitude) { fail :bad_position }

  @check_in_front(point)
  bearing = @bearing_at(ScreenPoint { x, y, depth: @depth_to_keep(point) })
  spot: Spot? = if @setup.viewport.has(x, y) { vec2(x, y) } else { none }
  @slide(point, bearing, @setup.lens, spot)
}
