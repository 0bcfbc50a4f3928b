// Changing a camera's lens about a point.
part of frustum

// A parallel lens needs no height here, since the switch works it out. A field of view is vertical,
// and in radians.
pub type LensChoice = parallel | perspective(F64)

// Changes the lens, and keeps everything at a point's depth where it is on the screen. Going to
// parallel, the eye stays. Going to a field of view, it moves along the direction.
pub fn Camera.switch_lens(self, point: Vector, choice: LensChoice) -> Camera fails MoveError {
  claim if succeeds { result.keeps_spot_of(self, point) }
  claim if succeeds { result.keeps_settings_of(self) }
  claim if succeeds { identical(result.setup.direction, @setup.direction) }
  claim if not @has_in_front(point) { fails }

  @check_in_front(point)
  bearing = @measure(point)
  match choice {
    :parallel => @to_parallel(point, bearing)
    :perspective(angle) => @to_perspective(point, bearing, angle)
  }
}

fn Camera.to_parallel(self, point: Vector, bearing: Bearing) -> Camera fails MoveError {
  if @setup.lens is :parallel(_) { return self }

  // The eye has to stay, so it's the height that makes room for a point on the viewport's edge.
  var half_height = @half_height.at(bearing.depth)
  if @sees(point) {
    viewport = @setup.viewport
    needed = max(bearing.up.abs(), bearing.right.abs() * viewport.height / viewport.width)
    half_height = max(half_height, needed * (1.0 + 4.0 * F64.epsilon()))
  }

  setup = Setup { ..@setup, lens: :parallel(2.0 * half_height) }
  finish_move(setup, point, @spot_of(point), bearing.depth)
}

fn Camera.to_perspective(self, point: Vector, bearing: Bearing, angle: F64) -> Camera
    fails MoveError {
  lens = Lens.perspective(angle)
  spread = lens.half_height() else fail :bad_camera(:bad_lens)

  // If the lens fits already, dividing could add a rounding error to the depth, and push far back.
  half_height = @half_height.at(bearing.depth)
  fits = spread.at(bearing.depth) == half_height
  depth = if fits { bearing.depth } else { half_height / spread.per_depth }
  if depth <= @setup.near { fail :too_close }
  @move_about(point, Bearing { ..bearing, depth }, lens)
}
