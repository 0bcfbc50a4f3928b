// Moving a camera about a point.
//
// Each move decides where its point belongs along the camera's axes, and works back from the point
// to the eye. Adding a step to the old eye would lose the digits that a close-up needs.
part of frustum

// `bad_camera` holds the reason that the moved camera would be refused.
pub type MoveError =
  | bad_point
  | bad_angle
  | bad_position
  | bad_factor
  | not_in_front
  | too_close
  | bad_camera(SetupError)
  | imprecise

MoveError is Shown {
  fn text(self) -> Text {
    match self {
      :bad_point => "the point's coordinates must be within 1e100 of 0"
      :bad_angle => "the turn and the tilt must be within 1e100 of 0"
      :bad_position => "the screen position must be within 1e100 of 0"
      :bad_factor => "the zoom factor must be over 0 and at most 1e100"
      :not_in_front => "the point is behind the camera, or level with a perspective camera's eye"
      :too_close => "with that field of view, the point's depth would be near or less"
      :bad_camera(reason) => "the moved camera would be refused, since {reason}"
      :imprecise => "an F64 has too few digits to put the point in its place on the screen"
    }
  }
}

// Slides the eye across the view until a point lines up with a screen position, at the same depth.
// The position may be outside the viewport, as a pointer can be during a drag.
pub fn Camera.pan(self, point: Vector, x: F64, y: F64) -> Camera fails MoveError {
  spec view = @setup.viewport
  spec is_on_screen = view.x <= x <= view.x + view.width and view.y <= y <= view.y + view.height

  claim if succeeds and @sees(point) and is_on_screen { result.has_in_place(point, x, y) }

  claim if succeeds {
    identical(result.setup, Setup { ..@setup, eye: result.setup.eye })
  }

  claim if not @has_in_front(point) { fails }

  if not (x.abs() <= max_magnitude and y.abs() <= max_magnitude) { fail :bad_position }

  @check_in_front(point)
  bearing = @bearing_at(ScreenPoint { x, y, depth: @depth_to_keep(point) })
  spot: Spot? = if @setup.viewport.has(x, y) { vec2(x, y) } else { none }
  @slide(point, bearing, @setup.lens, spot)
}

// Gives a point a new bearing and the camera a new lens, which together should put the point at
// this spot. The bearing's depth is the point's `depth_to_keep`.
fn Camera.slide(self, point: Vector, bearing: Bearing, lens: Lens, spot: Spot?) -> Camera
    fails MoveError {
  setup = Setup { ..@setup, eye: @eye_for(point, bearing), lens }

  // Whether the point has to end up in view goes by the depth that this camera sees. The bearing's
  // can differ by rounding, and could be just outside near or far for a point that's visible now.
  seen_depth = @measure(point).depth
  finish_move(setup, point, spot, seen_depth, Run.slides(@slide_start()))
}

// A slide across the view changes no depth, so a run of them all measure from where the first one
// started. If each measured from its own eye, their rounding would add up, and the eye would creep
// along the direction until near or far cut what's been framed.
fn Camera.depth_to_keep(self, point: Vector) -> F64 { @forward.dot(point - @slide_start()) }

fn Camera.slide_start(self) -> Vector {
  if @run is some(:slides(start)) { start } else { @setup.eye }
}

// Makes things at a point's depth look `factor` times as large, and leaves the point where it is on
// the screen. A parallel camera changes its height and slides across the view. A perspective one
// moves along the line to the point, and stops coming closer when the point's depth is twice near.
pub fn Camera.zoom(self, point: Vector, factor: F64) -> Camera fails MoveError {
  claim if succeeds { result.keeps_in_place(self, point) }
  claim if succeeds { result.keeps_settings_of(self) }
  claim if succeeds { identical(result.setup.direction, @setup.direction) }
  claim if not @has_in_front(point) { fails }

  if not (0.0 < factor <= max_magnitude) { fail :bad_factor }

  @check_in_front(point)
  match @setup.lens {
    :parallel(height) => @zoom_parallel(point, factor, height)
    :perspective(_) => @zoom_perspective(point, factor)
  }
}

fn Camera.zoom_parallel(self, point: Vector, factor: F64, height: F64) -> Camera fails MoveError {
  Bearing { right, up, .. } = @measure(point)
  bearing = Bearing { right: right / factor, up: up / factor, depth: @depth_to_keep(point) }
  @slide(point, bearing, :parallel(height / factor), @spot_of(point))
}

fn Camera.zoom_perspective(self, point: Vector, factor: F64) -> Camera fails MoveError {
  bearing = @measure(point)
  depth = max(bearing.depth / factor, min(bearing.depth, 2.0 * @setup.near))
  if depth == bearing.depth { return self }

  growth = bearing.depth / depth
  along_line = Bearing { right: bearing.right / growth, up: bearing.up / growth, depth }
  @move_about(point, along_line, @setup.lens)
}

// A parallel lens needs no height here, since the switch works it out. A field of view is vertical,
// and in radians.
pub type LensChoice = parallel | perspective(F64)

// Changes the lens, and keeps everything at a point's depth where it is on the screen. Going to
// parallel, the eye stays. Going to a field of view, it moves along the direction.
pub fn Camera.switch_lens(self, point: Vector, choice: LensChoice) -> Camera fails MoveError {
  claim if succeeds { result.keeps_in_place(self, point) }
  claim if succeeds { result.keeps_settings_of(self) }
  claim if succeeds { identical(result.setup.direction, @setup.direction) }
  claim if not @has_in_front(point) { fails }

  @check_in_front(point)
  bearing = @measure(point)
  match choice {
    :parallel => @to_parallel(point, bearing)
    :perspective(angle) => @to_perspective(point, bearing, angle)
  }
}

fn Camera.to_parallel(self, point: Vector, bearing: Bearing) -> Camera fails MoveError {
  if @setup.lens is :parallel(_) { return self }

  // The eye has to stay, so it's the height that makes room for a point on the viewport's edge.
  var half_height = @half_height.at(bearing.depth)
  if @sees(point) {
    viewport = @setup.viewport
    reach = max(bearing.up.abs(), bearing.right.abs() * viewport.height / viewport.width)
    half_height = max(half_height, reach * (1.0 + 4.0 * F64.epsilon()))
  }

  setup = Setup { ..@setup, lens: :parallel(2.0 * half_height) }
  finish_move(setup, point, @spot_of(point), bearing.depth)
}

fn Camera.to_perspective(self, point: Vector, bearing: Bearing, angle: F64) -> Camera
    fails MoveError {
  lens = Lens.perspective(angle)
  spread = lens.half_height() else fail :bad_camera(:bad_lens)

  // If the lens fits already, dividing could add a rounding error to the depth, and push far back.
  half_height = @half_height.at(bearing.depth)
  fits = spread.at(bearing.depth) == half_height
  depth = if fits { bearing.depth } else { half_height / spread.per_depth }
  if depth <= @setup.near { fail :too_close }
  @move_about(point, Bearing { ..bearing, depth }, lens)
}

// Gives a point a new bearing and the camera a new lens, which together should leave the point
// where it is on the screen. If the point gets deeper, far makes room for what's behind it.
fn Camera.move_about(self, point: Vector, bearing: Bearing, lens: Lens) -> Camera fails MoveError {
  claim if succeeds and not (bearing.depth < @setup.near) { result.keeps_in_place(self, point) }

  depth = bearing.depth
  far = if depth > @measure(point).depth { max(@setup.far, 2.0 * depth) } else { @setup.far }

  // So a point that was within far still is, and `finish_move` checks it.
  prove if depth >= 0.0 { 2.0 * depth >= depth }
  setup = Setup { ..@setup, eye: @eye_for(point, bearing), lens, far }
  finish_move(setup, point, @spot_of(point), depth)
}

// Unlike `project`, this ignores near and far, since a move can bring a point between them.
fn Camera.spot_of(self, point: Vector) -> Spot? {
  place = @place(point)
  if place.is_within_sides() { @setup.viewport.spot_at(place) } else { none }
}

fn Camera.check_in_front(self, point: Vector) fails MoveError {
  if not is_in_range(point) { fail :bad_point }

  depth = @measure(point).depth
  if depth < 0.0 { fail :not_in_front }
  if depth == 0.0 and @setup.lens is :perspective(_) { fail :not_in_front }
}

// What a run of like moves remembers from its first one, so that their rounding doesn't add up. Any
// other move ends the run.
type Run =
  // Orbits about one pivot remember the pivot and its bearing.
  | orbits(Vector, Bearing)
  // Pans and parallel zooms remember where the eye started.
  | slides(Vector)

// How far from its place rounding may leave a move's point, as a share of the viewport's height.
const max_drift = 1e-4

// Makes the camera that a move has worked out, which should have the point at this spot and depth.
// There's no spot for a point that belongs outside the viewport.
fn finish_move(setup: Setup, point: Vector, spot: Spot?, depth: F64, run: Run? = none) -> Camera
    fails MoveError {
  claim if succeeds {
    identical(result.setup, Setup { ..setup, eye: result.setup.eye })
  }

  claim if succeeds and spot is some(place) and not (depth < setup.near or depth > setup.far) {
    result.has_in_place(point, place.x, place.y)
  }

  var camera = moved_camera(setup)
  if spot is some(goal) and not (depth < setup.near or depth > setup.far) {
    camera = camera.nudged_to_see(point)
    screen = camera.project(point) else fail :imprecise
    drift = (screen.x - goal.x).hypot(screen.y - goal.y)
    if not drift <= max_drift * setup.viewport.height { fail :imprecise }
  }

  Camera { ..camera, run }
}

// A point that belongs on one of the planes, like one that's dragged to the viewport's edge, is
// rounded out of view half of the time. This shifts the eye by little more than it takes to see it.
fn Camera.nudged_to_see(self, point: Vector) -> Camera fails MoveError {
  claim if succeeds {
    identical(result.setup, Setup { ..@setup, eye: result.setup.eye })
  }

  var camera = self, step = 0.0
  for _ in 0..max_nudges {
    if camera.sees(point) { return camera }

    miss = camera.miss(point)
    outward = unit(miss) else fail :imprecise
    step = max(2.0 * step, miss.max_abs_component())
    camera = moved_camera(Setup { ..@setup, eye: camera.setup.eye + outward * step })
  }

  fail :imprecise
}

// A step can be too small to change the eye, so it's doubled more times than an F64 has bits.
const max_nudges = 64

// The way from the view to a point that's outside it.
fn Camera.miss(self, point: Vector) -> Vector {
  Place { left, right, top, bottom, depth } = @place(point)
  @right * (min(left, 0.0) - min(right, 0.0))
    + @up * (min(bottom, 0.0) - min(top, 0.0))
    + @forward * (depth - depth.clamp(@setup.near, @setup.far))
}

fn moved_camera(setup: Setup) -> Camera fails MoveError {
  Camera(setup) catch reason { fail :bad_camera(reason) }
}
