// What all the moves of a camera share.
//
// Each move decides where its point belongs along the camera's axes, and works back from the point
// to the eye. Adding a step to the old eye would lose the digits that a close-up needs.
part of frustum

// `bad_camera` holds the reason that the moved camera would be refused.
pub type MoveError =
  | bad_point
  | bad_angle
  | bad_position
  | bad_factor
  | not_in_front
  | too_close
  | bad_camera(SetupError)
  | imprecise

MoveError is Shown {
  fn text(self) -> Text {
    match self {
      :bad_point => "the point's coordinates must be within 1e100 of 0"
      :bad_angle => "the turn and the tilt must be within 1e100 of 0"
      :bad_position => "the screen position must be within 1e100 of 0"
      :bad_factor => "the zoom factor must be over 0 and at most 1e100"
      :not_in_front => "the point is behind the camera, or level with a perspective camera's eye"
      :too_close => "with that field of view, the point's depth would be near or less"
      :bad_camera(reason) => "the moved camera would be refused, since {reason}"
      :imprecise => "an F64 has too few digits to put the point in its place on the screen"
    }
  }
}

// Unlike `project`, this ignores near and far, since a move can bring a point between them.
fn Camera.spot_of(self, point: Vector) -> Spot? {
  place = @place(point)
  if place.is_within_sides() { @setup.viewport.spot_at(place) } else { none }
}

fn Camera.check_in_front(self, point: Vector) fails MoveError {
  if not is_in_range(point) { fail :bad_point }

  depth = @measure(point).depth
  if depth < 0.0 { fail :not_in_front }
  if depth == 0.0 and @setup.lens is :perspective(_) { fail :not_in_front }
}

// What a run of like moves remembers from its first one, so that their rounding doesn't add up. Any
// other move that changes the camera ends the run.
type Run =
  // Orbits about one pivot remember the pivot and its bearing.
  | orbits(Vector, Bearing)
  // Pans and parallel zooms remember where the eye started.
  | slides(Vector)

// Gives a point a new bearing and the camera a new lens, which together should put the point at
// this spot. The bearing's depth is the point's `depth_to_keep`. Without `inline`, a pan takes a
// tenth longer.
inline fn Camera.slide(self, point: Vector, bearing: Bearing, lens: Lens, spot: Spot?) -> Camera
    fails MoveError {
  setup = Setup { ..@setup, eye: @eye_for(point, bearing), lens }

  // Whether the point has to end up in view goes by the depth that this camera sees. The bearing's
  // can differ by rounding, and could be just outside near or far for a point that's visible now.
  seen_depth = @measure(point).depth
  finish_move(setup, point, spot, seen_depth, Run.slides(@slide_start()))
}

// A slide across the view changes no depth, so a run of them all measure from where the first one
// started. If each measured from its own eye, their rounding would add up, and the eye would creep
// along the direction until near or far cut what's been framed.
fn Camera.depth_to_keep(self, point: Vector) -> F64 { @forward.dot(point - @slide_start()) }

fn Camera.slide_start(self) -> Vector {
  if @run is some(:slides(start)) { start } else { @setup.eye }
}

// Gives a point a new bearing and the camera a new lens, which together should leave the point
// where it is on the screen. If the point gets deeper, far makes room for what's behind it.
fn Camera.move_about(self, point: Vector, bearing: Bearing, lens: Lens) -> Camera fails MoveError {
  claim if succeeds and not (bearing.depth < @setup.near) { result.keeps_spot_of(self, point) }

  depth = bearing.depth
  far = if depth > @measure(point).depth { max(@setup.far, 2.0 * depth) } else { @setup.far }

  // So a point that was within far still is, and `finish_move` checks it.
  prove if depth >= 0.0 { 2.0 * depth >= depth }
  setup = Setup { ..@setup, eye: @eye_for(point, bearing), lens, far }
  finish_move(setup, point, @spot_of(point), depth)
}

// How far from its place rounding may leave a move's point, as a share of the viewport's height.
const max_drift = 1e-4

// Makes the camera that a move has worked out, which should have the point at this spot and depth.
// There's no spot for a point that belongs outside the viewport.
fn finish_move(setup: Setup, point: Vector, spot: Spot?, depth: F64, run: Run? = none) -> Camera
    fails MoveError {
  claim if succeeds {
    identical(result.setup, Setup { ..setup, eye: result.setup.eye })
  }

  claim if succeeds and spot is some(place) and not (depth < setup.near or depth > setup.far) {
    result.has_at_spot(point, place.x, place.y)
  }

  var camera = moved_camera(setup)
  if spot is some(goal) and not (depth < setup.near or depth > setup.far) {
    camera = camera.nudged_to_see(point)
    screen = camera.project(point) else fail :imprecise
    drift = (screen.x - goal.x).hypot(screen.y - goal.y)
    if not drift <= max_drift * setup.viewport.height { fail :imprecise }
  }

  Camera { ..camera, run }
}

// A point that belongs on one of the planes, like one that's dragged to the viewport's edge, is
// rounded out of view half of the time. This shifts the eye by little more than it takes to see it.
fn Camera.nudged_to_see(self, point: Vector) -> Camera fails MoveError {
  claim if succeeds {
    identical(result.setup, Setup { ..@setup, eye: result.setup.eye })
  }

  var camera = self, step = 0.0
  for _ in 0..max_nudges {
    if camera.sees(point) { return camera }

    miss = camera.miss(point)
    outward = unit(miss) else fail :imprecise
    step = max(2.0 * step, miss.max_abs_component())
    camera = moved_camera(Setup { ..@setup, eye: camera.setup.eye + outward * step })
  }

  fail :imprecise
}

// A step can be too small to change the eye, so it's doubled more times than an F64 has bits.
const max_nudges = 64

// The way from the view to a point that's outside it.
fn Camera.miss(self, point: Vector) -> Vector {
  Place { left, right, top, bottom, depth } = @place(point)
  @right * (min(left, 0.0) - min(right, 0.0))
    + @up * (min(bottom, 0.0) - min(top, 0.0))
    + @forward * (depth - depth.clamp(@setup.near, @setup.far))
}

fn moved_camera(setup: Setup) -> Camera fails MoveError {
  Camera(setup) catch reason { fail :bad_camera(reason) }
}
