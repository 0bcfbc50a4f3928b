// Moving a camera about a point.
//
// Each move decides where its point belongs along the camera's axes, and works back from the point
// to the eye. Adding a step to the old eye would lose the digits that a close-up needs.
part of frustum

// `bad_camera` holds the reason that the moved camera would be refused.
pub type MoveError = bad_point | bad_position | not_in_front | bad_camera(SetupError) | imprecise

MoveError is Shown {
  fn text(self) -> Text {
    match self {
      :bad_point => "the point's coordinates must be within 1e100 of 0"
      :bad_position => "the screen position must be within 1e100 of 0"
      :not_in_front => "the point is behind the camera, or level with a perspective camera's eye"
      :bad_camera(reason) => "the moved camera would be refused, since {reason}"
      :imprecise => "an F64 has too few digits to put the point in its place on the screen"
    }
  }
}

// Slides the eye across the view until a point lines up with a screen position, at the same depth.
// The position may be outside the viewport, as a pointer can be during a drag.
pub fn Camera.pan(self, point: Vector, x: F64, y: F64) -> Camera fails MoveError {
  if not (x.abs() <= max_magnitude and y.abs() <= max_magnitude) { fail :bad_position }

  depth = @measure_in_front(point).depth
  eye = point - @offset(x, y, @half_width.at(depth), @half_height.at(depth), depth)
  spot: Spot? = if @setup.viewport.has(x, y) { vec2(x, y) } else { none }
  finish_move(Setup { ..@setup, eye }, point, spot, depth)
}

// A position in the viewport.
type Spot = Vec2<F64>

fn Viewport.has(self, x: F64, y: F64) -> Bool { @x <= x <= @x + @width and @y <= y <= @y + @height }

// The way from the eye to a point, along the camera's axes.
data Bearing { right: F64, up: F64, depth: F64 }

fn Camera.measure(self, point: Vector) -> Bearing {
  from_eye = point - @setup.eye
  Bearing { right: @right.dot(from_eye), up: @up.dot(from_eye), depth: @forward.dot(from_eye) }
}

fn Camera.measure_in_front(self, point: Vector) -> Bearing fails MoveError {
  if not is_in_range(point) { fail :bad_point }

  bearing = @measure(point)
  if bearing.depth < 0.0 { fail :not_in_front }
  if bearing.depth == 0.0 and @setup.lens is :perspective(_) { fail :not_in_front }
  bearing
}

// How far from its place rounding may leave a move's point, as a share of the viewport's height.
const max_drift = 1e-4

// Makes the camera that a move has worked out, which should have the point at this spot and depth.
// There's no spot for a point that belongs outside the viewport.
fn finish_move(setup: Setup, point: Vector, spot: Spot?, depth: F64) -> Camera fails MoveError {
  camera = moved_camera(setup)
  goal = spot else return camera
  if depth < setup.near or depth > setup.far { return camera }

  screen = camera.project(point) else fail :imprecise
  drift = (screen.x - goal.x).hypot(screen.y - goal.y)
  if drift <= max_drift * setup.viewport.height { camera } else { fail :imprecise }
}

fn moved_camera(setup: Setup) -> Camera fails MoveError {
  Camera(setup) catch reason { fail :bad_camera(reason) }
}
