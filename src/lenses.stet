// The two kinds of lens, and how much of the world each shows at a depth.
part of frustum

// A perspective lens has a vertical field of view, in radians. A parallel lens has the height of
// what it shows, in world units. The width follows from the viewport, so pixels are square.
pub type Lens = perspective(F64) | parallel(F64)

// How far the view reaches to either side of its center line, which depends on the depth.
data Spread { at_eye: F64, per_depth: F64 }
  where 0.0 <= at_eye <= max_magnitude and 0.0 <= per_depth <= max_magnitude

// Returns none for a view that has no width, or is too wide.
fn Spread.checked(at_eye: F64, per_depth: F64) -> Spread? {
  if not (0.0 <= at_eye <= max_magnitude and 0.0 <= per_depth <= max_magnitude) { return none }
  if at_eye == 0.0 and per_depth == 0.0 { return none }
  Spread { at_eye, per_depth }
}

fn Spread.at(self, depth: F64) -> F64 { @at_eye + @per_depth * depth }

fn Lens.half_height(self) -> Spread? {
  match self {
    :perspective(angle) if 0.0 < angle < pi => Spread.checked(0.0, tan_of_half(angle))
    :parallel(height) if height <= max_magnitude => Spread.checked(height / 2.0, 0.0)
    else => none
  }
}

// `tan` gives just under 1 for half a right angle, which would hide the very edge of a 90 degree
// view. The first form gives exactly 1, but loses precision as the angle nears pi.
fn tan_of_half(angle: F64) -> F64 {
  if angle <= pi / 2.0 { angle.sin() / (1.0 + angle.cos()) } else { (angle / 2.0).tan() }
}
