// Perspective and parallel cameras, and what they can see.
//
// The world is right-handed. On the screen, x grows to the right and y grows downward. A depth is
// a distance in front of the eye, measured along the camera's direction in world units.

pub module

must only panic explicitly

part src/vector_math
part src/ranges
part src/viewport
part src/volume
part src/points
part src/rays
part src/boxes
part proofs/box_proofs
part proofs/culling_proofs
part src/rectangles
part proofs/rectangle_proofs
part src/cuts
part src/polygons
part src/spurs
part src/winding
part proofs/edge_proofs
part proofs/vertex_proofs
part proofs/coverage_proofs
part proofs/spur_proofs
part src/framing
part src/moves
part src/orbits
part src/orbit_framing
part proofs/move_proofs

import math { pi }
import vectors { Axis, Vec2, Vec3, vec2, vec3 }

pub type Vector = Vec3<F64>

// The largest coordinate or size that's accepted. Clipping multiplies two such numbers and adds up
// the products, and this keeps those sums from overflowing.
pub const max_magnitude = 1e100

// A perspective lens has a vertical field of view, in radians. A parallel lens has the height of
// what it shows, in world units. The width follows from the viewport, so pixels are square.
pub type Lens = perspective(F64) | parallel(F64)

pub data Setup {
  eye: Vector,
  // To look at a target, pass `target - eye`. Its length doesn't matter.
  direction: Vector,
  // This appears upright on the screen. It needn't be at right angles to the direction.
  up: Vector = vec3(0.0, 1.0, 0.0),
  lens: Lens,
  // The least and greatest depths that are visible.
  near: F64,
  far: F64,
  viewport: Viewport,
}

pub type SetupError = bad_eye | bad_direction | bad_up | bad_lens | bad_depths | bad_viewport

SetupError is Shown {
  fn text(self) -> Text {
    match self {
      :bad_eye => "the eye's coordinates must be within 1e100 of 0"
      :bad_direction => "the direction must be finite, and can't be zero"
      :bad_up => "up must be finite, and can't be zero or lie along the direction"
      :bad_lens =>
        "a field of view must be between 0 and pi radians, and a height between 0 and 1e100"
      :bad_depths =>
        "near and far must have 0 < near < far <= 1e100, though near may be 0 with a parallel lens"
      :bad_viewport =>
        "the viewport must have a positive size, and its numbers and its view must be within 1e100"
    }
  }
}

// How far the view reaches to either side of its center line, which depends on the depth.
data Spread { at_eye: F64, per_depth: F64 }
  where 0.0 <= at_eye <= max_magnitude and 0.0 <= per_depth <= max_magnitude

// Returns none for a view that has no width, or is too wide.
fn Spread.checked(at_eye: F64, per_depth: F64) -> Spread? {
  if not (0.0 <= at_eye <= max_magnitude and 0.0 <= per_depth <= max_magnitude) { return none }
  if at_eye == 0.0 and per_depth == 0.0 { return none }
  Spread { at_eye, per_depth }
}

fn Spread.at(self, depth: F64) -> F64 { @at_eye + @per_depth * depth }

// A camera never changes. For a different one, change a copy of its setup and make another.
pub type Camera {
  pub readonly setup: Setup,
  // These are unit vectors at right angles to each other.
  pub readonly right: Vector,
  pub readonly up: Vector,
  pub readonly forward: Vector,
  half_width: Spread,
  half_height: Spread,
  sides: SidePlanes,
  // This is only set in a camera that an orbit made.
  pivot: Pivot? = none,
  // Where the eye was before the run of pans and parallel zooms that made this camera, if any did.
  slide_start: Vector,
}
  claim 0.0 <= @setup.near < @setup.far <= max_magnitude
  claim if @setup.lens is :perspective(_) { @setup.near > 0.0 }
  claim @setup.viewport.is_valid()

pub fn Camera.new(setup: Setup) -> Camera fails SetupError {
  claim if succeeds { identical(result.setup, setup) }

  if not is_in_range(setup.eye) { fail :bad_eye }
  if not has_valid_depths(setup) { fail :bad_depths }

  forward = unit(setup.direction) else fail :bad_direction
  across = sideways(setup.direction, setup.up) else fail :bad_up
  up = across.cross(forward).normalize() else fail :bad_up
  half_height = setup.lens.half_height() else fail :bad_lens
  half_width = setup.viewport.half_width(half_height) else fail :bad_viewport
  right = forward.cross(up)
  sides = SidePlanes {
    left: side_plane(right, forward, half_width),
    right: side_plane(-right, forward, half_width),
    top: side_plane(-up, forward, half_height),
    bottom: side_plane(up, forward, half_height),
  }

  Camera { setup, right, up, forward, half_width, half_height, sides, slide_start: setup.eye }
}

// This is false for a NaN too.
fn is_in_range(v: Vector) -> Bool {
  v.x.abs() <= max_magnitude and v.y.abs() <= max_magnitude and v.z.abs() <= max_magnitude
}

// A perspective camera can't see its own eye, since every screen position meets there.
fn has_valid_depths(setup: Setup) -> Bool {
  0.0 <= setup.near < setup.far <= max_magnitude
    and (setup.near > 0.0 or setup.lens is :parallel(_))
}

// If up is within this angle of the direction, rounding would decide which way the picture is
// turned.
const least_up_angle = 1e-12

// Returns a vector that points to the camera's right. When up is close to the direction, the
// products in `direction.cross(up)` almost cancel, and any rounding before that turns the picture.
fn sideways(direction: Vector, up: Vector) -> Vector? {
  (a, b) = (rescaled(direction), rescaled(up))
  across = accurate_cross(a, b)

  // This is a NaN if up is zero or isn't finite.
  sine = across.length() / (a.length() * b.length())
  if sine >= least_up_angle { across } else { none }
}

fn Lens.half_height(self) -> Spread? {
  match self {
    :perspective(angle) if 0.0 < angle < pi => Spread.checked(0.0, tan_of_half(angle))
    :parallel(height) if height <= max_magnitude => Spread.checked(height / 2.0, 0.0)
    else => none
  }
}

// `tan` gives just under 1 for half a right angle, which would hide the very edge of a 90 degree
// view. The first form gives exactly 1, but loses precision as the angle nears pi.
fn tan_of_half(angle: F64) -> F64 {
  if angle <= pi / 2.0 { angle.sin() / (1.0 + angle.cos()) } else { (angle / 2.0).tan() }
}
