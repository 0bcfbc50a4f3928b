// Describing a camera, and making one from that description.
part of frustum

pub data Setup {
  eye: Vector,
  // To look at a target, pass `target - eye`. Its length doesn't matter.
  direction: Vector,
  // This appears upright on the screen. It needn't be at right angles to the direction.
  up: Vector = vec3(0.0, 1.0, 0.0),
  lens: Lens,
  // The least and greatest depths that are visible.
  near: F64,
  far: F64,
  viewport: Viewport,
}

pub type SetupError = bad_eye | bad_direction | bad_up | bad_lens | bad_depths | bad_viewport

SetupError is Shown {
  fn text(self) -> Text {
    match self {
      :bad_eye => "the eye's coordinates must be within 1e100 of 0"
      :bad_direction => "the direction must be finite, and can't be zero"
      :bad_up => "up must be finite, and can't be zero or lie along the direction"
      :bad_lens =>
        "a field of view must be between 0 and pi radians, and a height between 0 and 1e100"
      :bad_depths =>
        "near and far must have 0 < near < far <= 1e100, though near may be 0 with a parallel lens"
      :bad_viewport =>
        "the viewport must have a positive size, and its numbers and its view must be within 1e100"
    }
  }
}

// A camera never changes. For a different one, change a copy of its setup and make another.
pub type Camera {
  pub readonly setup: Setup,
  // These are unit vectors at right angles to each other.
  pub readonly right: Vector,
  pub readonly up: Vector,
  pub readonly forward: Vector,
  half_width: Spread,
  half_height: Spread,
  sides: SidePlanes,
  // The run of moves that made this camera, if any did.
  run: Run? = none,
}
  claim 0.0 <= @setup.near < @setup.far <= max_magnitude
  claim if @setup.lens is :perspective(_) { @setup.near > 0.0 }
  claim @setup.viewport.is_valid()

pub fn Camera.new(setup: Setup) -> Camera fails SetupError {
  claim if succeeds { identical(result.setup, setup) }

  if not is_in_range(setup.eye) { fail :bad_eye }
  if not has_valid_depths(setup) { fail :bad_depths }

  forward = unit(setup.direction) else fail :bad_direction
  across = sideways(setup.direction, setup.up) else fail :bad_up
  up = across.cross(forward).normalize() else fail :bad_up
  half_height = setup.lens.half_height() else fail :bad_lens
  half_width = setup.viewport.half_width(half_height) else fail :bad_viewport
  right = forward.cross(up)
  sides = SidePlanes {
    left: side_plane(right, forward, half_width),
    right: side_plane(-right, forward, half_width),
    top: side_plane(-up, forward, half_height),
    bottom: side_plane(up, forward, half_height),
  }

  Camera { setup, right, up, forward, half_width, half_height, sides }
}

// A perspective camera can't see its own eye, since every screen position meets there.
fn has_valid_depths(setup: Setup) -> Bool {
  0.0 <= setup.near < setup.far <= max_magnitude
    and (setup.near > 0.0 or setup.lens is :parallel(_))
}

// If up is within this angle of the direction, rounding would decide which way the picture is
// turned.
const least_up_angle = 1e-12

// Returns a vector that points to the camera's right. When up is close to the direction, the
// products in `direction.cross(up)` almost cancel, and any rounding before that turns the picture.
fn sideways(direction: Vector, up: Vector) -> Vector? {
  (a, b) = (rescaled(direction), rescaled(up))
  across = accurate_cross(a, b)

  // This is a NaN if up is zero or isn't finite.
  sine = across.length() / (a.length() * b.length())
  if sine >= least_up_angle { across } else { none }
}
