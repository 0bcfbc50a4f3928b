// Swinging a camera about a pivot.
part of frustum

// Swings the eye and the direction together about a pivot, which can be anywhere. The angles are in
// radians. The turn is about the setup's up, counterclockwise seen from above. The tilt is about
// the camera's right, and a positive one looks further down. It stops just short of straight down
// or up, so the picture never flips.
pub fn Camera.orbit(self, pivot: Vector, turn: F64, tilt: F64) -> Camera fails MoveError {
  claim if succeeds { result.keeps_spot_of(self, pivot) }
  claim if succeeds {
    identical(result.setup, Setup {
      ..@setup,
      eye: result.setup.eye,
      direction: result.setup.direction,
    })
  }

  if not is_in_range(pivot) { fail :bad_point }
  if not (turn.abs() <= max_magnitude and tilt.abs() <= max_magnitude) { fail :bad_angle }

  pole = unit(@setup.up) else panic("a camera's up is finite and isn't zero")
  swung = moved_camera(Setup { ..@setup, direction: turned(@tilted(pole, tilt), pole, turn) })

  // The eye follows the axes that the new camera really has, so their rounding can't shift the
  // pivot.
  bearing = @bearing_to_keep(pivot)
  setup = Setup { ..swung.setup, eye: swung.eye_for(pivot, bearing) }
  finish_move(setup, pivot, @spot_of(pivot), @measure(pivot).depth, Run.orbits(pivot, bearing))
}

// A run of orbits about one point all use the bearing that the first one measured. If each measured
// it again, their rounding would add up, and the pivot would creep across the screen.
fn Camera.bearing_to_keep(self, pivot: Vector) -> Bearing {
  if @run is some(:orbits(last, bearing)) and last == pivot { bearing } else { @measure(pivot) }
}

// How close tilting can bring the direction to straight down or up, in radians.
const least_pole_angle = 1e-6

// Returns the direction after as much of a tilt as there's room for.
fn Camera.tilted(self, pole: Vector, tilt: F64) -> Vector {
  angle = tilt.clamp(-@room_to_tilt(pole), @room_to_tilt(-pole))
  @forward * angle.cos() - @up * angle.sin()
}

// `acos` would lose half of the angle's digits near the pole.
fn Camera.room_to_tilt(self, toward: Vector) -> F64 {
  angle = @forward.cross(toward).length().atan2(@forward.dot(toward))
  max(angle - least_pole_angle, 0.0)
}
