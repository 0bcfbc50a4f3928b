// The two rules of a box's rectangle, tried where rounding is most likely to break them.
import random { Rng }
import vectors { vec3 }
import ./fixtures { between, pick, random_camera, random_screen_point, random_vector }
import ../frustum { Camera, Lens, ScreenPoint, Setup, Vector, Viewport, max_magnitude }

fn power_of_ten(edit rng: Rng, low: F64, high: F64) -> F64 {
  10.0.pow(between(edit rng, low, high))
}

// Many of these lie along an axis or a plane of the world, or very nearly do.
fn awkward_direction(edit rng: Rng) -> Vector {
  [x, y, z] = List.filled_by(3, _ => {
    tiny = power_of_ten(edit rng, -20.0, -5.0)
    pick(edit rng, [0.0, 1.0, tiny, 1.0]) * (rng.float() - 0.5)
  }) else never

  vec3(x, y, z)
}

// Its view is about `scale` deep. It's none if the setup is refused.
fn awkward_camera(edit rng: Rng, scale: F64) -> Camera? {
  usual = random_camera(edit rng).setup
  slim = power_of_ten(edit rng, -15.0, 0.0)
  lens = if rng.chance(0.5) {
    Lens.perspective(pick(edit rng, [1.0, slim, 3.141592653589793 - slim]))
  } else {
    Lens.parallel(scale * pick(edit rng, [1.0, slim]))
  }

  stretch = power_of_ten(edit rng, -20.0, 20.0)
  setup = Setup {
    eye: usual.eye * (scale * pick(edit rng, [0.0, 1.0, 1e9])),
    direction: awkward_direction(edit rng),
    up: awkward_direction(edit rng),
    lens,
    near: scale * pick(edit rng, [0.0, 0.1, slim * slim]),
    far: scale * 2.0,
    viewport: Viewport {
      ..usual.viewport,
      x: pick(edit rng, [0.0, usual.viewport.x, 1e15]),
      width: usual.viewport.width * pick(edit rng, [1.0, 1.0, stretch]),
    },
  }

  some(Camera(setup)) catch _ { none }
}

// How far a box runs from a point along each axis. It's often 0, which puts the point on a face,
// an edge or a corner.
fn awkward_run(edit rng: Rng, scale: F64) -> Vector {
  [x, y, z] = List.filled_by(3, _ => {
    (tiny, huge) = (power_of_ten(edit rng, -17.0, -13.0), power_of_ten(edit rng, 0.0, 100.0))
    pick(edit rng, [0.0, 0.0, scale * tiny, scale, 10.0 * scale, huge]) * rng.float()
  }) else never

  vec3(x, y, z)
}

// This is exact, and allows nothing for rounding.
fn check_rules(camera: Camera, point: Vector, corner: Vector, opposite: Vector) {
  found = camera.screen_rectangle(corner, opposite)
  expect camera.screen_rectangle(opposite, corner) == found
  if found is some(rectangle) {
    Viewport { x, y, width, height } = camera.setup.viewport
    expect x <= rectangle.left <= rectangle.right <= x + width
    expect y <= rectangle.top <= rectangle.bottom <= y + height
  }

  screen = camera.project(point) else return
  expect found is some(rectangle)
    and rectangle.left <= screen.x <= rectangle.right
    and rectangle.top <= screen.y <= rectangle.bottom
}

test "a rectangle holds every visible point of its box, and stays in the viewport" (seed: Int) {
  var rng = random.new(seed), seen = 0
  while seen < 500 {
    (small, large) = (power_of_ten(edit rng, -323.0, -200.0), power_of_ten(edit rng, 0.0, 100.0))
    scale = pick(edit rng, [1.0, 1.0, small, large])
    camera = awkward_camera(edit rng, scale) else continue
    Setup { near, viewport, .. } = camera.setup
    for _ in 0..10 {
      inner = random_screen_point(edit rng, camera)
      screen = ScreenPoint {
        x: pick(edit rng, [viewport.x, inner.x, inner.x, viewport.x + viewport.width]),
        y: pick(edit rng, [viewport.y, inner.y, inner.y, viewport.y + viewport.height]),
        depth: pick(edit rng, [near, inner.depth]),
      }

      point = camera.unproject(screen)
      corner = point - awkward_run(edit rng, scale)
      opposite = point + awkward_run(edit rng, scale)
      if max(corner.max_abs_component(), opposite.max_abs_component()) > max_magnitude { continue }

      check_rules(camera, point, corner, opposite)
      if camera.sees(point) { seen += 1 }
    }
  }
}

// An edge that's upright on the screen has the same x all along it, but for rounding.
test "a rectangle holds all of an edge that lies along its side" (seed: Int) {
  var rng = random.new(seed)
  level = random_vector(edit rng, 1.0) * vec3(1.0, 0.0, 1.0)
  usual = random_camera(edit rng).setup
  camera = Camera(Setup { ..usual, direction: level, up: vec3(0.0, 1.0, 0.0) + level })
  middle = camera.unproject(random_screen_point(edit rng, camera))
  (bottom, top) = (middle - vec3(0.0, 1.0, 0.0), middle + vec3(0.0, 1.0, 0.0))
  for _ in 0..100 {
    check_rules(camera, vec3(middle.x, between(edit rng, bottom.y, top.y), middle.z), bottom, top)
  }
}
