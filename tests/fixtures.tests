// Cameras and points that the tests share.
import random { Rng }
import vectors { vec3 }
import ../frustum { Camera, Lens, ScreenPoint, ScreenVertex, Setup, Vector, Vertex, Viewport }

// It looks down -z from the origin, and at a depth of d it sees from -d to d in both x and y.
pub fn square_setup() -> Setup {
  Setup {
    eye: vec3(0.0, 0.0, 0.0),
    direction: vec3(0.0, 0.0, -1.0),
    lens: :perspective(90.0.to_radians()),
    near: 1.0,
    far: 100.0,
    viewport: Viewport { width: 200.0, height: 200.0 },
  }
}

// It sees from -10 to 10 in both x and y, right from the eye.
pub fn parallel_setup() -> Setup { Setup { ..square_setup(), lens: :parallel(20.0), near: 0.0 } }

// These two have a viewport of 800 by 600. They look at the origin from 10 units up the z axis, and
// show 20 units of height there.
pub fn landscape_perspective() -> Setup {
  Setup {
    ..square_setup(),
    eye: vec3(0.0, 0.0, 10.0),
    viewport: Viewport { width: 800.0, height: 600.0 },
  }
}

pub fn landscape_parallel() -> Setup { Setup { ..landscape_perspective(), lens: :parallel(20.0) } }

// It looks from the origin, with the viewport, near and far of those two.
pub fn facing(direction: Vector, lens: Lens = landscape_perspective().lens) -> Setup {
  Setup { ..landscape_perspective(), eye: vec3(0.0, 0.0, 0.0), direction, lens }
}

// The numbers that every move refuses.
pub fn bad_numbers() -> List<F64> {
  over = 1e100.nextafter(F64.infinity())
  [F64.nan(), F64.infinity(), -F64.infinity(), over, -over]
}

// What a call's failure says, or none if it succeeds.
pub fn failure_of<T, E: Shown>(call: fn() -> T fails E) -> Text? {
  _ = call() catch failure { return "{failure}" }
  none
}

pub fn pick<T: Owned + Copy>(edit rng: Rng, choices: [T]) -> T { rng.choice(choices) else never }

pub fn between(edit rng: Rng, low: F64, high: F64) -> F64 { low + (high - low) * rng.float() }

pub fn random_vector(edit rng: Rng, reach: F64) -> Vector {
  vec3(rng.float() - 0.5, rng.float() - 0.5, rng.float() - 0.5) * (2.0 * reach)
}

// It looks toward the origin from up to about 10 units away.
pub fn random_camera(edit rng: Rng) -> Camera {
  eye = random_vector(edit rng, 6.0)
  lens = if rng.chance(0.5) {
    Lens.perspective(between(edit rng, 0.2, 2.8))
  } else {
    Lens.parallel(between(edit rng, 1.0, 12.0))
  }

  Camera(Setup {
    eye,
    direction: random_vector(edit rng, 1.0) - eye,
    up: random_vector(edit rng, 1.0),
    lens,
    near: between(edit rng, 0.01, 3.0),
    far: between(edit rng, 4.0, 20.0),
    viewport: Viewport {
      x: between(edit rng, -100.0, 100.0),
      y: between(edit rng, -100.0, 100.0),
      width: between(edit rng, 300.0, 1000.0),
      height: between(edit rng, 300.0, 1000.0),
    },
  })
}

pub fn random_screen_point(edit rng: Rng, camera: Camera) -> ScreenPoint {
  Setup { near, far, viewport, .. } = camera.setup
  ScreenPoint {
    x: viewport.x + viewport.width * rng.float(),
    y: viewport.y + viewport.height * rng.float(),
    depth: between(edit rng, near, far),
  }
}

// Points on a sheet that faces the camera. Most sheets have no thickness, so that all of one is as
// near and as far as any of it.
pub fn random_sheet(
  edit rng: Rng,
  camera: Camera,
  center: Vector,
  reach: F64,
  count: Size,
) -> List<Vector> {
  thickness = pick(edit rng, [0.0, 0.0, 1e-15, 1.0])
  List.filled_by(count, _ => {
    v = random_vector(edit rng, reach)
    center + (camera.right * v.x + camera.up * v.y + camera.forward * (v.z * thickness))
  })
}

pub fn shows_at(camera: Camera, point: Vector, x: F64, y: F64) -> Bool {
  camera.project(point) is some(screen) and screen.x.is_near(x, 1e-6) and screen.y.is_near(y, 1e-6)
}

// This compares to six places.
pub fn has_eye_at(camera: Camera, x: F64, y: F64, z: F64) -> Bool {
  (camera.setup.eye - vec3(x, y, z)).max_abs_component() <= 0.5e-6
}

pub fn depth_of(camera: Camera, position: Vector) -> F64 {
  camera.forward.dot(position - camera.setup.eye)
}

// Half of the view's height at a depth. It's worked out from the setup by trigonometry, so that the
// tests' models share no arithmetic with the package.
pub fn half_height_at(camera: Camera, depth: F64) -> F64 {
  match camera.setup.lens {
    :perspective(angle) => depth * (angle / 2.0).tan()
    :parallel(height) => height / 2.0
  }
}

// The eight corners of an axis-aligned box.
pub fn corners_of(corner: Vector, size: Vector) -> List<Vector> {
  List.filled_by(8, i => corner + size * vec3(F64(i % 2), F64(i / 2 % 2), F64(i / 4)))
}

pub fn is_close(a: Vector, b: Vector) -> Bool { (a - b).length() <= 1e-9 }

pub fn mix_vectors(a: Vector, b: Vector, t: F64) -> Vector { a + (b - a) * t }

// Clips a polygon whose attributes are its own positions, so that blending can be checked.
pub fn clip_positions(camera: Camera, positions: [Vector]) -> List<ScreenVertex<Vector>> {
  camera.clip(positions.map(position => Vertex { position, attributes: position }), mix_vectors)
}
