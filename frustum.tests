import random
import ./fixtures { is_close, parallel_setup, random_camera, square_setup }

test "a camera that looks down -z has x to its right and y above it" {
  camera = Camera(square_setup())
  expect camera.right == vec3(1.0, 0.0, 0.0)
  expect camera.up == vec3(0.0, 1.0, 0.0)
  expect camera.forward == vec3(0.0, 0.0, -1.0)
}

fn has_square_axes(camera: Camera) -> Bool {
  axes = [camera.right, camera.up, camera.forward]
  every i in 0..3 {
    axes[i].length().is_near(1.0, 1e-15) and axes[i].dot(axes[(i + 1) % 3]).abs() < 1e-15
  }
}

test "the axes follow the setup" (seed: Int) {
  var rng = random.new(seed)
  camera = random_camera(edit rng)
  expect has_square_axes(camera)
  expect is_close(camera.forward * camera.setup.direction.length(), camera.setup.direction)
  expect camera.up.dot(camera.setup.up) > 0.0
  expect camera.right.dot(camera.setup.up).abs() < 1e-9
}

test "the axes stay square when up is almost along the direction" {
  setup = Setup {
    ..square_setup(),
    direction: vec3(1.0, 2.0, 3.0),
    up: vec3(1.0, 2.0, 3.0 + 1e-10),
  }

  expect has_square_axes(Camera(setup))
}

test "the lengths of the direction and of up don't matter" {
  length = each(5e-324, 1e-200, 1e200, F64.max_value())
  setup = Setup { ..square_setup(), direction: vec3(length, 0.0, 0.0), up: vec3(0.0, 0.0, length) }
  expect Camera(setup).right == vec3(0.0, -1.0, 0.0)
}

test "a number that isn't finite is refused wherever it is" {
  bad = each(F64.nan(), F64.infinity(), -F64.infinity())
  vector = each(vec3(bad, 1.0, 1.0), vec3(1.0, bad, 1.0), vec3(1.0, 1.0, bad))
  good = square_setup()
  expect Camera(Setup { ..good, eye: vector }) fails :bad_eye
  expect Camera(Setup { ..good, direction: vector }) fails :bad_direction
  expect Camera(Setup { ..good, up: vector }) fails :bad_up
  expect Camera(Setup { ..good, lens: :perspective(bad) }) fails :bad_lens
  expect Camera(Setup { ..good, lens: :parallel(bad) }) fails :bad_lens
  expect Camera(Setup { ..good, near: bad }) fails :bad_depths
  expect Camera(Setup { ..good, far: bad }) fails :bad_depths
  expect Camera(Setup {
    ..good,
    viewport: Viewport { ..good.viewport, x: bad },
  }) fails :bad_viewport
}

test "a camera has to face somewhere, and know which way is up" {
  zero = vec3(0.0, 0.0, 0.0)
  expect Camera(Setup { ..square_setup(), direction: zero }) fails :bad_direction
  expect Camera(Setup { ..square_setup(), up: zero }) fails :bad_up
  expect Camera(Setup { ..square_setup(), direction: vec3(0.0, -3.0, 0.0) }) fails :bad_up

  // These differ only by rounding.
  setup = Setup { ..square_setup(), direction: vec3(1.0, 2.0, 3.0), up: vec3(0.1, 0.2, 0.3) }
  expect Camera(setup) fails :bad_up
}

test "a lens has to show something, and an angle in degrees is caught" {
  lens = each(
    Lens.perspective(0.0),
    Lens.perspective(pi),
    Lens.perspective(60.0),
    Lens.parallel(0.0),
    Lens.parallel(-1.0),
  )

  expect Camera(Setup { ..square_setup(), lens }) fails :bad_lens
}

test "the visible depths can't reach behind the eye" {
  expect Camera(Setup { ..square_setup(), near: 0.0 }) fails :bad_depths
  expect Camera(Setup { ..square_setup(), near: 100.0 }) fails :bad_depths
  expect Camera(Setup { ..parallel_setup(), near: -1.0 }) fails :bad_depths
  expect Camera(parallel_setup()).setup.near == 0.0
}

test "a viewport needs an area, and a shape that doesn't overflow" {
  (width, height) = each((0.0, 1.0), (1.0, 0.0), (-1.0, -1.0), (1e100, 1e-100))
  expect Camera(Setup {
    ..square_setup(),
    viewport: Viewport { width, height },
  }) fails :bad_viewport
}
