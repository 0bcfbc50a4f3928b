import math { pi }
import random
import vectors { vec3 }
import ./fixtures { is_close, parallel_setup, random_camera, square_setup }
import ../frustum { Camera, Lens, ScreenPoint, Setup, Viewport }

test "a camera that looks down -z has x to its right and y above it" {
  camera = Camera(square_setup())
  expect camera.right == vec3(1.0, 0.0, 0.0)
  expect camera.up == vec3(0.0, 1.0, 0.0)
  expect camera.forward == vec3(0.0, 0.0, -1.0)
}

fn has_square_axes(camera: Camera) -> Bool {
  axes = [camera.right, camera.up, camera.forward]
  every i in 0..3 {
    axes[i].length().is_near(1.0, 1e-15) and axes[i].dot(axes[(i + 1) % 3]).abs() < 1e-15
  }
}

test "the axes follow the setup" (seed: Int) {
  var rng = random.new(seed)
  camera = random_camera(edit rng)
  expect has_square_axes(camera)
  expect is_close(camera.forward * camera.setup.direction.length(), camera.setup.direction)
  expect camera.up.dot(camera.setup.up) > 0.0
  expect camera.right.dot(camera.setup.up).abs() < 1e-9
}

test "the axes stay square when up is almost along the direction" {
  setup = Setup {
    ..square_setup(),
    direction: vec3(1.0, 2.0, 3.0),
    up: vec3(1.0, 2.0, 3.0 + 1e-10),
  }

  expect has_square_axes(Camera(setup))
}

test "the lengths of the direction and of up don't matter" {
  length = each(5e-324, 1e-200, 1e200, F64.max_value())
  setup = Setup { ..square_setup(), direction: vec3(length, 0.0, 0.0), up: vec3(0.0, 0.0, length) }
  expect Camera(setup).right == vec3(0.0, -1.0, 0.0)
}

test "a number that isn't finite is refused wherever it is" {
  bad = each(F64.nan(), F64.infinity(), -F64.infinity())
  vector = each(vec3(bad, 1.0, 1.0), vec3(1.0, bad, 1.0), vec3(1.0, 1.0, bad))
  good = square_setup()
  expect Camera(Setup { ..good, eye: vector }) fails :bad_eye
  expect Camera(Setup { ..good, direction: vector }) fails :bad_direction
  expect Camera(Setup { ..good, up: vector }) fails :bad_up
  expect Camera(Setup { ..good, lens: :perspective(bad) }) fails :bad_lens
  expect Camera(Setup { ..good, lens: :parallel(bad) }) fails :bad_lens
  expect Camera(Setup { ..good, near: bad }) fails :bad_depths
  expect Camera(Setup { ..good, far: bad }) fails :bad_depths
  expect Camera(Setup {
    ..good,
    viewport: Viewport { ..good.viewport, x: bad },
  }) fails :bad_viewport
}

test "a camera has to face somewhere, and know which way is up" {
  zero = vec3(0.0, 0.0, 0.0)
  expect Camera(Setup { ..square_setup(), direction: zero }) fails :bad_direction
  expect Camera(Setup { ..square_setup(), up: zero }) fails :bad_up
  expect Camera(Setup { ..square_setup(), direction: vec3(0.0, -3.0, 0.0) }) fails :bad_up

  // These differ only by rounding.
  setup = Setup { ..square_setup(), direction: vec3(1.0, 2.0, 3.0), up: vec3(0.1, 0.2, 0.3) }
  expect Camera(setup) fails :bad_up
}

test "a lens has to show something, and an angle in degrees is caught" {
  lens = each(
    Lens.perspective(0.0),
    Lens.perspective(pi),
    Lens.perspective(60.0),
    Lens.parallel(0.0),
    Lens.parallel(-1.0),
  )

  expect Camera(Setup { ..square_setup(), lens }) fails :bad_lens
}

test "the visible depths can't reach behind the eye" {
  expect Camera(Setup { ..square_setup(), near: 0.0 }) fails :bad_depths
  expect Camera(Setup { ..square_setup(), near: 100.0 }) fails :bad_depths
  expect Camera(Setup { ..parallel_setup(), near: -1.0 }) fails :bad_depths
  expect Camera(parallel_setup()).setup.near == 0.0
}

test "a viewport needs an area, and a shape that doesn't overflow" {
  (width, height) = each((0.0, 1.0), (1.0, 0.0), (-1.0, -1.0), (1e100, 1e-100))
  expect Camera(Setup {
    ..square_setup(),
    viewport: Viewport { width, height },
  }) fails :bad_viewport
}

test "up is refused within 1e-12 radians of the direction's line, and accepted beyond that" {
  (direction, across) = each(
    (vec3(0.0, 0.0, -1.0), vec3(0.0, 1.0, 0.0)),
    (vec3(1.0, 2.0, 2.0), vec3(2.0, 1.0, -2.0)),
    (vec3(1.0, 1.0, 1.0), vec3(1.0, -1.0, 0.0) * 1.5.sqrt()),
  )

  // The two vectors are as long as each other and at right angles, so these factors are angles.
  along = direction * each(1.0, -1.0)
  length = each(1e-30, 1.0, 1e30)
  setup = Setup { ..square_setup(), direction }
  expect Camera(Setup { ..setup, up: (along + across * 0.99e-12) * length }) fails :bad_up

  camera = Camera(Setup { ..setup, up: (along + across * 1.01e-12) * length })
  expect (camera.up - across / across.length()).length() < 1e-3
}

test "each number of a setup is accepted up to 1e100, and no further" {
  (limit, over) = (1e100, 1e100.nextafter(F64.infinity()))
  good = parallel_setup()
  axis = each(vec3(1.0, 0.0, 0.0), vec3(0.0, 1.0, 0.0), vec3(0.0, 0.0, 1.0)) * each(1.0, -1.0)
  expect Camera(Setup { ..good, eye: axis * limit }) succeeds
  expect Camera(Setup { ..good, eye: axis * over }) fails :bad_eye
  expect Camera(Setup { ..good, far: limit }) succeeds
  expect Camera(Setup { ..good, far: over }) fails :bad_depths
  expect Camera(Setup { ..good, lens: :parallel(limit) }) succeeds
  expect Camera(Setup { ..good, lens: :parallel(over) }) fails :bad_lens
}

test "each number of a viewport is accepted up to 1e100, and no further" {
  largest = Viewport { x: -1e100, y: 1e100, width: 1e100, height: 1e100 }
  expect Camera(Setup { ..square_setup(), viewport: largest }) succeeds

  bad = each(1e100.nextafter(F64.infinity()), F64.nan())
  viewport = each(
    Viewport { ..largest, x: -bad },
    Viewport { ..largest, y: bad },
    Viewport { ..largest, width: bad },
    Viewport { ..largest, height: bad },
  )

  expect Camera(Setup { ..square_setup(), viewport }) fails :bad_viewport
}

test "a view can be as small, as narrow or as wide as a lens allows" {
  camera = Camera(Setup {
    ..square_setup(),
    lens: each(Lens.perspective(1e-50), Lens.perspective(pi.nextafter(0.0)), Lens.parallel(1e-50)),
    near: 1e-200,
    far: 2e-200,
    viewport: Viewport { width: 1e-50, height: 2e-50 },
  })

  expect camera.project(vec3(0.0, 0.0, -1e-200))
    == ScreenPoint { x: 0.5e-50, y: 1e-50, depth: 1e-200 }
}
