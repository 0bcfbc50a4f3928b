import random
import vectors { vec3 }
import ./fixtures {
  bad_numbers, depth_of, has_eye_at, landscape_parallel, landscape_perspective, random_camera,
  random_screen_point, shows_at,
}
import ../frustum { Camera, MoveError, Setup, Vector }

test "panning slides the eye until the point is under the pointer" {
  camera = Camera(each(landscape_perspective(), landscape_parallel()))
  panned = camera.pan(Vector.zero(), 460.0, 270.0)
  expect has_eye_at(panned, -2.0, -1.0, 10.0) and shows_at(panned, Vector.zero(), 460.0, 270.0)
  expect panned.setup == Setup { ..camera.setup, eye: panned.setup.eye }
}

test "a point can be panned out of the viewport, and back in" {
  panned =
    Camera(each(landscape_perspective(), landscape_parallel())).pan(Vector.zero(), 1000.0, 300.0)
  expect has_eye_at(panned, -20.0, 0.0, 10.0)
  expect has_eye_at(panned.pan(Vector.zero(), 400.0, 300.0), 0.0, 0.0, 10.0)
}

test "a point that's closer than near or beyond far can be panned" {
  expect has_eye_at(
    Camera(landscape_perspective()).pan(vec3(0.0, 0.0, 9.5), 460.0, 300.0),
    -0.1,
    0.0,
    10.0,
  )
  expect has_eye_at(
    Camera(landscape_perspective()).pan(vec3(0.0, 0.0, -190.0), 460.0, 300.0),
    -40.0,
    0.0,
    10.0,
  )
}

test "a panned point lands under the pointer, at the same depth" (seed: Int) {
  var rng = random.new(seed)
  camera = random_camera(edit rng)
  from = random_screen_point(edit rng, camera)
  to = random_screen_point(edit rng, camera)
  point = camera.unproject(from)
  panned = camera.pan(point, to.x, to.y)
  expect shows_at(panned, point, to.x, to.y) and depth_of(panned, point).is_near(from.depth, 1e-9)
  expect panned.setup == Setup { ..camera.setup, eye: panned.setup.eye }
}

test "panning refuses a point that's behind, or level with a perspective eye" {
  camera = Camera(each(landscape_perspective(), landscape_parallel()))
  expect camera.pan(vec3(0.0, 0.0, 11.0), 460.0, 270.0) fails :not_in_front

  level = vec3(1.0, 0.0, 10.0)
  expect Camera(landscape_perspective()).pan(level, 460.0, 270.0) fails :not_in_front
  expect has_eye_at(Camera(landscape_parallel()).pan(level, 460.0, 270.0), -1.0, -1.0, 10.0)
}

test "panning accepts numbers up to 1e100, and no others" {
  camera = Camera(each(landscape_perspective(), landscape_parallel()))
  expect camera.pan(Vector.zero(), 1e100, -1e100) succeeds

  bad = each(bad_numbers())
  expect camera.pan(vec3(bad, 0.0, 0.0), 0.0, 0.0) fails :bad_point
  expect camera.pan(Vector.zero(), bad, 0.0) fails :bad_position
  expect camera.pan(Vector.zero(), 0.0, bad) fails :bad_position
}

test "a move says why its camera would be refused" {
  expect Camera(landscape_perspective()).pan(vec3(0.0, 0.0, -1e9), 1e100, 0.0) fails :bad_camera(
    :bad_eye
  )
  expect "{MoveError.bad_camera(:bad_eye)}"
    == "the moved camera would be refused, since the eye's coordinates must be within 1e100 of 0"
}

// At 1e15 the eye moves in steps of 3.75 pixels. A ten-thousandth of the height is 0.06 pixels.
test "a pan fails if rounding leaves the point over a ten-thousandth of the height away" {
  camera = Camera(Setup {
    ..each(landscape_perspective(), landscape_parallel()),
    eye: vec3(1e15, 1e15, 10.0),
  })

  point = vec3(1e15, 1e15, 0.0)
  expect camera.pan(point, 400.059, 300.0) succeeds
  expect camera.pan(point, 400.061, 300.0) fails :imprecise
  expect camera.pan(point, 400.0, 300.061) fails :imprecise
  expect camera.pan(point, 400.05, 300.05) fails :imprecise

  // These shouldn't be in view.
  expect camera.pan(point, 1001.0, 300.0) succeeds
  expect camera.pan(vec3(1e15, 1e15, each(9.5, -91.0)), 400.2, 300.0) succeeds
}
