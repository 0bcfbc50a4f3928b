import math { pi }
import random { Rng }
import vectors { vec3 }
import ./fixtures {
  bad_numbers, between, has_eye_at, is_close, landscape_parallel, landscape_perspective,
  random_camera, random_screen_point, shows_at,
}
import ../frustum { Camera, LensChoice, ScreenPoint, Setup, Vector }

test "switching to parallel leaves the eye, and takes the view's height at the point" {
  point = vec3(1.0, 1.0, 5.0)
  switched = Camera(landscape_perspective()).switch_lens(point, :parallel)
  expect switched.setup == Setup { ..landscape_perspective(), lens: :parallel(10.0) }
  expect shows_at(switched, point, 460.0, 240.0)
  expect Camera(landscape_perspective()).switch_lens(vec3(0.0, 0.0, 9.5), :parallel).setup.lens
    == :parallel(1.0)
  expect Camera(landscape_parallel()).switch_lens(point, :parallel).setup == landscape_parallel()
}

test "switching to a field of view moves the eye along the direction" {
  point = vec3(1.0, 1.0, 5.0)
  switched = Camera(landscape_parallel()).switch_lens(point, :perspective(90.0.to_radians()))
  expect switched.setup == Setup { ..landscape_perspective(), eye: vec3(0.0, 0.0, 15.0) }
  expect shows_at(switched, point, 430.0, 270.0)

  narrow = Camera(landscape_perspective()).switch_lens(point, :perspective(2.0 * 0.05.atan()))
  expect has_eye_at(narrow, 0.0, 0.0, 105.0) and narrow.setup.far.is_near(200.0, 1e-9)
}

fn random_choice(edit rng: Rng) -> LensChoice {
  if rng.chance(0.3) { :parallel } else { :perspective(between(edit rng, 0.01, 3.0)) }
}

test "a switch keeps the screen position of all that's at its point's depth" (seed: Int) {
  var rng = random.new(seed)
  camera = random_camera(edit rng)
  at = random_screen_point(edit rng, camera)
  point = camera.unproject(at)
  choice = random_choice(edit rng)
  below = camera.unproject(ScreenPoint { ..at, y: at.y + camera.setup.viewport.height / 2.0 })
  if choice is :perspective(angle)
      and (below - point).length() <= camera.setup.near * (angle / 2.0).tan() {
    expect camera.switch_lens(point, choice) fails :too_close
    return
  }

  switched = camera.switch_lens(point, choice)
  other = ScreenPoint { ..random_screen_point(edit rng, camera), depth: at.depth }
  expect shows_at(switched, point, at.x, at.y)
  expect shows_at(switched, camera.unproject(other), other.x, other.y)
}

test "switching back to the same field of view leaves the eye and far alone" (seed: Int) {
  var rng = random.new(seed)
  angle = between(edit rng, 0.2, 2.8)
  camera = Camera(Setup { ..random_camera(edit rng).setup, lens: :perspective(angle) })
  point = camera.unproject(random_screen_point(edit rng, camera))
  for start in [camera, camera.switch_lens(point, :parallel)] {
    setup = start.switch_lens(point, :perspective(angle)).setup
    expect setup.far == camera.setup.far and is_close(setup.eye, camera.setup.eye)
  }
}

test "a switch to a field of view fails if the point would be at near or closer, or near is 0" {
  (point, choice) = (vec3(0.0, 0.0, 5.0), LensChoice.perspective(90.0.to_radians()))
  expect Camera(Setup { ..landscape_parallel(), lens: :parallel(each(1.0, 2.0)) })
    .switch_lens(point, choice) fails :too_close
  expect Camera(Setup { ..landscape_parallel(), lens: :parallel(2.000001) })
    .switch_lens(point, choice) succeeds
  expect Camera(Setup { ..landscape_parallel(), near: 0.0 })
    .switch_lens(point, choice) fails :bad_camera(:bad_depths)
}

test "switching refuses a bad field of view or point" {
  camera = Camera(each(landscape_perspective(), landscape_parallel()))
  bad = each(bad_numbers())
  expect camera.switch_lens(
    Vector.zero(),
    :perspective(each(0.0, -1.0, pi, bad)),
  ) fails :bad_camera(:bad_lens)

  choice = each(LensChoice.parallel, LensChoice.perspective(1.0))
  expect camera.switch_lens(vec3(0.0, 0.0, bad), choice) fails :bad_point
  expect camera.switch_lens(vec3(0.0, 0.0, 11.0), choice) fails :not_in_front
  expect Camera(landscape_perspective())
    .switch_lens(vec3(4.0, 0.0, 10.0), choice) fails :not_in_front
  expect Camera(landscape_parallel()).switch_lens(vec3(4.0, 0.0, 10.0), choice) succeeds
}
