import math { pi }
import random { Rng }
import vectors { vec3 }
import ./fixtures {
  bad_numbers, between, depth_of, failure_of, has_eye_at, is_close, landscape_parallel,
  landscape_perspective, random_camera, random_screen_point, shows_at,
}
import ../frustum { Camera, LensChoice, MoveError, ScreenPoint, Setup, Vector }

test "panning slides the eye until the point is under the pointer" {
  camera = Camera(each(landscape_perspective(), landscape_parallel()))
  panned = camera.pan(Vector.zero(), 460.0, 270.0)
  expect has_eye_at(panned, -2.0, -1.0, 10.0) and shows_at(panned, Vector.zero(), 460.0, 270.0)
  expect panned.setup == Setup { ..camera.setup, eye: panned.setup.eye }
}

test "a point can be panned out of the viewport, and back in" {
  panned =
    Camera(each(landscape_perspective(), landscape_parallel())).pan(Vector.zero(), 1000.0, 300.0)
  expect has_eye_at(panned, -20.0, 0.0, 10.0)
  expect has_eye_at(panned.pan(Vector.zero(), 400.0, 300.0), 0.0, 0.0, 10.0)
}

test "a point that's closer than near or beyond far can be panned" {
  expect has_eye_at(
    Camera(landscape_perspective()).pan(vec3(0.0, 0.0, 9.5), 460.0, 300.0),
    -0.1,
    0.0,
    10.0,
  )
  expect has_eye_at(
    Camera(landscape_perspective()).pan(vec3(0.0, 0.0, -190.0), 460.0, 300.0),
    -40.0,
    0.0,
    10.0,
  )
}

test "a panned point lands under the pointer, at the same depth" (seed: Int) {
  var rng = random.new(seed)
  camera = random_camera(edit rng)
  from = random_screen_point(edit rng, camera)
  to = random_screen_point(edit rng, camera)
  point = camera.unproject(from)
  panned = camera.pan(point, to.x, to.y)
  expect shows_at(panned, point, to.x, to.y) and depth_of(panned, point).is_near(from.depth, 1e-9)
  expect panned.setup == Setup { ..camera.setup, eye: panned.setup.eye }
}

test "panning refuses a point that's behind, or level with a perspective eye" {
  camera = Camera(each(landscape_perspective(), landscape_parallel()))
  expect camera.pan(vec3(0.0, 0.0, 11.0), 460.0, 270.0) fails :not_in_front

  level = vec3(1.0, 0.0, 10.0)
  expect Camera(landscape_perspective()).pan(level, 460.0, 270.0) fails :not_in_front
  expect has_eye_at(Camera(landscape_parallel()).pan(level, 460.0, 270.0), -1.0, -1.0, 10.0)
}

test "panning accepts numbers up to 1e100, and no others" {
  camera = Camera(each(landscape_perspective(), landscape_parallel()))
  expect camera.pan(Vector.zero(), 1e100, -1e100) succeeds

  bad = each(bad_numbers())
  expect camera.pan(vec3(bad, 0.0, 0.0), 0.0, 0.0) fails :bad_point
  expect camera.pan(Vector.zero(), bad, 0.0) fails :bad_position
  expect camera.pan(Vector.zero(), 0.0, bad) fails :bad_position
}

test "a move says why its camera would be refused" {
  expect Camera(landscape_perspective()).pan(vec3(0.0, 0.0, -1e9), 1e100, 0.0) fails :bad_camera(
    :bad_eye
  )
  expect "{MoveError.bad_camera(:bad_eye)}"
    == "the moved camera would be refused, since the eye's coordinates must be within 1e100 of 0"
}

// At 1e15 the eye moves in steps of 3.75 pixels. A ten-thousandth of the height is 0.06 pixels.
test "a pan fails if rounding leaves the point over a ten-thousandth of the height away" {
  camera = Camera(Setup {
    ..each(landscape_perspective(), landscape_parallel()),
    eye: vec3(1e15, 1e15, 10.0),
  })

  point = vec3(1e15, 1e15, 0.0)
  expect camera.pan(point, 400.059, 300.0) succeeds
  expect camera.pan(point, 400.061, 300.0) fails :imprecise
  expect camera.pan(point, 400.0, 300.061) fails :imprecise
  expect camera.pan(point, 400.05, 300.05) fails :imprecise

  // These shouldn't be in view.
  expect camera.pan(point, 1001.0, 300.0) succeeds
  expect camera.pan(vec3(1e15, 1e15, each(9.5, -91.0)), 400.2, 300.0) succeeds
}

test "a perspective zoom moves along the line to the point, as far as twice near" {
  (factor, x, z, far) = each(
    (2.0, 2.0, 5.0, 100.0),
    (100.0, 3.2, 2.0, 100.0),
    (1e100, 3.2, 2.0, 100.0),
    (0.5, -4.0, 20.0, 100.0),
    (0.05, -76.0, 200.0, 400.0),
  )

  point = vec3(4.0, 0.0, 0.0)
  zoomed = Camera(landscape_perspective()).zoom(point, factor)
  expect has_eye_at(zoomed, x, 0.0, z) and shows_at(zoomed, point, 520.0, 300.0)
  expect zoomed.setup == Setup { ..landscape_perspective(), eye: zoomed.setup.eye, far }
}

test "from closer than twice near, a perspective camera only zooms out" {
  camera = Camera(landscape_perspective())
  expect camera.zoom(vec3(0.0, 0.0, each(8.0, 8.5, 9.5)), 2.0).setup == landscape_perspective()
  expect has_eye_at(camera.zoom(vec3(0.0, 0.0, 8.5), 0.8), 0.0, 0.0, 10.375)
}

test "a parallel zoom changes the height and slides, however close the point is" {
  (factor, x, height) = each((2.0, 2.0, 10.0), (100.0, 3.96, 0.2), (0.05, -76.0, 400.0))
  point = vec3(4.0, 0.0, each(0.0, 8.5, -80.0))
  zoomed = Camera(landscape_parallel()).zoom(point, factor)
  expect has_eye_at(zoomed, x, 0.0, 10.0) and shows_at(zoomed, point, 520.0, 300.0)
  expect zoomed.setup
    == Setup { ..landscape_parallel(), eye: zoomed.setup.eye, lens: :parallel(height) }
}

test "a zoom can be about a point that's outside the viewport" {
  point = vec3(40.0, 0.0, 0.0)
  expect Camera(landscape_perspective()).zoom(point, 2.0).setup
    == Setup { ..landscape_perspective(), eye: vec3(20.0, 0.0, 5.0) }
  expect Camera(landscape_parallel()).zoom(point, 2.0).setup
    == Setup { ..landscape_parallel(), eye: vec3(20.0, 0.0, 10.0), lens: :parallel(10.0) }
}

test "a zoom that doesn't make its point deeper leaves far alone" {
  expect Camera(landscape_perspective())
      .zoom(vec3(0.0, 0.0, each(-80.0, -500.0)), each(1.0, 1.1)).setup.far
    == 100.0
}

test "a zoom scales all that's at its point's depth about that point" (seed: Int) {
  var rng = random.new(seed)
  camera = random_camera(edit rng)
  at = random_screen_point(edit rng, camera)
  point = camera.unproject(at)
  factor = between(edit rng, -3.0, 3.0).exp()
  zoomed = camera.zoom(point, factor)
  expect shows_at(zoomed, point, at.x, at.y)

  most = max(1.0, at.depth / (2.0 * camera.setup.near))
  scale = if camera.setup.lens is :parallel(_) { factor } else { min(factor, most) }
  to = random_screen_point(edit rng, camera)
  from = ScreenPoint { ..at, x: at.x + (to.x - at.x) / scale, y: at.y + (to.y - at.y) / scale }
  expect shows_at(zoomed, camera.unproject(from), to.x, to.y)
}

test "a zoom from very far away still stops at twice near" {
  camera = Camera(Setup { ..landscape_perspective(), eye: vec3(0.0, 0.0, 1e20) })
  expect has_eye_at(camera.zoom(Vector.zero(), 1e30), 0.0, 0.0, 2.0)
}

test "zooming refuses a bad factor or point" {
  camera = Camera(each(landscape_perspective(), landscape_parallel()))
  bad = each(bad_numbers())
  expect camera.zoom(vec3(4.0, 0.0, 0.0), each(0.0, -1.0, bad)) fails :bad_factor
  expect camera.zoom(vec3(0.0, bad, 0.0), 2.0) fails :bad_point
  expect camera.zoom(vec3(0.0, 0.0, 11.0), 2.0) fails :not_in_front
  expect Camera(landscape_perspective()).zoom(vec3(4.0, 0.0, 10.0), 2.0) fails :not_in_front
  expect has_eye_at(Camera(landscape_parallel()).zoom(vec3(4.0, 0.0, 10.0), 2.0), 2.0, 0.0, 10.0)
}

test "a refusal to zoom says what's wrong" {
  expect failure_of(() => Camera(landscape_perspective()).zoom(Vector.zero(), 0.0))
    == "the zoom factor must be over 0 and at most 1e100"
}

test "a zoom fails if its camera is out of range, or has too few digits" {
  point = vec3(4.0, 0.0, 0.0)
  expect Camera(landscape_perspective()).zoom(point, each(1e-100, 5e-324)) fails :bad_camera(
    :bad_eye
  )
  expect Camera(landscape_perspective()).zoom(point, 1.5e-99) fails :bad_camera(:bad_depths)
  expect Camera(landscape_parallel()).zoom(Vector.zero(), 1e-100) fails :bad_camera(:bad_lens)
  expect Camera(landscape_parallel()).zoom(point, 1e20) fails :imprecise
}

test "a point that a zoom brings into view has to be in its place too" {
  camera = Camera(Setup { ..landscape_perspective(), eye: vec3(1e15, 0.0, 1000.0) })
  point = vec3(1e15 + 4.0, 0.0, 0.0)
  expect camera.zoom(point, 3.0) succeeds
  expect camera.zoom(point, 100.0) fails :imprecise
}

test "switching to parallel leaves the eye, and takes the view's height at the point" {
  point = vec3(1.0, 1.0, 5.0)
  switched = Camera(landscape_perspective()).switch_lens(point, :parallel)
  expect switched.setup == Setup { ..landscape_perspective(), lens: :parallel(10.0) }
  expect shows_at(switched, point, 460.0, 240.0)
  expect Camera(landscape_perspective()).switch_lens(vec3(0.0, 0.0, 9.5), :parallel).setup.lens
    == :parallel(1.0)
  expect Camera(landscape_parallel()).switch_lens(point, :parallel).setup == landscape_parallel()
}

test "switching to a field of view moves the eye along the direction" {
  point = vec3(1.0, 1.0, 5.0)
  switched = Camera(landscape_parallel()).switch_lens(point, :perspective(90.0.to_radians()))
  expect switched.setup == Setup { ..landscape_perspective(), eye: vec3(0.0, 0.0, 15.0) }
  expect shows_at(switched, point, 430.0, 270.0)

  narrow = Camera(landscape_perspective()).switch_lens(point, :perspective(2.0 * 0.05.atan()))
  expect has_eye_at(narrow, 0.0, 0.0, 105.0) and narrow.setup.far.is_near(200.0, 1e-9)
}

fn random_choice(edit rng: Rng) -> LensChoice {
  if rng.chance(0.3) { :parallel } else { :perspective(between(edit rng, 0.01, 3.0)) }
}

test "a switch keeps the screen position of all that's at its point's depth" (seed: Int) {
  var rng = random.new(seed)
  camera = random_camera(edit rng)
  at = random_screen_point(edit rng, camera)
  point = camera.unproject(at)
  choice = random_choice(edit rng)
  below = camera.unproject(ScreenPoint { ..at, y: at.y + camera.setup.viewport.height / 2.0 })
  if choice is :perspective(angle)
      and (below - point).length() <= camera.setup.near * (angle / 2.0).tan() {
    expect camera.switch_lens(point, choice) fails :too_close
    return
  }

  switched = camera.switch_lens(point, choice)
  other = ScreenPoint { ..random_screen_point(edit rng, camera), depth: at.depth }
  expect shows_at(switched, point, at.x, at.y)
  expect shows_at(switched, camera.unproject(other), other.x, other.y)
}

test "switching back to the same field of view leaves the eye and far alone" (seed: Int) {
  var rng = random.new(seed)
  angle = between(edit rng, 0.2, 2.8)
  camera = Camera(Setup { ..random_camera(edit rng).setup, lens: :perspective(angle) })
  point = camera.unproject(random_screen_point(edit rng, camera))
  for start in [camera, camera.switch_lens(point, :parallel)] {
    setup = start.switch_lens(point, :perspective(angle)).setup
    expect setup.far == camera.setup.far and is_close(setup.eye, camera.setup.eye)
  }
}

test "a switch to a field of view fails if the point would be at near or closer, or near is 0" {
  (point, choice) = (vec3(0.0, 0.0, 5.0), LensChoice.perspective(90.0.to_radians()))
  expect Camera(Setup { ..landscape_parallel(), lens: :parallel(each(1.0, 2.0)) })
    .switch_lens(point, choice) fails :too_close
  expect Camera(Setup { ..landscape_parallel(), lens: :parallel(2.000001) })
    .switch_lens(point, choice) succeeds
  expect Camera(Setup { ..landscape_parallel(), near: 0.0 })
    .switch_lens(point, choice) fails :bad_camera(:bad_depths)
}

test "switching refuses a bad field of view or point" {
  camera = Camera(each(landscape_perspective(), landscape_parallel()))
  bad = each(bad_numbers())
  expect camera.switch_lens(
    Vector.zero(),
    :perspective(each(0.0, -1.0, pi, bad)),
  ) fails :bad_camera(:bad_lens)

  choice = each(LensChoice.parallel, LensChoice.perspective(1.0))
  expect camera.switch_lens(vec3(0.0, 0.0, bad), choice) fails :bad_point
  expect camera.switch_lens(vec3(0.0, 0.0, 11.0), choice) fails :not_in_front
  expect Camera(landscape_perspective())
    .switch_lens(vec3(4.0, 0.0, 10.0), choice) fails :not_in_front
  expect Camera(landscape_parallel()).switch_lens(vec3(4.0, 0.0, 10.0), choice) succeeds
}
