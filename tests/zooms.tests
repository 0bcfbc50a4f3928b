import random
import vectors { vec3 }
import ./fixtures {
  bad_numbers, between, failure_of, has_eye_at, landscape_parallel, landscape_perspective,
  random_camera, random_screen_point, shows_at,
}
import ../frustum { Camera, ScreenPoint, Setup, Vector }

test "a perspective zoom moves along the line to the point, as far as twice near" {
  (factor, x, z, far) = each(
    (2.0, 2.0, 5.0, 100.0),
    (100.0, 3.2, 2.0, 100.0),
    (1e100, 3.2, 2.0, 100.0),
    (0.5, -4.0, 20.0, 100.0),
    (0.05, -76.0, 200.0, 400.0),
  )

  point = vec3(4.0, 0.0, 0.0)
  zoomed = Camera(landscape_perspective()).zoom(point, factor)
  expect has_eye_at(zoomed, x, 0.0, z) and shows_at(zoomed, point, 520.0, 300.0)
  expect zoomed.setup == Setup { ..landscape_perspective(), eye: zoomed.setup.eye, far }
}

test "from closer than twice near, a perspective camera only zooms out" {
  camera = Camera(landscape_perspective())
  expect camera.zoom(vec3(0.0, 0.0, each(8.0, 8.5, 9.5)), 2.0).setup == landscape_perspective()
  expect has_eye_at(camera.zoom(vec3(0.0, 0.0, 8.5), 0.8), 0.0, 0.0, 10.375)
}

test "a parallel zoom changes the height and slides, however close the point is" {
  (factor, x, height) = each((2.0, 2.0, 10.0), (100.0, 3.96, 0.2), (0.05, -76.0, 400.0))
  point = vec3(4.0, 0.0, each(0.0, 8.5, -80.0))
  zoomed = Camera(landscape_parallel()).zoom(point, factor)
  expect has_eye_at(zoomed, x, 0.0, 10.0) and shows_at(zoomed, point, 520.0, 300.0)
  expect zoomed.setup
    == Setup { ..landscape_parallel(), eye: zoomed.setup.eye, lens: :parallel(height) }
}

test "a zoom can be about a point that's outside the viewport" {
  point = vec3(40.0, 0.0, 0.0)
  expect Camera(landscape_perspective()).zoom(point, 2.0).setup
    == Setup { ..landscape_perspective(), eye: vec3(20.0, 0.0, 5.0) }
  expect Camera(landscape_parallel()).zoom(point, 2.0).setup
    == Setup { ..landscape_parallel(), eye: vec3(20.0, 0.0, 10.0), lens: :parallel(10.0) }
}

test "a zoom that doesn't make its point deeper leaves far alone" {
  expect Camera(landscape_perspective())
      .zoom(vec3(0.0, 0.0, each(-80.0, -500.0)), each(1.0, 1.1)).setup.far
    == 100.0
}

test "a zoom scales all that's at its point's depth about that point" (seed: Int) {
  var rng = random.new(seed)
  camera = random_camera(edit rng)
  at = random_screen_point(edit rng, camera)
  point = camera.unproject(at)
  factor = between(edit rng, -3.0, 3.0).exp()
  zoomed = camera.zoom(point, factor)
  expect shows_at(zoomed, point, at.x, at.y)

  most = max(1.0, at.depth / (2.0 * camera.setup.near))
  scale = if camera.setup.lens is :parallel(_) { factor } else { min(factor, most) }
  to = random_screen_point(edit rng, camera)
  from = ScreenPoint { ..at, x: at.x + (to.x - at.x) / scale, y: at.y + (to.y - at.y) / scale }
  expect shows_at(zoomed, camera.unproject(from), to.x, to.y)
}

test "a zoom from very far away still stops at twice near" {
  camera = Camera(Setup { ..landscape_perspective(), eye: vec3(0.0, 0.0, 1e20) })
  expect has_eye_at(camera.zoom(Vector.zero(), 1e30), 0.0, 0.0, 2.0)
}

test "zooming refuses a bad factor or point" {
  camera = Camera(each(landscape_perspective(), landscape_parallel()))
  bad = each(bad_numbers())
  expect camera.zoom(vec3(4.0, 0.0, 0.0), each(0.0, -1.0, bad)) fails :bad_factor
  expect camera.zoom(vec3(0.0, bad, 0.0), 2.0) fails :bad_point
  expect camera.zoom(vec3(0.0, 0.0, 11.0), 2.0) fails :not_in_front
  expect Camera(landscape_perspective()).zoom(vec3(4.0, 0.0, 10.0), 2.0) fails :not_in_front
  expect has_eye_at(Camera(landscape_parallel()).zoom(vec3(4.0, 0.0, 10.0), 2.0), 2.0, 0.0, 10.0)
}

test "a refusal to zoom says what's wrong" {
  expect failure_of(() => Camera(landscape_perspective()).zoom(Vector.zero(), 0.0))
    == "the zoom factor must be over 0 and at most 1e100"
}

test "a zoom fails if its camera is out of range, or has too few digits" {
  point = vec3(4.0, 0.0, 0.0)
  expect Camera(landscape_perspective()).zoom(point, each(1e-100, 5e-324)) fails :bad_camera(
    :bad_eye
  )
  expect Camera(landscape_perspective()).zoom(point, 1.5e-99) fails :bad_camera(:bad_depths)
  expect Camera(landscape_parallel()).zoom(Vector.zero(), 1e-100) fails :bad_camera(:bad_lens)
  expect Camera(landscape_parallel()).zoom(point, 1e20) fails :imprecise
}

test "a point that a zoom brings into view has to be in its place too" {
  camera = Camera(Setup { ..landscape_perspective(), eye: vec3(1e15, 0.0, 1000.0) })
  point = vec3(1e15 + 4.0, 0.0, 0.0)
  expect camera.zoom(point, 3.0) succeeds
  expect camera.zoom(point, 100.0) fails :imprecise
}
