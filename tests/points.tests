import random
import vectors { vec3 }
import extra/space { Mat4 }
import ./fixtures { parallel_setup, random_camera, random_vector, square_setup }
import ../frustum { Camera, ScreenPoint, Setup, Vector, Viewport }

test "with perspective, farther things are nearer the middle" {
  camera = Camera(square_setup())
  expect camera.project(vec3(1.0, 1.0, -2.0)) == ScreenPoint { x: 150.0, y: 50.0, depth: 2.0 }
  expect camera.project(vec3(1.0, 1.0, -4.0)) == ScreenPoint { x: 125.0, y: 75.0, depth: 4.0 }
}

test "with a parallel lens, depth doesn't move a point" {
  camera = Camera(parallel_setup())
  depth = each(0.0, 2.0, 100.0)
  expect camera.project(vec3(5.0, -5.0, -depth)) == ScreenPoint { x: 150.0, y: 150.0, depth }
}

test "a wider viewport shows more, from its own corner" {
  viewport = Viewport { x: 10.0, y: 20.0, width: 400.0, height: 200.0 }
  camera = Camera(Setup { ..square_setup(), viewport })
  expect camera.project(vec3(-4.0, 2.0, -2.0)) == ScreenPoint { x: 10.0, y: 20.0, depth: 2.0 }
  expect camera.project(vec3(4.0, -2.0, -2.0)) == ScreenPoint { x: 410.0, y: 220.0, depth: 2.0 }
}

test "a point on a plane is visible, and one just past it isn't" {
  camera = Camera(square_setup())
  (point, outward) = each(
    (vec3(0.0, 0.0, -1.0), vec3(0.0, 0.0, 1.0)),
    (vec3(0.0, 0.0, -100.0), vec3(0.0, 0.0, -1.0)),
    (vec3(-5.0, 0.0, -5.0), vec3(-1.0, 0.0, 0.0)),
    (vec3(5.0, 0.0, -5.0), vec3(1.0, 0.0, 0.0)),
    (vec3(0.0, -5.0, -5.0), vec3(0.0, -1.0, 0.0)),
    (vec3(0.0, 5.0, -5.0), vec3(0.0, 1.0, 0.0)),
  )

  expect camera.project(point) is not none
  expect camera.project(point + outward * 1e-13) is none
}

test "nothing behind the camera has a screen position" {
  camera = Camera(each(square_setup(), parallel_setup()))
  expect camera.project(vec3(0.0, 0.0, each(5e-324, 1.0, 50.0, 1e300))) is none
  expect Camera(square_setup()).project(vec3(0.0, 0.0, 0.0)) is none
}

test "a point that's enormous or isn't a number is out of view" {
  camera = Camera(each(square_setup(), parallel_setup()))
  bad = each(F64.nan(), F64.infinity(), -F64.infinity(), F64.max_value(), -F64.max_value())
  expect camera.project(each(vec3(bad, 0.0, -5.0), vec3(0.0, bad, -5.0), vec3(0.0, 0.0, bad)))
    is none
}

test "a scene far from the origin loses no precision" {
  eye = vec3(1e12, -1e12, 1e12)
  setup = Setup { ..square_setup(), direction: vec3(0.3, 0.1, -1.0) }
  point = vec3(1.0, 0.5, -3.0)
  expect Camera(Setup { ..setup, eye }).project(eye + point) == Camera(setup).project(point)
}

// The usual route, by the matrices of a library that shares nothing with this one. The view is from
// -1 to 1 in x and y, and from 0 to 1 in z.
fn by_matrices(setup: Setup, point: Vector) -> Vector? {
  aspect = setup.viewport.width / setup.viewport.height
  view = try Mat4.look_at(setup.eye, setup.eye + setup.direction, setup.up)
  lens = match setup.lens {
    :perspective(angle) => Mat4.perspective(angle, aspect, setup.near, setup.far)
    :parallel(height) => {
      (x, y) = (height * aspect / 2.0, height / 2.0)
      Mat4.orthographic(-x, x, -y, y, setup.near, setup.far)
    }
  }

  lens.times(view).project(point)
}

test "points land where projection matrices put them" (seed: Int) {
  var rng = random.new(seed)
  camera = random_camera(edit rng)
  viewport = camera.setup.viewport
  for _ in 0..50 {
    point = random_vector(edit rng, 8.0)
    model = by_matrices(camera.setup, point) else {
      expect camera.project(point) is none
      continue
    }

    is_visible = model.x.abs() <= 1.0 and model.y.abs() <= 1.0 and 0.0 <= model.z <= 1.0
    expect camera.sees(point) == is_visible
    if camera.project(point) is some(screen) {
      expect screen.x.is_near(viewport.x + viewport.width * (1.0 + model.x) / 2.0, 1e-6)
      expect screen.y.is_near(viewport.y + viewport.height * (1.0 - model.y) / 2.0, 1e-6)
    }
  }
}
