import random
import vectors { vec3 }
import ./fixtures { between, is_close, parallel_setup, random_camera, random_vector, square_setup }
import ../frustum { BadScreenPoint, Camera, Ray, ScreenPoint, Setup }

test "the middle of the screen looks straight ahead, from the near plane to the far one" {
  ahead = vec3(0.0, 0.0, -1.0)
  expect Camera(square_setup()).ray(100.0, 100.0)
    == Ray { origin: ahead, direction: ahead, length: 99.0 }
}

test "a parallel camera's rays differ only in where they start" {
  expect Camera(parallel_setup()).ray(0.0, 50.0)
    == Ray { origin: vec3(-10.0, 5.0, 0.0), direction: vec3(0.0, 0.0, -1.0), length: 100.0 }
}

test "a position outside the viewport has a ray too" {
  ray = Camera(square_setup()).ray(300.0, 100.0)
  expect ray.origin == vec3(2.0, 0.0, -1.0)
  expect is_close(ray.at(ray.length), vec3(200.0, 0.0, -100.0))
}

test "a position that isn't a number, or that overflows, is refused" {
  camera = Camera(each(square_setup(), parallel_setup()))
  bad = each(F64.nan(), F64.infinity(), F64.max_value())
  expect camera.ray(bad, 0.0) fails BadScreenPoint {}
  expect camera.ray(0.0, bad) fails BadScreenPoint {}
  expect camera.unproject(ScreenPoint { x: 0.0, y: 0.0, depth: F64.nan() }) fails BadScreenPoint {}
}

test "a ray that's too slanted to measure is refused, though it has an origin" {
  camera = Camera(square_setup())
  expect camera.unproject(ScreenPoint { x: 1e200, y: 0.0, depth: 1.0 }) succeeds
  expect camera.ray(1e200, 0.0) fails BadScreenPoint {}
}

test "unproject accepts a position and a depth that are out of view" {
  depth = each(0.5, 1000.0, -3.0)
  screen = ScreenPoint { x: 300.0, y: -200.0, depth }
  expect Camera(square_setup()).unproject(screen) == vec3(2.0, 3.0, -1.0) * depth
  expect Camera(parallel_setup()).unproject(screen) == vec3(20.0, 30.0, -depth)
}

test "a ray's direction doesn't depend on where the camera is" {
  distant = Camera(Setup { ..square_setup(), eye: vec3(1e15, 1e15, 1e15) })
  expect distant.ray(13.0, 57.0).direction == Camera(square_setup()).ray(13.0, 57.0).direction
}

test "the ray through a point's screen position passes through that point" (seed: Int) {
  var rng = random.new(seed)
  camera = random_camera(edit rng)
  for _ in 0..50 {
    point = random_vector(edit rng, 5.0)
    screen = camera.project(point) else continue
    ray = camera.ray(screen.x, screen.y)
    distance = (point - ray.origin).length()
    expect is_close(ray.at(distance), point) and distance <= ray.length + 1e-9
    expect is_close(camera.unproject(screen), point)
  }
}

test "all of a ray lands on its screen position" (seed: Int) {
  var rng = random.new(seed)
  camera = random_camera(edit rng)
  Setup { viewport, near, far, .. } = camera.setup
  x = viewport.x + between(edit rng, 1.0, viewport.width - 1.0)
  y = viewport.y + between(edit rng, 1.0, viewport.height - 1.0)
  ray = camera.ray(x, y)
  expect ray.direction.length().is_near(1.0, 1e-12)
  for fraction in [0.001, 0.5, 0.999] {
    screen = camera.project(ray.at(ray.length * fraction)) else panic("the ray left the view")
    expect screen.x.is_near(x, 1e-6) and screen.y.is_near(y, 1e-6)
    expect screen.depth.is_near(near + (far - near) * fraction, 1e-9)
  }
}
