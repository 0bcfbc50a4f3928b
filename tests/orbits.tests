import math { pi }
import random
import vectors { vec3 }
import extra/space { Quat }
import ./fixtures {
  bad_numbers, between, depth_of, has_eye_at, is_close, landscape_parallel, landscape_perspective,
  random_camera, random_screen_point, random_vector, shows_at,
}
import ../frustum { Camera, Setup, Vector }

test "a turn is counterclockwise from above, and a positive tilt looks down" {
  camera = Camera(each(landscape_perspective(), landscape_parallel()))
  pivot = vec3(2.0, 0.0, 0.0)
  orbited = camera.orbit(pivot, 90.0.to_radians(), 0.0)
  expect has_eye_at(orbited, 12.0, 0.0, 2.0) and is_close(orbited.forward, vec3(-1.0, 0.0, 0.0))
  expect shows_at(orbited, pivot, 460.0, 300.0) and depth_of(orbited, pivot).is_near(10.0, 1e-9)

  raised = camera.orbit(Vector.zero(), 90.0.to_radians(), 30.0.to_radians())
  expect has_eye_at(raised, 8.660254, 5.0, 0.0)
}

test "tilting stops short of straight down or up, and the turn still applies" {
  way = each(1.0, -1.0)
  stopped = Camera(landscape_perspective()).orbit(Vector.zero(), 0.0, way * 120.0.to_radians())
  expect is_close(stopped.setup.eye, vec3(0.0, way * 10.0, 0.00001))
  expect is_close(stopped.right, vec3(1.0, 0.0, 0.0))

  spun = stopped.orbit(Vector.zero(), 90.0.to_radians(), way * 10.0.to_radians())
  expect is_close(spun.setup.eye, vec3(0.00001, way * 10.0, 0.0))
  expect is_close(spun.right, vec3(0.0, 0.0, -1.0))
}

test "a camera that's already closer to the pole can only tilt away" {
  way = each(1.0, -1.0)
  camera = Camera(Setup { ..landscape_perspective(), direction: vec3(0.0, -way, -1e-9) })
  (tilt, angle) = each((1.0, 1e-9), (1e-10, 1e-9), (0.0, 1e-9), (-2e-9, 3e-9), (-0.5, 0.5 + 1e-9))
  forward = camera.orbit(Vector.zero(), 90.0.to_radians(), way * tilt).forward
  expect (forward - vec3(-angle.sin(), -way * angle.cos(), 0.0)).length() < 1e-15
}

fn rotated(v: Vector, axis: Vector, angle: F64) -> Vector {
  (Quat.from_axis_angle(axis, angle) else never).rotate(v)
}

fn angle_between(a: Vector, b: Vector) -> F64 { (a.dot(b) / a.length() / b.length()).acos() }

test "an orbit about any pivot agrees with another library's rotations" (seed: Int) {
  var rng = random.new(seed)
  camera = random_camera(edit rng)
  Setup { eye, up, .. } = camera.setup
  pivot = if rng.chance(0.1) { eye } else { random_vector(edit rng, 20.0) }
  (turn, tilt) = (between(edit rng, -10.0, 10.0), between(edit rng, -2.0, 2.0))
  orbited = camera.orbit(pivot, turn, tilt)

  from_up = angle_between(camera.forward, up)
  allowed = (from_up + tilt).clamp(1e-6, pi - 1e-6) - from_up

  // At the stop, a direction only says which way is right to about 1e-10 radians.
  tolerance = if 0.01 < from_up + tilt < pi - 0.01 { 1e-12 } else { 1e-9 }
  for (before, after) in [
    (camera.forward, orbited.forward),
    (eye - pivot, orbited.setup.eye - pivot),
  ] {
    error = rotated(rotated(before, camera.right, -allowed), up, turn) - after
    expect error.length() <= before.length() * tolerance
  }

  expect orbited.setup
    == Setup { ..camera.setup, eye: orbited.setup.eye, direction: orbited.setup.direction }
}

test "however long I orbit, the pivot stays, the horizon is level and nothing flips" (seed: Int) {
  var rng = random.new(seed)
  var camera = random_camera(edit rng)
  pole = camera.setup.up.normalize() else never
  at = random_screen_point(edit rng, camera)
  pivot = camera.unproject(at)
  for _ in 0..200 {
    turn = between(edit rng, -4.0, 4.0)
    right = rotated(camera.right, pole, turn)
    camera = camera.orbit(pivot, turn, between(edit rng, -4.0, 4.0))
    expect shows_at(camera, pivot, at.x, at.y)
    expect camera.right.dot(pole).abs() < 1e-14 and camera.up.dot(pole) > 0.999e-6
    expect (camera.right - right).length() < 1e-8
  }
}

test "an earlier orbit doesn't affect one about another pivot, or one after another move" {
  pivot = vec3(2.0, 0.0, 0.0)
  orbited = Camera(each(landscape_perspective(), landscape_parallel())).orbit(pivot, 0.3, 0.2)
  (camera, next) = each(
    (orbited, vec3(2.0, 0.0, 1.0)),
    (orbited.pan(pivot, 100.0, 100.0), pivot),
    (orbited.zoom(pivot, 2.0), pivot),
    (orbited.switch_lens(pivot, :perspective(0.5)), pivot),
    orbited.frame_for_orbiting([pivot]),
  )

  expect camera.orbit(next, 0.5, 0.1).setup == Camera(camera.setup).orbit(next, 0.5, 0.1).setup
}

test "the length of up doesn't matter to an orbit" {
  camera = Camera(Setup {
    ..landscape_perspective(),
    up: vec3(0.0, each(5e-324, 1e-200, F64.max_value()), 0.0),
  })

  orbited = camera.orbit(Vector.zero(), 90.0.to_radians(), 30.0.to_radians())
  expect has_eye_at(orbited, 8.660254, 5.0, 0.0)
}

test "orbiting accepts numbers up to 1e100, and no others" {
  camera = Camera(each(landscape_perspective(), landscape_parallel()))
  expect shows_at(camera.orbit(Vector.zero(), 1e100, -1e100), Vector.zero(), 400.0, 300.0)

  bad = each(bad_numbers())
  expect camera.orbit(vec3(0.0, bad, 0.0), 0.0, 0.0) fails :bad_point
  expect camera.orbit(Vector.zero(), bad, 0.0) fails :bad_angle
  expect camera.orbit(Vector.zero(), 0.0, bad) fails :bad_angle
  expect camera.orbit(vec3(1e100, 0.0, 0.0), pi, 0.0) fails :bad_camera(:bad_eye)
}

test "an orbit fails if rounding would shift a pivot that's in view" {
  camera = Camera(Setup {
    ..each(landscape_perspective(), landscape_parallel()),
    eye: vec3(1e15, 0.0, 10.0),
  })

  expect camera.orbit(vec3(1e15, 0.0, 0.0), 0.5, 0.0) fails :imprecise
  expect camera.orbit(vec3(1e15, 0.0, 20.0), 0.5, 0.0) succeeds
}
