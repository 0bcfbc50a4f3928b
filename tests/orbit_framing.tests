import math { pi }
import random
import vectors { Vec2, vec2, vec3 }
import ./fixtures {
  bad_numbers, between, depth_of, facing, half_height_at, has_eye_at, is_close, landscape_parallel,
  landscape_perspective, pick, random_camera, random_vector, shows_at,
}
import ../frustum { Camera, Lens, Setup, Vector, Viewport }

// These fit in a ball of radius 5 about (4, 4, 0).
fn three_points() -> List<Vector> {
  [vec3(1.0, 0.0, 0.0), vec3(7.0, 8.0, 0.0), vec3(2.0, 2.0, 0.0)]
}

test "a perspective camera backs off until the ball fits, and far goes to twice its depth" {
  (far, new_far) = each((100.0, 100.0), (10.0, 16.666667))
  (camera, pivot) =
    Camera(Setup { ..landscape_perspective(), far }).frame_for_orbiting(three_points(), 0.125)
  expect pivot == vec3(4.0, 4.0, 0.0) and has_eye_at(camera, 4.0, 4.0, 8.333333)
  expect camera.setup.far.is_near(new_far, 0.5e-6)
  expect camera.setup
    == Setup { ..landscape_perspective(), eye: camera.setup.eye, far: camera.setup.far }
}

test "a parallel camera fits the ball to the viewport's shorter side" {
  (width, expected) = each((800.0, 13.333333), (300.0, 26.666667))
  before = Camera(Setup { ..landscape_parallel(), viewport: Viewport { width, height: 600.0 } })
  (camera, pivot) = before.frame_for_orbiting(three_points(), 0.125)
  expect pivot == vec3(4.0, 4.0, 0.0) and has_eye_at(camera, 4.0, 4.0, 12.0)
  expect camera.setup.lens is :parallel(height) and height.is_near(expected, 0.5e-6)
}

test "the ball's margin is a twentieth of the viewport unless it's set" {
  expect Camera(landscape_parallel()).frame_for_orbiting(three_points()).0.setup.lens
    == :parallel(10.0 / 0.9)
}

test "points that coincide are the pivot, at twice near, and the lens stays" {
  setup = each(landscape_perspective(), landscape_parallel())
  point = vec3(1.0, 2.0, 3.0)
  (camera, pivot) = Camera(setup).frame_for_orbiting(List.filled(each(1, 3), point))
  expect pivot == point
  expect camera.setup == Setup { ..setup, eye: vec3(1.0, 2.0, 3.0 + 2.0 * setup.near) }
  expect shows_at(camera.orbit(pivot, 1.0, 1.0), point, 400.0, 300.0)
}

test "points that coincide are just past a near of 0" {
  setup = Setup { ..landscape_parallel(), near: 0.0 }
  point = vec3(1.0, 2.0, 3.0)
  (camera, pivot) = Camera(setup).frame_for_orbiting(List.filled(each(1, 3), point))
  expect pivot == point and 0.0 < depth_of(camera, pivot) < 0.5e-6
  expect camera.setup == Setup { ..setup, eye: vec3(1.0, 2.0, camera.setup.eye.z) }
  expect shows_at(camera.orbit(pivot, 1.0, 1.0), point, 400.0, 300.0)
}

test "a vertex and its rounded duplicate count as coinciding, and one that's 0.002 away doesn't" {
  before = Camera(facing(vec3(-6.0, -3.0, -8.0), :parallel(20.0)))
  vertex = vec3(0.3, 0.0, 0.0)
  (camera, pivot) = before.frame_for_orbiting([vertex, vec3(0.30000000000000004, 0.0, 0.0)])
  expect is_close(pivot, vertex) and has_eye_at(camera, 1.449392, 0.574696, 1.532522)
  expect camera.setup.lens == :parallel(20.0)

  lens = before.frame_for_orbiting([vertex, vec3(0.302, 0.0, 0.0)]).0.setup.lens
  expect lens is :parallel(height) and height.is_near(0.002222, 0.5e-6)
}

test "a parallel camera frames points however close, and zooms in down to one limit" (seed: Int) {
  var rng = random.new(seed)
  for _ in 0..50 {
    near = pick(edit rng, [0.0, 1e-3, 1.0, 3.0])
    before = Camera(Setup { ..random_camera(edit rng).setup, lens: :parallel(20.0), near })
    first = random_vector(edit rng, pick(edit rng, [1e-6, 1.0, 5e6]))
    limit = 2e-12 * (first.max_abs_component() + 5.0 * near)
    second = first + random_vector(edit rng, limit * 10.0.pow(between(edit rng, -5.0, 2.0)))
    margin = pick(edit rng, [0.0, 0.05])
    (camera, pivot) = before.frame_for_orbiting([first, second], margin)

    // A height is no use if rounding makes the orbits fail.
    expect camera.orbit(pivot, 1.0, 0.5).orbit(pivot, 2.0, -0.3).sees(second)

    :parallel(height) = camera.setup.lens else panic("the kind of lens has changed")
    viewport = camera.setup.viewport
    shown = height * min(1.0, viewport.width / viewport.height) * (1.0 - 2.0 * margin)
    radius = (second - first).length() / 2.0
    if radius < 0.99 * limit { expect height == 20.0 }
    if radius > 1.01 * limit { expect shown.is_near(2.0 * radius, 0.1 * radius) }
  }
}

test "points that count as coinciding still widen a lens that's too narrow for them" {
  before = Camera(Setup { ..landscape_parallel(), lens: :parallel(1e-20) })
  points = [vec3(0.0, -1e-12, 0.0), vec3(0.0, 1e-12, 0.0)]
  expect before.frame_for_orbiting(points, 0.25).0.setup.lens == :parallel(4e-12)
}

test "framed points stay in view, and the pivot in the middle, through 100,000 small orbits" {
  points = three_points()
  (framed, pivot) =
    Camera(each(landscape_perspective(), landscape_parallel())).frame_for_orbiting(points, 0.125)
  var camera = framed
  for step in 0..100_000 {
    // The tilts go from one stop to the other, and push against each for a while.
    camera = camera.orbit(pivot, 0.013, 0.01 * (F64(step) / 300.0).sin())
    expect points.all(point => camera.sees(point)) and shows_at(camera, pivot, 400.0, 300.0)
  }
}

// Out here, each orbit should move the eye by less than the gap between one F64 and the next.
test "rounding doesn't add up over 100,000 tiny orbits far from the origin" {
  points = three_points().map(point => point + vec3(1e12, 1e12, 1e12))
  (framed, pivot) =
    Camera(each(landscape_perspective(), landscape_parallel())).frame_for_orbiting(points, 0.01)
  var camera = framed
  for _ in 0..100_000 {
    camera = camera.orbit(pivot, 4e-6, 4e-6)
    expect points.all(point => camera.sees(point))
  }

  screen = camera.project(pivot) else panic("the pivot is out of view")
  expect (screen.x - 400.0).hypot(screen.y - 300.0) < 0.01
}

// The distance from a point to the plane of the rays through two screen positions.
fn distance_to_rays(camera: Camera, point: Vector, a: Vec2<F64>, b: Vec2<F64>) -> F64 {
  ray = camera.ray(a.x, a.y)
  normal = ray.direction.cross(camera.ray(b.x, b.y).at(10.0) - ray.origin).normalize() else never
  normal.dot(point - ray.origin).abs()
}

test "the ball is centered, and touches the margin unless near keeps the eye back" (seed: Int) {
  var rng = random.new(seed)
  before = random_camera(edit rng)
  margin = between(edit rng, 0.0, 0.45)
  points = List.filled_by(rng.between(2, 12), _ => random_vector(edit rng, 10.0))
  (camera, pivot) = before.frame_for_orbiting(points, margin)
  for axis in 0..3 {
    along = points.map(point => point.component(axis)).sorted_by(x => x)
    expect pivot.component(axis) == (along[0] + along[along.size - 1]) / 2.0
  }

  Viewport { x, y, width, height } = camera.setup.viewport
  depth = depth_of(camera, pivot)
  expect camera.forward == before.forward
    and shows_at(camera, pivot, x + width / 2.0, y + height / 2.0)
  expect camera.setup.far.is_near(max(before.setup.far, 2.0 * depth), 1e-9)

  radius = points.map(point => (point - pivot).length()).max() else never
  corner = vec2(x + width * margin, y + height * margin)
  to_top = distance_to_rays(camera, pivot, corner, corner + vec2(width, 0.0))
  to_left = distance_to_rays(camera, pivot, corner, corner + vec2(0.0, height))
  gap = min(to_top, to_left) - radius
  near = camera.setup.near
  if camera.setup.lens is :parallel(_) {
    expect gap.is_near(0.0, 1e-9) and depth.is_near(2.0 * (near + radius), 1e-9)
  } else {
    expect min(gap, depth - radius - 2.0 * near).is_near(0.0, 1e-9)
  }
}

// These are at right angles to the view's four sides, and to its near and far planes.
fn plane_normals(camera: Camera) -> [Vector; 5] {
  Viewport { width, height, .. } = camera.setup.viewport
  slope = half_height_at(camera, 1.0) - half_height_at(camera, 0.0)
  (x_lean, y_lean) = (camera.forward * (slope * width / height), camera.forward * slope)
  [
    x_lean + camera.right,
    x_lean - camera.right,
    y_lean - camera.up,
    y_lean + camera.up,
    camera.forward,
  ]
}

// Each scene has a point just where the ball comes closest to a plane once it's been orbited.
test "an orbit loses no framed point, even if the margin and near are below rounding" (seed: Int) {
  var rng = random.new(seed)
  setup = random_camera(edit rng).setup
  lens =
    pick(edit rng, [setup.lens, setup.lens, Lens.perspective(1e-6), Lens.perspective(pi - 1e-9)])
  before = Camera(Setup { ..setup, lens, near: 1e-300 })
  (turn, tilt) = (between(edit rng, -4.0, 4.0), between(edit rng, -2.0, 2.0))
  later = before.orbit(setup.eye, turn, tilt)
  radius = pick(edit rng, [1e-200, 1.0, 1e80])
  center = random_vector(edit rng, radius * pick(edit rng, [0.0, 1.0, 1e4, 1e10]))
  var points = List<Vector>()
  for normal in plane_normals(later) {
    for way in [-radius, radius] { points.push(center + normal * (way / normal.length())) }
  }

  (framed, pivot) = before.frame_for_orbiting(points, pick(edit rng, [0.0, 1e-17, 0.05]))
  camera = framed.orbit(pivot, turn, tilt)
  expect points.all(point => camera.sees(point))
}

test "framing for orbiting refuses what framing does" {
  camera = Camera(each(landscape_perspective(), landscape_parallel()))
  bad = each(bad_numbers())
  expect camera.frame_for_orbiting([]) fails :no_points
  expect camera.frame_for_orbiting(three_points() + [vec3(bad, 0.0, 0.0)]) fails :bad_point(3)
  expect camera.frame_for_orbiting(three_points(), each(-0.1, 0.5, bad)) fails :bad_margin
  expect camera.frame_for_orbiting(three_points(), 0.5.nextafter(0.0)) succeeds
  expect camera.frame_for_orbiting([
    vec3(-1e100, 0.0, 0.0),
    vec3(1e100, 0.0, 0.0),
  ]) fails :cannot_fit
}

test "framing for orbiting fails if rounding would leave the pivot off center" {
  camera = Camera(Setup {
    ..each(landscape_perspective(), landscape_parallel()),
    direction: vec3(0.3, -0.7, 0.2),
  })

  points = three_points().map(point => point + vec3(1e15, 1e15, 1e15))
  expect camera.frame_for_orbiting(points) fails :cannot_fit
}

test "a view that's narrower than its own rounding can't hold a ball" {
  camera = Camera(Setup { ..landscape_perspective(), lens: :perspective(1e-15) })
  expect camera.frame_for_orbiting(three_points()) fails :cannot_fit
}
