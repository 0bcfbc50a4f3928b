import math { pi }
import random
import vectors { vec3 }
import ./fixtures {
  between, depth_of, facing, failure_of, half_height_at, parallel_setup, pick, random_camera,
  random_sheet, random_vector, square_setup,
}
import ../frustum { Camera, Lens, Setup, Vector, Viewport }

fn flat_square() -> List<Vector> {
  [vec3(10.0, 20.0, 7.0), vec3(18.0, 20.0, 7.0), vec3(18.0, 28.0, 7.0), vec3(10.0, 28.0, 7.0)]
}

// Whether x is past a limit, by no more than the room that's left for rounding in these scenes.
fn is_just_over(x: F64, limit: F64) -> Bool { limit < x < limit + 0.5e-6 }

test "a perspective camera backs off until the points fill the view" {
  camera = Camera(square_setup())
  expect camera.framing(flat_square(), 0.0).setup
    == Setup { ..camera.setup, eye: vec3(14.0, 24.0, 11.0) }
  expect camera.framing(flat_square(), 0.25).setup.eye == vec3(14.0, 24.0, 15.0)
}

test "a parallel camera gets the height that it needs" {
  camera = Camera(parallel_setup())
  framed = camera.framing(flat_square(), 0.25).setup
  expect framed
    == Setup { ..camera.setup, eye: vec3(14.0, 24.0, framed.eye.z), lens: :parallel(16.0) }
  expect is_just_over(framed.eye.z, 7.0)

  tall = Camera(Setup { ..camera.setup, viewport: Viewport { width: 100.0, height: 400.0 } })
  expect tall.framing(flat_square(), 0.0).setup.lens == :parallel(32.0)
}

test "the margin is a twentieth of the viewport unless it's set" {
  camera = Camera(each(square_setup(), parallel_setup())).framing(flat_square())
  screen = camera.project(flat_square()[0]) else panic("a framed point is out of view")
  expect screen.x.is_near(10.0, 1e-9) and screen.y.is_near(190.0, 1e-9)
}

test "the far plane goes back to take in a deep scene" {
  camera = Camera(square_setup()).framing([vec3(0.0, 0.0, 0.0), vec3(0.0, 0.0, -500.0)])
  Setup { eye, far, .. } = camera.setup
  expect eye.x == 0.0 and eye.y == 0.0
  expect is_just_over(eye.z, 1.0) and is_just_over(far, eye.z + 500.0)
}

test "a parallel camera's far plane goes back no more than it has to" {
  camera = Camera(Setup { ..parallel_setup(), near: 2.0 })
    .framing([vec3(0.0, 0.0, 0.0), vec3(4.0, 0.0, -500.0)])
  Setup { eye, far, .. } = camera.setup
  expect eye.x == 2.0 and eye.y == 0.0
  expect is_just_over(eye.z, 2.0) and is_just_over(far, eye.z + 500.0)
}

test "near and far each keep 1e-8 of a parallel view's height from the points" {
  before = Camera(facing(vec3(0.0, 0.0, -1.0), :parallel(20.0)))
  Setup { eye, lens, far, .. } = before.framing([Vector.zero(), vec3(0.0, 18.0, -500.0)]).setup
  expect (eye - vec3(0.0, 9.0, 1.0000002)).max_abs_component() <= 0.5e-7
  expect lens is :parallel(height) and height.is_near(20.0, 0.5e-7)
  expect far.is_near(501.0000004, 0.5e-7)
}

// At a depth of near, this wall's corner would be right on the viewport's.
test "the room at near moves the picture by under a ten-thousandth of the viewport's height" {
  viewport = Viewport { width: each(100.0, 200.0, 2e5), height: 200.0 }
  middle = vec3(0.0, 0.0, each(0.0, 5e6))
  reach = vec3(viewport.width / viewport.height, 1.0, 0.0)
  camera =
    Camera(Setup { ..square_setup(), viewport }).framing([middle - reach, middle + reach], 0.0)
  screen = camera.project(middle + reach) else panic("a framed point is out of view")
  expect (screen.x - viewport.width).hypot(screen.y) < 0.02
}

// The first sheet ends up at the near plane, and the second at the far one.
test "every tile of a sheet is in view once its corners are framed from straight in front" {
  (lens, direction, across, upward) = each(
    (Lens.parallel(1.0), vec3(-1.0, 0.0, -1.0), vec3(1.0, 0.0, -1.0), vec3(0.0, 1.0, 0.0)),
    (Lens.perspective(1.0), vec3(3.0, 0.0, 4.0), vec3(4.0, 0.0, -3.0), vec3(0.0, 5.0, 0.0)),
  )

  corners = [Vector.zero(), across * 10.0, (across + upward) * 10.0, upward * 10.0]
  camera =
    Camera(Setup { ..square_setup(), direction, lens, near: 0.1, far: 10.0 }).framing(corners)
  grid = List.filled_by(11 * 11, i => across * F64(i % 11) + upward * F64(i / 11))
  expect grid.count(point => not camera.sees(point)) == 0
}

test "a parallel camera zooms in on a scene that's tiny, or that's thin for its depth" {
  (height, depth) = each((1e-200, 0.0), (1e-9, 0.0), (1e-9, 50.0))
  points = [vec3(0.0, 0.0, 0.0), vec3(0.0, height, -depth)]
  expect Camera(parallel_setup()).framing(points, 0.0).setup.lens == :parallel(height)
}

test "points in line with the camera land in the middle, and the lens stays as it was" {
  direction = vec3(0.3, -0.7, 0.2)
  camera = Camera(Setup { ..each(square_setup(), parallel_setup()), direction })
  points = List.filled_by(each(1, 5), i => vec3(1.0, 2.0, 3.0) + direction * F64(i))
  framed = camera.framing(points)
  expect framed.setup.lens == camera.setup.lens
  for point in points {
    screen = framed.project(point) else panic("a framed point is out of view")
    expect screen.x.is_near(100.0, 1e-9) and screen.y.is_near(100.0, 1e-9)
  }
}

test "points that are almost in line still widen a lens that's too narrow for them" {
  camera = Camera(Setup { ..parallel_setup(), lens: :parallel(1e-20) })
  points = [vec3(0.0, 0.0, 0.0), vec3(0.0, 1e-14, -50.0)]
  expect camera.framing(points, 0.25).setup.lens == :parallel(2e-14)
}

test "what can't be framed is refused" {
  camera = Camera(square_setup())
  expect camera.framing([]) fails :no_points
  expect camera.framing(flat_square() + [vec3(F64.nan(), 0.0, 0.0)]) fails :bad_point(4)
  expect camera.framing(flat_square(), each(-0.1, 0.5, F64.nan())) fails :bad_margin
  expect camera.framing([vec3(-1e100, 0.0, 0.0), vec3(1e100, 0.0, 0.0)]) fails :cannot_fit
}

test "a refusal to frame says what's wrong" {
  camera = Camera(facing(vec3(0.0, 0.0, -1.0)))
  expect failure_of(() => camera.framing([])) == "there are no points to frame"
  expect failure_of(() => camera.framing(flat_square(), 0.5))
    == "the margin must be at least 0 and less than 0.5"
}

test "a point is accepted up to 1e100, and a margin up to just under a half" {
  camera = Camera(parallel_setup())
  expect camera.framing([vec3(1e100, -1e100, 0.0)]) succeeds
  expect camera.framing([vec3(0.0, 1e100.nextafter(F64.infinity()), 0.0)]) fails :bad_point(0)
  expect camera.framing(flat_square(), 0.5.nextafter(0.0)) succeeds
}

test "framed points keep the margin, and the camera could come no closer" (seed: Int) {
  var rng = random.new(seed)
  before = random_camera(edit rng)
  margin = between(edit rng, 0.0, 0.4)
  points = List.filled_by(rng.between(2, 12), _ => random_vector(edit rng, 30.0))
  camera = before.framing(points, margin)
  expect camera.forward == before.forward and camera.up == before.up

  viewport = camera.setup.viewport
  screens = points.map(point => camera.project(point) else panic("a framed point is out of view"))
  xs = screens.map(screen => (screen.x - viewport.x) / viewport.width)
  ys = screens.map(screen => (screen.y - viewport.y) / viewport.height)
  expect (xs + ys).all(share => margin - 1e-9 <= share <= 1.0 - margin + 1e-9)

  is_stopped_by_near = camera.setup.lens is :perspective(_)
    and screens.any(screen => screen.depth - camera.setup.near <= most_room(camera, points) + 1e-9)

  expect spans(xs, margin) or spans(ys, margin) or is_stopped_by_near
}

// The most room that framing may leave at near or far, on top of its own rounding.
fn most_room(camera: Camera, points: [Vector]) -> F64 {
  nearest = least(points.map(point => depth_of(camera, point)))
  size = if camera.setup.lens is :parallel(height) { height } else { nearest }
  1e-8 * (size + greatest(points.map(point => point.max_abs_component())))
}

fn spans(shares: [F64], margin: F64) -> Bool {
  shares.any(share => share.is_near(margin, 1e-9))
    and shares.any(share => share.is_near(1.0 - margin, 1e-9))
}

// Far from the origin, an F64 holds fewer of the scene's digits. With no margin, the first fit
// often leaves a point just out of view, so this also limits how much it's loosened.
test "framed points are centered, and the depths reach no farther than they must" (seed: Int) {
  var rng = random.new(seed)
  before = random_camera(edit rng)
  margin = pick(edit rng, [0.0, 0.05, 0.3, 0.49])
  center = random_vector(edit rng, pick(edit rng, [0.0, 1e3, 1e6]))
  reach = pick(edit rng, [0.1, 3.0, 100.0])
  points = List.filled_by(rng.between(2, 12), _ => center + random_vector(edit rng, reach))
  camera = before.framing(points, margin)
  Setup { eye, lens, near, far, viewport, .. } = camera.setup
  depths = points.map(point => camera.forward.dot(point - eye))
  tolerance = 1e-13 * (center.length() + greatest(depths) + reach)

  aspect = viewport.width / viewport.height
  left = gap(camera, points, -camera.right, aspect * (1.0 - 2.0 * margin))
  right = gap(camera, points, camera.right, aspect * (1.0 - 2.0 * margin))
  top = gap(camera, points, camera.up, 1.0 - 2.0 * margin)
  bottom = gap(camera, points, -camera.up, 1.0 - 2.0 * margin)
  expect left.is_near(right, tolerance) and top.is_near(bottom, tolerance)
  expect min(left, top) >= -tolerance

  fills_view = min(left, top) <= tolerance
  room = most_room(camera, points) + tolerance
  touches_near = near <= least(depths) <= near + room
  expect if lens is :parallel(_) { fills_view and touches_near } else { fills_view or touches_near }
  expect far == before.setup.far or before.setup.far < far <= greatest(depths) + room
}

// How far the points could move along an axis, in world units, before one of them reached a margin.
// `stretch` is the margin's distance from the middle, as a share of half the view's height.
fn gap(camera: Camera, points: [Vector], axis: Vector, stretch: F64) -> F64 {
  least(points.map(point => {
    half_height = half_height_at(camera, depth_of(camera, point))
    half_height * stretch - axis.dot(point - camera.setup.eye)
  }))
}

fn least(numbers: [F64]) -> F64 { numbers.min() else never }
fn greatest(numbers: [F64]) -> F64 { numbers.max() else never }

test "what lies between framed points is in view, and in front of the rays' origins" (seed: Int) {
  var rng = random.new(seed)
  before = random_camera(edit rng)
  center = random_vector(edit rng, pick(edit rng, [0.0, 1e3, 1e9]))
  reach = pick(edit rng, [0.1, 3.0, 1e3, 1e9])
  points = random_sheet(edit rng, before, center, reach, rng.between(2, 8))
  camera = before.framing(points)
  for _ in 0..50 {
    [a, b, c] = List.filled_by(3, _ => pick(edit rng, points)) else never
    point = a.mix(b, rng.float()).mix(c, rng.float())
    screen = camera.project(point) else panic("a point between framed ones is out of view")
    ray = camera.ray(screen.x, screen.y)
    expect camera.forward.dot(point - ray.origin) > 0.0
  }
}

test "points in line with a parallel camera leave its height alone, wherever they are" (seed: Int) {
  var rng = random.new(seed)
  before = Camera(Setup { ..random_camera(edit rng).setup, lens: :parallel(3.0) })
  start = random_vector(edit rng, pick(edit rng, [0.0, 1e3, 1e9]))
  points = List.filled_by(rng.between(1, 5), i => start + before.setup.direction * F64(i))
  expect before.framing(points).setup.lens == :parallel(3.0)
}

test "points of any size and at any distance can be framed with no margin" (seed: Int) {
  var rng = random.new(seed)
  setup = random_camera(edit rng).setup
  lens = pick(edit rng, [setup.lens, Lens.perspective(1e-9), Lens.perspective(pi - 1e-9)])
  sizes = [0.0, 1e-300, 1e-9, 1.0, 1e9, 1e18, 1e80]
  center = random_vector(edit rng, pick(edit rng, sizes))
  reach = pick(edit rng, sizes)
  points = List.filled_by(rng.between(1, 6), _ => center + random_vector(edit rng, reach))
  camera = Camera(Setup { ..setup, lens }).framing(points, 0.0)
  expect points.all(point => camera.project(point) is not none)
}
