import random
import ./fixtures { between, parallel_setup, random_camera, random_vector, square_setup }

fn flat_square() -> List<Vector> {
  [vec3(10.0, 20.0, 7.0), vec3(18.0, 20.0, 7.0), vec3(18.0, 28.0, 7.0), vec3(10.0, 28.0, 7.0)]
}

test "a perspective camera backs off until the points fill the view" {
  camera = Camera(square_setup())
  expect camera.framing(flat_square(), 0.0).setup
    == Setup { ..camera.setup, eye: vec3(14.0, 24.0, 11.0) }
  expect camera.framing(flat_square(), 0.25).setup.eye == vec3(14.0, 24.0, 15.0)
}

test "a parallel camera gets the height that it needs" {
  camera = Camera(parallel_setup())
  expect camera.framing(flat_square(), 0.25).setup
    == Setup { ..camera.setup, eye: vec3(14.0, 24.0, 7.0), lens: :parallel(16.0) }

  tall = Camera(Setup { ..camera.setup, viewport: Viewport { width: 100.0, height: 400.0 } })
  expect tall.framing(flat_square(), 0.0).setup.lens == :parallel(32.0)
}

test "the far plane goes back to take in a deep scene" {
  camera = Camera(square_setup()).framing([vec3(0.0, 0.0, 0.0), vec3(0.0, 0.0, -500.0)])
  expect camera.setup.eye == vec3(0.0, 0.0, 1.0) and camera.setup.far == 501.0
}

test "points in line with the camera land in the middle, and the lens stays as it was" {
  direction = vec3(0.3, -0.7, 0.2)
  camera = Camera(Setup { ..each(square_setup(), parallel_setup()), direction })
  points = List.filled_by(each(1, 5), i => vec3(1.0, 2.0, 3.0) + direction * F64(i))
  framed = camera.framing(points)
  expect framed.setup.lens == camera.setup.lens
  for point in points {
    screen = framed.project(point) else panic("a framed point is out of view")
    expect screen.x.is_near(100.0, 1e-9) and screen.y.is_near(100.0, 1e-9)
  }
}

test "what can't be framed is refused" {
  camera = Camera(square_setup())
  expect camera.framing([]) fails :no_points
  expect camera.framing(flat_square() + [vec3(F64.nan(), 0.0, 0.0)]) fails :bad_point(4)
  expect camera.framing(flat_square(), each(-0.1, 0.5, F64.nan())) fails :bad_margin
  expect camera.framing([vec3(-1e100, 0.0, 0.0), vec3(1e100, 0.0, 0.0)]) fails :cannot_fit
}

test "framed points keep the margin, and the camera could come no closer" (seed: Int) {
  var rng = random.new(seed)
  before = random_camera(edit rng)
  margin = between(edit rng, 0.0, 0.4)
  points = List.filled_by(rng.between(2, 12), _ => random_vector(edit rng, 30.0))
  camera = before.framing(points, margin)
  expect camera.forward == before.forward and camera.up == before.up

  viewport = camera.setup.viewport
  screens = points.map(point => camera.project(point) else panic("a framed point is out of view"))
  xs = screens.map(screen => (screen.x - viewport.x) / viewport.width)
  ys = screens.map(screen => (screen.y - viewport.y) / viewport.height)
  expect (xs + ys).all(share => margin - 1e-9 <= share <= 1.0 - margin + 1e-9)

  is_stopped_by_near = camera.setup.lens is :perspective(_)
    and screens.any(screen => screen.depth.is_near(camera.setup.near, 1e-9))

  expect spans(xs, margin) or spans(ys, margin) or is_stopped_by_near
}

fn spans(shares: [F64], margin: F64) -> Bool {
  shares.any(share => share.is_near(margin, 1e-9))
    and shares.any(share => share.is_near(1.0 - margin, 1e-9))
}

test "points of any size and at any distance can be framed with no margin" (seed: Int) {
  var rng = random.new(seed)
  setup = random_camera(edit rng).setup
  lens = rng.choice([setup.lens, Lens.perspective(1e-9), Lens.perspective(pi - 1e-9)]) else never
  sizes = [0.0, 1e-300, 1e-9, 1.0, 1e9, 1e18, 1e80]
  center = random_vector(edit rng, rng.choice(sizes) else never)
  reach = rng.choice(sizes) else never
  points = List.filled_by(rng.between(1, 6), _ => center + random_vector(edit rng, reach))
  camera = Camera(Setup { ..setup, lens }).framing(points, 0.0)
  expect points.all(point => camera.project(point) is not none)
}
