import random { Rng }
import vectors { Vec2, vec2, vec3 }
import ./fixtures {
  bad_numbers, corners_of, depth_of, facing, half_height_at, landscape_parallel,
  landscape_perspective, mix_vectors, pick, random_camera, random_vector,
}
import ../frustum { BadBox, Camera, ScreenRectangle, Setup, Vector, Viewport }

// This compares the left, top, right and bottom to six places.
fn Camera.frames(self, corner: Vector, opposite: Vector, sides: [F64; 4]) -> Bool {
  ScreenRectangle { left, top, right, bottom } =
    @screen_rectangle(corner, opposite) else return false
  every i, side in [left, top, right, bottom] { side.is_near(sides[i], 0.5e-6) }
}

test "a box in view has the rectangle of its corners, whichever two are given" {
  (corner, opposite) =
    each((vec3(-1.0, -1.0, 0.0), vec3(2.0, 1.0, 5.0)), (vec3(2.0, -1.0, 5.0), vec3(-1.0, 1.0, 0.0)))

  expect Camera(landscape_perspective()).frames(corner, opposite, [340.0, 240.0, 520.0, 360.0])
  expect Camera(landscape_parallel()).frames(corner, opposite, [370.0, 270.0, 460.0, 330.0])
}

test "a rectangle moves with the viewport" {
  (corner, opposite) = (vec3(2.0, 1.0, 0.0), vec3(4.0, 3.0, 5.0))
  expect Camera(landscape_perspective()).frames(corner, opposite, [460.0, 120.0, 640.0, 270.0])

  viewport = Viewport { ..landscape_perspective().viewport, x: 100.0, y: 50.0 }
  moved = Camera(Setup { ..landscape_perspective(), viewport })
  expect moved.frames(corner, opposite, [560.0, 170.0, 740.0, 320.0])
}

test "a rectangle is trimmed at the viewport's edge" {
  (corner, opposite) = (vec3(10.0, -1.0, 0.0), vec3(20.0, 1.0, 5.0))
  expect Camera(landscape_perspective()).frames(corner, opposite, [700.0, 240.0, 800.0, 360.0])
  expect Camera(landscape_parallel()).frames(corner, opposite, [700.0, 270.0, 800.0, 330.0])
}

test "a wall with no corner in view fills the viewport" {
  camera = Camera(each(landscape_perspective(), landscape_parallel()))
  half = each(500.0, 1e100)
  expect camera.screen_rectangle(vec3(-half, -half, -1.0), vec3(half, half, 0.0))
    == ScreenRectangle { left: 0.0, top: 0.0, right: 800.0, bottom: 600.0 }
}

test "corners beyond far count" {
  (corner, opposite) = (vec3(2.0, 1.0, -190.0), vec3(4.0, 3.0, 0.0))
  expect Camera(landscape_perspective()).frames(corner, opposite, [403.0, 210.0, 520.0, 298.5])
  expect Camera(landscape_parallel()).frames(corner, opposite, [460.0, 210.0, 520.0, 270.0])
}

test "corners closer than near count, down to a thousandth of it" {
  depth = each(0.5, 1.0.ldexp(-9))
  (corner, opposite) = (vec3(0.0, 0.0, 0.0), vec3(depth, depth / 2.0, 10.0 - depth))
  expect Camera(landscape_perspective()).frames(corner, opposite, [400.0, 150.0, 700.0, 300.0])
}

test "a corner that's closer than that counts as level with the eye" {
  depth = each(1.0.ldexp(-10), 1.0.ldexp(-30), 0.0)
  (corner, opposite) = (vec3(0.0, 0.0, 0.0), vec3(0.001, 0.0005, 10.0 - depth))
  expect Camera(landscape_perspective()).frames(corner, opposite, [400.0, 150.0, 700.0, 300.0])
}

test "a turned camera frames a cube" {
  (eye, direction) = (vec3(6.0, 0.0, 8.0), vec3(-6.0, 0.0, -8.0))
  (corner, opposite) = (vec3(-1.0, -1.0, -1.0), vec3(1.0, 1.0, 1.0))
  a = Camera(Setup { ..landscape_perspective(), eye, direction })
  b = Camera(Setup { ..landscape_parallel(), eye, direction })
  expect a.frames(corner, opposite, [357.142857, 265.116279, 441.176471, 334.883721])
  expect b.frames(corner, opposite, [358.0, 270.0, 442.0, 330.0])
}

test "a single point has a rectangle, and so has a box that only touches the viewport's edge" {
  camera = Camera(each(landscape_perspective(), landscape_parallel()))
  expect camera.frames(vec3(4.0, 0.0, 0.0), vec3(4.0, 0.0, 0.0), [520.0, 300.0, 520.0, 300.0])
  expect camera.frames(vec3(0.0, 10.0, 0.0), vec3(4.0, 20.0, 0.0), [400.0, 0.0, 520.0, 0.0])
}

test "a box that's outside has no rectangle" {
  camera = Camera(each(landscape_perspective(), landscape_parallel()))
  expect camera.screen_rectangle(vec3(30.0, -1.0, 0.0), vec3(40.0, 1.0, 5.0)) is none
  expect camera.screen_rectangle(vec3(-1.0, -1.0, -200.0), vec3(1.0, 1.0, -150.0)) is none
  expect camera.screen_rectangle(vec3(-1.0, -1.0, 9.25), vec3(1.0, 1.0, 9.75)) is none
}

// These are so long that `classify` can't tell their distance from the view from rounding.
test "a partial box has no rectangle if it misses the viewport or is behind the camera" {
  camera = Camera(each(landscape_perspective(), landscape_parallel()))
  (outward, start) = each(
    (vec3(1.0, 0.0, 0.0), 30.0),
    (vec3(-1.0, 0.0, 0.0), 30.0),
    (vec3(0.0, 1.0, 0.0), 30.0),
    (vec3(0.0, -1.0, 0.0), 30.0),
    (vec3(0.0, 0.0, 1.0), 11.0),
  )

  expect camera.classify(outward * start, outward * 1e100) == :partial
  expect camera.screen_rectangle(outward * start, outward * 1e100) is none
}

test "a box's far end doesn't blur its near one" {
  (corner, opposite) = (vec3(2.0, 1.0, 0.0), vec3(1e100, 3.0, -1e100))
  expect Camera(landscape_perspective()).frames(corner, opposite, [400.0, 210.0, 800.0, 300.0])
  expect Camera(landscape_parallel()).frames(corner, opposite, [460.0, 210.0, 800.0, 270.0])
}

test "a box with a coordinate that's out of range is refused" {
  camera = Camera(each(landscape_perspective(), landscape_parallel()))
  for bad in bad_numbers() + [2e100] {
    for corner in [vec3(bad, 0.0, 0.0), vec3(0.0, bad, 0.0), vec3(0.0, 0.0, bad)] {
      expect camera.screen_rectangle(corner, vec3(1.0, 1.0, 1.0)) fails BadBox {}
      expect camera.screen_rectangle(vec3(1.0, 1.0, 1.0), corner) fails BadBox {}
    }
  }

  expect "{BadBox {}}" == "the box's coordinates must be within 1e100 of 0"
}

test "a box that runs past the eye is framed on its own side of the screen" {
  (corner, opposite) = (vec3(2.0, 1.0, 0.0), vec3(4.0, 3.0, each(10.0, 20.0, 1e100)))
  expect Camera(landscape_perspective()).frames(corner, opposite, [460.0, 0.0, 800.0, 270.0])
  expect Camera(landscape_parallel()).frames(corner, opposite, [460.0, 210.0, 520.0, 270.0])
}

test "a frame doesn't jump as a corner passes the eye" {
  back = 10.0 + each(-0.1, -1e-9, 0.0, 1e-9, 0.1)
  (corner, opposite) = (vec3(2.0, -0.5, 0.0), vec3(4.0, 0.5, back))
  expect Camera(landscape_perspective()).frames(corner, opposite, [460.0, 0.0, 800.0, 600.0])
}

test "a corner that's level with a turned eye, or almost so, adds nothing on the wrong side" {
  (direction, corner, opposite, sides) = each(
    (vec3(3.0, 0.0, 1.0), vec3(1.0, 0.0, -3.0), vec3(10.0, -1.0, 6.0), [0.0, 300.0, 800.0, 600.0]),
    (
      vec3(3.0, 0.0, 1.0),
      vec3(1.00000000000001, 0.0, -3.0),
      vec3(10.0, -1.0, 6.0),
      [0.0, 300.0, 800.0, 600.0],
    ),
    (
      vec3(0.0, -3.0, -4.0),
      vec3(0.0, -12.0, 9.0),
      vec3(2.0, -20.0, -20.0),
      [400.0, 268.965517, 800.0, 600.0],
    ),
    (vec3(0.0, 3.0, -1.0), vec3(0.0, 1.0, 3.0), vec3(8.0, 9.0, 3.0), [400.0, 0.0, 800.0, 75.0]),
  )

  expect Camera(facing(direction)).frames(corner, opposite, sides)
}

test "a box around the eye fills the viewport" {
  camera = Camera(each(landscape_perspective(), landscape_parallel()))
  half = each(50.0, 1e100)
  expect camera.frames(vec3(-half, -half, -half), vec3(half, half, half), [0.0, 0.0, 800.0, 600.0])
}

test "a floor that runs under the eye, or up to it, is framed from its far edge down" {
  camera = Camera(landscape_perspective())
  corner = vec3(-1e6, -3.0, -10.0)
  expect camera.frames(corner, vec3(1e6, -2.0, 1e6), [0.0, 330.0, 800.0, 600.0])
  expect camera.frames(corner, vec3(1e6, 0.0, 20.0), [0.0, 300.0, 800.0, 600.0])
}

test "what's behind a parallel camera adds nothing to a rectangle" {
  camera = Camera(Setup { ..landscape_parallel(), direction: vec3(3.0, 0.0, -4.0) })

  // This rod passes through the eye, so its back end would land to the right of the middle.
  back = vec3(0.0, 0.0, each(10.0, 15.0, 1e100))
  expect camera.frames(vec3(0.0, 0.0, 0.0), back, [220.0, 300.0, 400.0, 300.0])

  // This one only crosses the viewport behind the camera.
  (corner, opposite) = (vec3(-20.0, 0.0, -20.0), vec3(-20.0, 0.0, 40.0))
  expect camera.classify(corner, opposite) == :partial
  expect camera.screen_rectangle(corner, opposite) is none
}

test "a box's corners behind a parallel camera don't count" {
  camera = Camera(Setup {
    ..landscape_parallel(),
    eye: vec3(6.0, 0.0, 8.0),
    direction: vec3(-6.0, 0.0, -8.0),
  })

  expect camera.frames(vec3(0.0, -1.0, 0.0), vec3(2.0, 1.0, 20.0), [175.0, 270.0, 448.0, 330.0])
}

test "a box that's level with the eye only has a rectangle with a parallel lens" {
  (corner, opposite) = (vec3(2.0, 1.0, 10.0), vec3(1e100, 3.0, 10.0))
  expect Camera(landscape_perspective()).screen_rectangle(corner, opposite) is none
  expect Camera(Setup { ..landscape_parallel(), near: 0.0 })
    .frames(corner, opposite, [460.0, 210.0, 800.0, 270.0])
}

test "a cut keeps its precision however far away the edge's ends are" {
  (corner, opposite) = (vec3(2.0, 1.0, -1e100), vec3(4.0, 3.0, 1e100))
  expect Camera(landscape_perspective()).frames(corner, opposite, [400.0, 0.0, 800.0, 300.0])
  expect Camera(landscape_parallel()).frames(corner, opposite, [460.0, 210.0, 520.0, 270.0])
}

test "a cut isn't lost when it's too small a fraction of its edge for an F64" {
  camera = Camera(Setup { ..landscape_perspective(), eye: vec3(0.0, 0.0, 0.0), near: 1e-251 })
  (corner, opposite) = (vec3(1e-251, 0.0, -1e-250), vec3(1e-251, 0.0, 1e100))
  screen = camera.project(vec3(1e-251, 0.0, -2e-251)) else never
  expect camera.screen_rectangle(corner, opposite) is some(rectangle)
    and rectangle.left <= screen.x <= rectangle.right
}

// Where a point lands if the view has no bounds, worked out from the setup by trigonometry.
fn landing(camera: Camera, point: Vector) -> Vec2<F64> {
  Setup { eye, viewport, .. } = camera.setup
  height = 2.0 * half_height_at(camera, depth_of(camera, point))
  middle = vec2(viewport.x + viewport.width / 2.0, viewport.y + viewport.height / 2.0)
  across = vec2(camera.right.dot(point - eye), -camera.up.dot(point - eye))
  middle + across * (viewport.height / height)
}

// The sides of the smallest rectangle that holds the points, trimmed to the viewport.
fn plain_sides(camera: Camera, points: [Vector]) -> [F64; 4]? {
  Viewport { x, y, width, height } = camera.setup.viewport
  xs = points.map(point => landing(camera, point).x)
  ys = points.map(point => landing(camera, point).y)
  (left, right) = (max(try xs.min(), x), min(try xs.max(), x + width))
  (top, bottom) = (max(try ys.min(), y), min(try ys.max(), y + height))
  if left <= right and top <= bottom { [left, top, right, bottom] } else { none }
}

// This cuts the line from each corner in front to each that isn't, be it an edge or not.
fn part_in_front(camera: Camera, corners: [Vector]) -> List<Vector> {
  limit = if camera.setup.lens is :parallel(_) { 0.0 } else { 0.001 * camera.setup.near }
  kept = corners.filter(point => depth_of(camera, point) >= limit)
  lost = corners.filter(point => depth_of(camera, point) < limit)
  kept + kept.flat_map(a => lost.map(b => {
    mix_vectors(a, b, (depth_of(camera, a) - limit) / (depth_of(camera, a) - depth_of(camera, b)))
  }))
}

test "a rectangle is the one that plain geometry gives" (seed: Int) {
  var rng = random.new(seed)
  camera = random_camera(edit rng)
  for _ in 0..20 {
    corner = random_vector(edit rng, 8.0)
    size = random_vector(edit rng, 5.0)
    corners = corners_of(corner, size)
    is_outside = camera.classify(corner, corner + size) == :outside
    if not is_outside and plain_sides(camera, part_in_front(camera, corners)) is some(sides) {
      expect camera.frames(corner, corner + size, sides)
    } else {
      expect camera.screen_rectangle(corner, corner + size) is none
    }
  }
}

fn whole_vector(edit rng: Rng, reach: F64) -> Vector {
  random_vector(edit rng, reach).map(F64.round)
}

// With whole numbers, such a corner is often on one of the camera's axes too. Then nothing but
// rounding says where on the screen it would land.
test "rounding adds only a hair to a box with a corner at or close to the eye's level" (seed: Int) {
  var rng = random.new(seed)
  for _ in 0..50 {
    direction = whole_vector(edit rng, 3.0)
    up = pick(edit rng, [vec3(0.0, 1.0, 0.0), whole_vector(edit rng, 2.0)])
    near = pick(edit rng, [1.0, 0.1, 1e-5])
    camera = Camera(Setup { ..facing(direction), up, near }) catch _ { continue }
    depth = near * pick(edit rng, [0.0, 0.0, -1e-14, 1e-14, 1e-9, 1e-3, 0.01])
    across = pick(edit rng, [up, direction.cross(up), whole_vector(edit rng, 2.0)])
    corner = direction.cross(across) + camera.forward * depth
    size = whole_vector(edit rng, 9.0)
    found = camera.screen_rectangle(corner, corner + size) else continue

    corners = corners_of(corner, size)
    landings = part_in_front(camera, corners).map(point => landing(camera, point))
    xs = landings.map(spot => spot.x.clamp(0.0, 800.0))
    ys = landings.map(spot => spot.y.clamp(0.0, 600.0))
    hair = 600.0 * 1e-11 * (corners.map(point => point.length()).max() else never) / near
    expect xs.min() is some(left) and found.left.is_near(left, hair)
    expect xs.max() is some(right) and found.right.is_near(right, hair)
    expect ys.min() is some(top) and found.top.is_near(top, hair)
    expect ys.max() is some(bottom) and found.bottom.is_near(bottom, hair)
  }
}
