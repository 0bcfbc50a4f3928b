// Clipping, judged by geometry that doesn't repeat the method.
import math { tau }
import random { Rng }
import vectors { Vec2, vec2, vec3 }
import ./fixtures {
  between, clip_positions, depth_of, facing, is_close, parallel_setup, pick, random_camera,
  random_screen_point, random_vector, square_setup,
}
import ../frustum {
  Camera, ScreenPoint, ScreenVertex, Setup, Vector, Vertex, Viewport, max_magnitude,
}

// Whether a point in a convex polygon's plane is inside it, if it winds around `normal`.
fn surrounds(polygon: [ScreenVertex<Vector>], normal: Vector, point: Vector) -> Bool {
  not polygon.is_empty() and every i, vertex in polygon {
    edge = polygon[(i + 1) % polygon.size].position - vertex.position
    edge.cross(point - vertex.position).dot(normal) >= 0.0
  }
}

test "what's left of a triangle is its visible part, wound the same way" (seed: Int) {
  var rng = random.new(seed)
  camera = random_camera(edit rng)
  [a, b, c] = List.filled_by(3, _ => random_vector(edit rng, 12.0)) else never
  clipped = clip_positions(camera, [a, b, c])
  for _ in 0..100 {
    // Some of these are outside the triangle.
    (u, v) = (rng.float() * 1.2 - 0.1, rng.float() * 1.2 - 0.1)
    point = a + (b - a) * u + (c - a) * v
    is_visible = u >= 0.0 and v >= 0.0 and u + v <= 1.0 and camera.sees(point)
    expect surrounds(clipped, (b - a).cross(c - a), point) == is_visible
  }
}

// How many times an outline goes counterclockwise around a point.
fn winding(outline: [Vec2<F64>], point: Vec2<F64>) -> Int {
  var turns = 0
  for i, from in outline {
    to = outline[(i + 1) % outline.size]
    is_on_left = (to - from).cross(point - from) > 0.0
    if from.y <= point.y < to.y and is_on_left { turns += 1 }
    if to.y <= point.y < from.y and not is_on_left { turns -= 1 }
  }

  turns
}

type Shape = convex | star | tangle

fn random_outline(edit rng: Rng, shape: Shape, size: Int, radius: F64) -> List<Vec2<F64>> {
  List.filled_by(size, i => {
    turn = if shape == :tangle { rng.float() } else { (F64(i) + rng.float()) / F64(size) }
    length = if shape == :convex { radius } else { between(edit rng, 0.1, 1.0) * radius }
    vec2((turn * tau).cos(), (turn * tau).sin()) * length
  })
}

// Lays an outline in a random plane, and returns how many visible points of it were tried.
fn check_coverage(edit rng: Rng, outline: [Vec2<F64>]) -> Int {
  camera = random_camera(edit rng)
  center = random_vector(edit rng, 3.0)
  u = random_vector(edit rng, 1.0).normalize() else return 0
  v = u.cross(random_vector(edit rng, 1.0)).normalize() else return 0
  clipped = clip_positions(camera, outline.map(flat => center + u * flat.x + v * flat.y))
    .map(vertex => vec2(u.dot(vertex.position - center), v.dot(vertex.position - center)))

  var visible = 0
  for _ in 0..40 {
    flat = random_vector(edit rng, 8.0).xy()
    turns = if camera.sees(center + u * flat.x + v * flat.y) { winding(outline, flat) } else { 0 }
    expect winding(clipped, flat) == turns
    if turns != 0 { visible += 1 }
  }

  visible
}

// The largest radius surrounds the view, so that none of the polygon's own edges is visible.
test "what's left of a polygon of any shape and size is its visible part" {
  shape = each(Shape.all)
  size = each(3, 4, 5, 6, 7, 8, 9, 17, 70, 300)
  radius = each(4.0, 12.0, 1000.0)
  var rng = random.new(size), visible = 0
  while visible < 50 {
    outline = random_outline(edit rng, shape, size, radius)
    visible += check_coverage(edit rng, outline)
  }
}

// Goes from a point along a path that stays out of view, and comes back to it by another.
fn arm(root: Vector, there: [Vector], back: [Vector]) -> List<Vector> {
  [root] + there + back.reversed() + [root]
}

fn is_same_outline(a: [ScreenVertex<Vector>], b: [ScreenVertex<Vector>]) -> Bool {
  a.size == b.size
    and (a.is_empty() or any start in 0..b.size {
      every i, vertex in a {
        other = b[(start + i) % b.size]
        (vertex.position - other.position).length() <= 1e-6
          and (vertex.attributes - other.attributes).length() <= 1e-6
      }
    })
}

// No view here is over 500 across, and no arm comes within 1,500 of it. They wind around it either
// way, often more than once.
test "arms that are out of view don't change what's left of a triangle" (seed: Int) {
  var rng = random.new(seed)
  camera = random_camera(edit rng)
  center = random_vector(edit rng, 3.0)
  u = random_vector(edit rng, 1.0).normalize() else return
  v = u.cross(random_vector(edit rng, 1.0)).normalize() else return

  var triangle = List<Vector>(), polygon = List<Vector>()
  for _ in 0..3 {
    var angle = rng.float() * tau
    is_far = rng.chance(0.7)
    root = center + (u * angle.cos() + v * angle.sin()) * if is_far { 2000.0 } else { 3.0 }
    headings = List.filled_by(rng.between(1, 30), _ => {
      angle += between(edit rng, -0.5, 1.0)
      u * angle.cos() + v * angle.sin()
    })

    triangle.push(root)
    there = headings.map(heading => center + heading * 2000.0)
    back = headings.map(heading => center + heading * 2100.0)
    polygon += if is_far { arm(root, there, back) } else { [root] }
  }

  if rng.chance(0.5) {
    triangle.reverse()
    polygon.reverse()
  }

  expect is_same_outline(clip_positions(camera, polygon), clip_positions(camera, triangle))
}

// The 24 points of a square ring that goes around the view, and has points on each side's plane.
fn ring_point(step: Int) -> Vector {
  along = F64(step.floor_mod(6)) * 5.0 - 15.0
  (x, y) = [(along, -15.0), (15.0, along), (-along, 15.0), (-15.0, -along)][step.floor_mod(24) / 6]
  vec3(x, y, -10.0)
}

test "arms that are out of view add no vertex outside a triangle when there are ties" (seed: Int) {
  var rng = random.new(seed)
  camera = Camera(if rng.chance(0.5) { square_setup() } else { parallel_setup() })
  for _ in 0..20 {
    step = rng.below(24)
    way = pick(edit rng, [1, -1])
    path = List.filled_by(rng.between(1, 40), i => ring_point(step + way * (i + 1)))
    [a, b] = List.filled_by(2, _ => {
      vec3(F64(rng.between(-4, 4)) * 5.0, F64(rng.between(-4, 4)) * 5.0, -10.0)
    }) else never

    c = ring_point(step)
    turn = (b - a).cross(c - a).z
    if turn == 0.0 { continue }

    clipped = clip_positions(camera, [a, b] + arm(c, path, path))
    expect screen_area(clipped).is_near(screen_area(clip_positions(camera, [a, b, c])), 1e-6)
    for vertex in clipped {
      for (from, to) in [(a, b), (b, c), (c, a)] {
        expect (to - from).cross(vertex.position - from).z / turn >= -1e-9
      }
    }
  }
}

fn view_corners(camera: Camera) -> List<Vector> {
  Setup { near, far, viewport, .. } = camera.setup
  List.filled_by(8, i => camera.unproject(ScreenPoint {
    x: viewport.x + viewport.width * F64(i % 2),
    y: viewport.y + viewport.height * F64(i / 2 % 2),
    depth: if i < 4 { near } else { far },
  }))
}

// Three of the view's corners give one of its faces or a slice along its edges, and fewer give a
// plane through just an edge or a corner. Each band goes most of the way around the view.
test "a band around the view is rejected, whichever of its corners the plane holds" (seed: Int) {
  var rng = random.new(seed)
  for _ in 0..20 {
    camera =
      pick(edit rng, [random_camera(edit rng), Camera(square_setup()), Camera(parallel_setup())])
    var corners = view_corners(camera)
    rng.shuffle(edit corners)
    inside = List.filled_by(2, _ => camera.unproject(random_screen_point(edit rng, camera)))
    count = rng.between(1, 3)
    [a, b, c] = (corners[..count] + inside[..3 - count]) else never
    u = (b - a).normalize() else never
    v = u.cross(c - a).cross(u).normalize() else never

    // No side of the ring comes within half of its radius from the middle.
    radius = 3.0 * (corners.map(corner => (corner - a).length()).max() else never)
    size = rng.between(6, 12)
    turn = rng.float() * tau
    ring = random_outline(edit rng, :convex, size, radius)
      .map(flat => flat.rotate(vec2(turn.cos(), turn.sin())))
      .map(flat => u * flat.x + v * flat.y)
    outer = ring.map(offset => a + offset * 1.5)
    band = outer + ring.reversed().map(offset => a + offset)
    start = rng.below(band.size)
    expect clip_positions(camera, band[start..] + band[..start]).is_empty()

    // Filled in, it has no edge in view either, but it does cover what's inside.
    cover = clip_positions(camera, outer)
      .map(vertex => vec2(u.dot(vertex.position - c), v.dot(vertex.position - c)))
    if count < 3 { expect winding(cover, vec2(0.0, 0.0)) == 1 }
  }
}

test "a polygon that only just reaches into the view keeps that sliver" {
  camera = Camera(each(square_setup(), parallel_setup()))
  tip = vec3(10.0 - 1e-12, 0.0, -10.0)
  clipped = clip_positions(camera, [tip, vec3(20.0, -5.0, -10.0), vec3(20.0, 5.0, -10.0)])
  expect clipped.size == 3 and clipped.any(vertex => vertex.position == tip)
}

test "each vertex has the attributes and the screen point of its position" (seed: Int) {
  var rng = random.new(seed)
  camera = random_camera(edit rng)
  positions = List.filled_by(rng.between(3, 9), _ => random_vector(edit rng, 12.0))
  for vertex in clip_positions(camera, positions) {
    expect is_close(vertex.attributes, vertex.position)
    expect is_close(camera.unproject(vertex.screen), vertex.position)
  }
}

test "blend is never asked to go more than halfway" (seed: Int) {
  var rng = random.new(seed), calls = 0
  while calls < 20 {
    polygon = List.filled_by(5, _ => {
      reach = pick(edit rng, [5.0, 1e6, 1e18, max_magnitude])
      Vertex { position: random_vector(edit rng, reach), attributes: 0.0 }
    })

    _ = random_camera(edit rng).clip(polygon, (a, _, t) => {
      expect 0.0 <= t <= 0.5
      calls += 1
      a
    })
  }
}

// Returns the vertices that lie on the edge from a to b, once a triangle is clipped. Their
// attributes spell out every blend that led to them, so any difference shows.
fn on_shared_edge(camera: Camera, triangle: [Vertex<Text>]) -> List<ScreenVertex<Text>>? {
  clipped = camera.clip(triangle, (a, b, t) => "({a} {b} {t.bits()})")
  if clipped.is_empty() { return none }
  clipped
    .filter(vertex => not vertex.attributes.has('c'))
    .sorted_by(vertex => vertex.attributes[..])
}

// Returns how many cut points were compared.
fn compare_neighbors(edit rng: Rng, camera: Camera, point: fn(edit Rng) -> Vector) -> Int {
  a = Vertex<Text> { position: point(edit rng), attributes: "a" }
  b = Vertex<Text> { position: point(edit rng), attributes: "b" }
  var first = [a, b, Vertex<Text> { position: point(edit rng), attributes: "c" }]
  var second = [a, b, Vertex<Text> { position: point(edit rng), attributes: "c" }]
  rng.shuffle(edit first)
  rng.shuffle(edit second)

  ours = on_shared_edge(camera, first) else return 0
  theirs = on_shared_edge(camera, second) else return 0
  expect ours == theirs
  ours.count(vertex => vertex.attributes.size > 1)
}

test "neighbors get identical cut points, at any scale" (seed: Int) {
  var rng = random.new(seed), compared = 0
  while compared < 10 {
    camera = random_camera(edit rng)
    compared += compare_neighbors(edit rng, camera, (edit source) => {
      reach = pick(edit source, [3.0, 10.0, 10.0, 1e6, 1e18])
      random_vector(edit source, reach)
    })
  }
}

// On a coarse grid, vertices often lie on planes, and edges run along them or through corners.
test "neighbors get identical cut points when there are ties" (seed: Int) {
  var rng = random.new(seed), compared = 0
  while compared < 10 {
    camera = Camera(if rng.chance(0.5) { square_setup() } else { parallel_setup() })
    compared += compare_neighbors(edit rng, camera, (edit source) => {
      random_vector(edit source, 4.0).map(F64.round) * 5.0
    })
  }
}

fn screen_area(polygon: [ScreenVertex<Vector>]) -> F64 {
  var twice = 0.0
  for i, vertex in polygon {
    next = polygon[(i + 1) % polygon.size].screen
    twice += vertex.screen.x * next.y - next.x * vertex.screen.y
  }

  twice.abs() / 2.0
}

test "a closed mesh around the camera covers the screen exactly once" (seed: Int) {
  var rng = random.new(seed), area = 0.0
  camera = Camera(Setup { ..square_setup(), direction: random_vector(edit rng, 1.0) })
  for x in [-7.0, 9.0] {
    for y in [-30.0, 5.0] {
      for z in [-11.0, 60.0] {
        face = [vec3(x, 0.0, 0.0), vec3(0.0, y, 0.0), vec3(0.0, 0.0, z)]
        area += screen_area(clip_positions(camera, face))
      }
    }
  }

  expect area.is_near(200.0 * 200.0, 1e-6)
}

test "a round room with many walls covers the screen exactly once" (seed: Int) {
  var rng = random.new(seed)
  camera = Camera(Setup { ..square_setup(), direction: random_vector(edit rng, 1.0) })
  plan = random_outline(edit rng, :convex, rng.between(8, 40), 20.0)
  floor = plan.map(flat => vec3(flat.x, -4.0, flat.y))
  ceiling = plan.map(flat => vec3(flat.x, 9.0, flat.y))
  var area =
    screen_area(clip_positions(camera, floor)) + screen_area(clip_positions(camera, ceiling))
  for i in 0..plan.size {
    next = (i + 1) % plan.size
    area += screen_area(clip_positions(camera, [floor[i], floor[next], ceiling[next], ceiling[i]]))
  }

  expect area.is_near(200.0 * 200.0, 1e-6)
}

// Its outline is all seams, and the winding test would throw it away if it counted as flat.
test "a quad that isn't flat keeps its outline when it has no edge in view" {
  camera = Camera(Setup { ..facing(vec3(0.0, 0.0, -1.0)), far: 10.0 })
  quad = [
    vec3(-80.0, -50.0, 0.0),
    vec3(20.0, 10.0, -20.0),
    vec3(20.0, -90.0, 90.0),
    vec3(30.0, 30.0, 60.0),
  ]

  screens = clip_positions(camera, quad).map(vertex => vertex.screen)
  expect screens.map(at => (at.x.round_to(6), at.y.round_to(6), at.depth.round_to(6)))
    == [(217.391304, 600.0, 10.0), (800.0, 356.363636, 10.0), (800.0, 600.0, 6.707617)]
}

test "a quad that isn't flat loses part of what its triangles show at the near plane" {
  camera = Camera(facing(vec3(0.0, -1.0, -1.0)))
  (a, b) = (vec3(-10.0, -4.0, -9.0), vec3(0.0, -1.0, -9.0))
  (c, d) = (vec3(0.0, -1.0, 1.0), vec3(-10.0, -1.0, 1.0))
  expect screen_area(clip_positions(camera, [a, b, c, d])).is_near(119_502.847, 0.5e-3)
  expect screen_area(clip_positions(camera, [a, b, c])).is_near(121_139.514, 0.5e-3)
  expect screen_area(clip_positions(camera, [a, c, d])).is_near(27_461.695, 0.5e-3)
}

// It's one polygon, which goes around the wall, in to the window, and around that the other way.
fn wall_with_window(half: F64) -> List<Vector> {
  wall = [(-50.0, -50.0), (50.0, -50.0), (50.0, 50.0), (-50.0, 50.0), (-50.0, -50.0)]
  window = [(-half, -half), (-half, half), (half, half), (half, -half), (-half, -half)]
  (wall[..] + window).map(((x, y)) => vec3(x, y, -5.0))
}

test "a wall covers all of the screen but its window, and none if the view fits through that" {
  camera = Camera(facing(vec3(0.0, 0.0, -1.0)))
  clipped = clip_positions(camera, wall_with_window(1.0))
  expect screen_area(clipped).is_near(465_600.0, 0.5e-3)

  outline = clipped.map(vertex => vec2(vertex.screen.x, vertex.screen.y))
  for x in [1.0, 339.999, 340.001, 459.999, 460.001, 799.0] {
    for y in [1.0, 239.999, 240.001, 359.999, 360.001, 599.0] {
      expect (winding(outline, vec2(x, y)) == 0) == (340.0 < x < 460.0 and 240.0 < y < 360.0)
    }
  }

  expect clip_positions(camera, wall_with_window(20.0)).is_empty()
}

fn backdrop(camera: Camera, depth: F64) -> List<Vector> {
  Viewport { x, y, width, height } = camera.setup.viewport
  [(0.0, 0.0), (1.0, 0.0), (1.0, 1.0), (0.0, 1.0)].map(((across, down)) => {
    camera.unproject(ScreenPoint { x: x + width * across, y: y + height * down, depth })
  })
}

fn backdrop_coverage(camera: Camera, depth: F64) -> F64 {
  viewport = camera.setup.viewport
  screen_area(clip_positions(camera, backdrop(camera, depth))) / (viewport.width * viewport.height)
}

test "a backdrop that's a millionth inside the near or the far plane covers the screen" {
  camera = Camera(Setup { ..facing(vec3(-6.0, 0.0, -8.0)), eye: vec3(6.0, 0.0, 8.0) })
  expect backdrop_coverage(camera, each(1.000001, 99.9999)).is_near(1.0, 1e-12)
}

test "a backdrop covers the screen from as far inside as the README advises" (seed: Int) {
  var rng = random.new(seed)
  eye = random_vector(edit rng, pick(edit rng, [0.0, 6.0, 5e6]))
  camera = Camera(Setup { ..random_camera(edit rng).setup, eye })
  for (plane, inward) in [(camera.setup.near, 1.0), (camera.setup.far, -1.0)] {
    largest = (backdrop(camera, plane) + [eye]).map(v => v.max_abs_component()).max() else never
    expect backdrop_coverage(camera, plane + inward * 1e-14 * largest).is_near(1.0, 1e-5)
  }
}

test "vertices of any size come back on the screen and in front of the eye" (seed: Int) {
  var rng = random.new(seed)
  camera = random_camera(edit rng)
  viewport = camera.setup.viewport
  positions = List.filled_by(rng.between(3, 6), _ => {
    reach = pick(edit rng, [0.0, 1e-300, 5.0, 1e9, 1e17, 1e40, max_magnitude])
    random_vector(edit rng, reach)
  })

  for vertex in clip_positions(camera, positions) {
    expect viewport.x <= vertex.screen.x <= viewport.x + viewport.width
    expect viewport.y <= vertex.screen.y <= viewport.y + viewport.height
    expect camera.forward.dot(vertex.position - camera.setup.eye) > 0.0
  }
}

// Cuts on a near plane that's within rounding of the eye could land on either side of the eye.
test "no cut's position is behind the eye, and each is still where its edge is cut" (seed: Int) {
  var rng = random.new(seed), cuts = 0
  while cuts < 20 {
    setup = random_camera(edit rng).setup
    eye = random_vector(edit rng, pick(edit rng, [0.0, 5.0, 1e6, 1e12]))
    near = if setup.lens is :parallel(_) { 0.0 } else { 1e-6 }
    camera = Camera(Setup { ..setup, eye, near })
    offsets = List.filled_by(3, _ => random_vector(edit rng, 8.0))
    for vertex in clip_positions(camera, offsets.map(offset => eye + offset)) {
      expect depth_of(camera, vertex.position) >= 0.0
      expect (vertex.position - vertex.attributes).length() <= 1e-14 * (eye.length() + 200.0)
      if vertex.screen.depth == near { cuts += 1 }
    }
  }
}

test "no cut's position is behind the eye, however small or large the scene" {
  size = each(1e-320, 1e-310, 1e-300, 1e-9, 1.0, 1e9, 1e98)
  var rng = random.new(1), cuts = 0
  while cuts < 100 {
    direction = random_vector(edit rng, 1.0)
    eye = random_vector(edit rng, size)
    camera = Camera(Setup { ..parallel_setup(), eye, direction, lens: :parallel(size), far: size })
    for vertex in clip_positions(camera, List.filled_by(3, _ => random_vector(edit rng, size))) {
      expect depth_of(camera, vertex.position) >= 0.0
      error = (vertex.position - vertex.attributes).max_abs_component()
      expect error <= max(1e-13 * size, 1e-300)
      if vertex.screen.depth == 0.0 { cuts += 1 }
    }
  }
}

// `sees` may refuse a cut's position, which is on a plane until it's rounded.
test "a cut's position is within rounding of the view" (seed: Int) {
  var rng = random.new(seed)
  camera = random_camera(edit rng)
  Setup { eye, near, far, .. } = camera.setup
  middle = eye + camera.forward * ((near + far) / 2.0)
  for vertex in clip_positions(camera, List.filled_by(5, _ => random_vector(edit rng, 12.0))) {
    expect camera.sees(vertex.position + (middle - vertex.position) * 1e-12)
  }
}
