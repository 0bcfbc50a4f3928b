// Clipping, judged by geometry that doesn't repeat the method.
import random { Rng }
import vectors { vec3 }
import ../fixtures {
  clip_positions, is_close, parallel_setup, random_camera, random_vector, square_setup,
}
import ../frustum { Camera, ScreenVertex, Setup, Vector, Vertex, max_magnitude }

// Whether a point in a convex polygon's plane is inside it, if it winds around `normal`.
fn surrounds(polygon: [ScreenVertex<Vector>], normal: Vector, point: Vector) -> Bool {
  not polygon.is_empty() and every i, vertex in polygon {
    edge = polygon[(i + 1) % polygon.size].position - vertex.position
    edge.cross(point - vertex.position).dot(normal) >= 0.0
  }
}

test "what's left of a triangle is its visible part, wound the same way" (seed: Int) {
  var rng = random.new(seed)
  camera = random_camera(edit rng)
  [a, b, c] = List.filled_by(3, _ => random_vector(edit rng, 12.0)) else never
  clipped = clip_positions(camera, [a, b, c])
  for _ in 0..100 {
    // Some of these are outside the triangle.
    (u, v) = (rng.float() * 1.2 - 0.1, rng.float() * 1.2 - 0.1)
    point = a + (b - a) * u + (c - a) * v
    is_visible = u >= 0.0 and v >= 0.0 and u + v <= 1.0 and camera.sees(point)
    expect surrounds(clipped, (b - a).cross(c - a), point) == is_visible
  }
}

test "each vertex has the attributes and the screen point of its position" (seed: Int) {
  var rng = random.new(seed)
  camera = random_camera(edit rng)
  positions = List.filled_by(rng.between(3, 9), _ => random_vector(edit rng, 12.0))
  for vertex in clip_positions(camera, positions) {
    expect is_close(vertex.attributes, vertex.position)
    expect is_close(camera.unproject(vertex.screen), vertex.position)
  }
}

// Returns the vertices that lie on the edge from a to b, once a triangle is clipped. Their
// attributes spell out every blend that led to them, so any difference shows.
fn on_shared_edge(camera: Camera, triangle: [Vertex<Text>]) -> List<ScreenVertex<Text>>? {
  clipped = camera.clip(triangle, (a, b, t) => "({a} {b} {t.bits()})")
  if clipped.is_empty() { return none }
  clipped
    .filter(vertex => not vertex.attributes.has('c'))
    .sorted_by(vertex => vertex.attributes[..])
}

// Returns how many cut points were compared.
fn compare_neighbors(edit rng: Rng, camera: Camera, point: fn(edit Rng) -> Vector) -> Int {
  a = Vertex<Text> { position: point(edit rng), attributes: "a" }
  b = Vertex<Text> { position: point(edit rng), attributes: "b" }
  var first = [a, b, Vertex<Text> { position: point(edit rng), attributes: "c" }]
  var second = [a, b, Vertex<Text> { position: point(edit rng), attributes: "c" }]
  rng.shuffle(edit first)
  rng.shuffle(edit second)

  ours = on_shared_edge(camera, first) else return 0
  theirs = on_shared_edge(camera, second) else return 0
  expect ours == theirs
  ours.count(vertex => vertex.attributes.size > 1)
}

test "neighbors get identical cut points, at any scale" (seed: Int) {
  var rng = random.new(seed), compared = 0
  while compared < 10 {
    camera = random_camera(edit rng)
    compared += compare_neighbors(edit rng, camera, (edit source) => {
      reach = source.choice([3.0, 10.0, 10.0, 1e6, 1e18]) else never
      random_vector(edit source, reach)
    })
  }
}

// On a coarse grid, vertices often lie on planes, and edges run along them or through corners.
test "neighbors get identical cut points when there are ties" (seed: Int) {
  var rng = random.new(seed), compared = 0
  while compared < 10 {
    camera = Camera(if rng.chance(0.5) { square_setup() } else { parallel_setup() })
    compared += compare_neighbors(edit rng, camera, (edit source) => {
      random_vector(edit source, 4.0).map(F64.round) * 5.0
    })
  }
}

fn screen_area(polygon: [ScreenVertex<Vector>]) -> F64 {
  var twice = 0.0
  for i, vertex in polygon {
    next = polygon[(i + 1) % polygon.size].screen
    twice += vertex.screen.x * next.y - next.x * vertex.screen.y
  }

  twice.abs() / 2.0
}

test "a closed mesh around the camera covers the screen exactly once" (seed: Int) {
  var rng = random.new(seed), area = 0.0
  camera = Camera(Setup { ..square_setup(), direction: random_vector(edit rng, 1.0) })
  for x in [-7.0, 9.0] {
    for y in [-30.0, 5.0] {
      for z in [-11.0, 60.0] {
        face = [vec3(x, 0.0, 0.0), vec3(0.0, y, 0.0), vec3(0.0, 0.0, z)]
        area += screen_area(clip_positions(camera, face))
      }
    }
  }

  expect area.is_near(200.0 * 200.0, 1e-6)
}

test "vertices of any size come back on the screen and in front of the eye" (seed: Int) {
  var rng = random.new(seed)
  camera = random_camera(edit rng)
  viewport = camera.setup.viewport
  positions = List.filled_by(rng.between(3, 6), _ => {
    reach = rng.choice([0.0, 1e-300, 5.0, 1e9, 1e17, 1e40, max_magnitude]) else never
    random_vector(edit rng, reach)
  })

  for vertex in clip_positions(camera, positions) {
    expect viewport.x <= vertex.screen.x <= viewport.x + viewport.width
    expect viewport.y <= vertex.screen.y <= viewport.y + viewport.height
    expect camera.forward.dot(vertex.position - camera.setup.eye) > 0.0
  }
}
