import vectors { vec3 }
import ./fixtures { clip_positions, facing, failure_of, parallel_setup, square_setup }
import ../frustum { Camera, ScreenVertex, Setup, Vector, Vertex, Viewport, max_magnitude }

fn never_blends(_a: Text, _b: Text, _t: F64) -> Text { panic("nothing should be blended") }

fn describe_blend(a: Text, b: Text, t: F64) -> Text { "{t} from {a} to {b}" }

fn lettered(positions: [Vector]) -> List<Vertex<Text>> {
  List.filled_by(positions.size, i => Vertex {
    position: positions[i],
    attributes: "abcdefgh"[i..=i],
  })
}

fn pixels<T: Owned>(polygon: [ScreenVertex<T>]) -> List<(F64, F64)> {
  polygon.map(vertex => (vertex.screen.x, vertex.screen.y))
}

test "a polygon in view comes back unchanged, even on the planes and with a repeated vertex" {
  polygon = lettered([
    vec3(-1.0, -1.0, -1.0),
    vec3(1.0, -1.0, -1.0),
    vec3(1.0, -1.0, -1.0),
    vec3(100.0, 100.0, -100.0),
    vec3(-100.0, 100.0, -100.0),
  ])

  clipped = Camera(square_setup()).clip(polygon, never_blends)
  expect clipped.map(v => Vertex { position: v.position, attributes: v.attributes }) == polygon
  expect pixels(clipped) == [(0.0, 200.0), (200.0, 200.0), (200.0, 200.0), (200.0, 0.0), (0.0, 0.0)]
}

test "a polygon behind the camera is rejected" {
  polygon = lettered([vec3(-1.0, 0.0, 5.0), vec3(1.0, 0.0, 5.0), vec3(0.0, 1.0, 5.0)])
  expect Camera(each(square_setup(), parallel_setup())).clip(polygon, never_blends).is_empty()
}

test "a polygon that passes outside a corner of the view is rejected" {
  positions = [vec3(5.0, 20.0, -5.0), vec3(20.0, 5.0, -5.0), vec3(20.0, 20.0, -5.0)]
  expect clip_positions(Camera(parallel_setup()), positions).is_empty()
}

test "a polygon that only touches the view is rejected" {
  third = each(vec3(10.0, 5.0, -5.0), vec3(20.0, 5.0, -5.0))
  polygon = lettered([vec3(10.0, 0.0, -5.0), vec3(20.0, 0.0, -5.0), third])
  expect Camera(parallel_setup()).clip(polygon, never_blends).is_empty()
}

test "a triangle that reaches behind the camera is trimmed, and its attributes are blended" {
  polygon = lettered([vec3(-1.0, -0.5, -2.0), vec3(1.0, -0.5, -2.0), vec3(0.0, -0.5, 2.0)])
  clipped = Camera(square_setup()).clip(polygon, describe_blend)
  expect clipped.map(v => v.attributes) == ["a", "b", "0.25 from b to c", "0.25 from a to c"]
  expect clipped.map(v => v.position)[2..] == [vec3(0.75, -0.5, -1.0), vec3(-0.75, -0.5, -1.0)]
  expect clipped.map(v => v.screen.depth) == [2.0, 2.0, 1.0, 1.0]
  expect pixels(clipped) == [(50.0, 125.0), (150.0, 125.0), (175.0, 150.0), (25.0, 150.0)]
}

test "a vertex on a plane isn't repeated" {
  polygon = lettered([vec3(0.0, 0.0, -5.0), vec3(20.0, 0.0, -5.0), vec3(10.0, 5.0, -5.0)])
  clipped = Camera(parallel_setup()).clip(polygon, describe_blend)
  expect clipped.map(v => v.attributes) == ["a", "0.5 from a to b", "c"]
}

test "a wall of any size fills the screen" {
  n = each(11.0, 1e6, 1e30, max_magnitude)
  wall = [vec3(-n, -n, -5.0), vec3(n, -n, -5.0), vec3(n, n, -5.0), vec3(-n, n, -5.0)]
  clipped = clip_positions(Camera(each(square_setup(), parallel_setup())), wall)
  expect pixels(clipped).sorted() == [(0.0, 0.0), (0.0, 200.0), (200.0, 0.0), (200.0, 200.0)]
}

fn floor_of_size(n: F64) -> List<Vector> {
  [vec3(-n, -2.0, n), vec3(n, -2.0, n), vec3(n, -2.0, -n), vec3(-n, -2.0, -n)]
}

test "a large floor runs from the bottom of the screen to the far plane" {
  clipped = clip_positions(Camera(square_setup()), floor_of_size(each(1e3, 1e6)))
  expect pixels(clipped).map(((x, y)) => (x.round_to(6), y.round_to(6))).sorted()
    == [(0.0, 102.0), (0.0, 200.0), (200.0, 102.0), (200.0, 200.0)]
}

// Beside a coordinate of 1e30, an F64 can't hold the floor's height at all.
test "a floor of any size is cut in front of the camera, and within rounding of its size" {
  n = each(1e3, 1e9, 1e12, 1e30, max_magnitude)
  camera =
    Camera(Setup { ..square_setup(), direction: each(vec3(0.0, 0.0, -1.0), vec3(0.3, -0.2, -1.0)) })
  clipped = clip_positions(camera, floor_of_size(n))
  expect not clipped.is_empty() or n > 1e12
  for vertex in clipped {
    expect camera.forward.dot(vertex.position) >= 1.0 - 1e-12
    expect vertex.position.y.is_near(-2.0, 1e-14 * n)
  }
}

test "a concave polygon's pieces are joined along the edge of the view" {
  outline = [(5.0, -4.0), (20.0, 0.0), (5.0, 4.0), (15.0, 0.0)]
  clipped = clip_positions(Camera(parallel_setup()), outline.map(((x, y)) => vec3(x, y, -5.0)))
  expect clipped.map(v => v.screen.x) == [150.0, 200.0, 200.0, 150.0, 200.0, 200.0]
}

fn on_floor(plan: [(F64, F64)]) -> List<Vector> { plan.map(((x, depth)) => vec3(x, -20.0, -depth)) }

test "a concave polygon that goes around the view is rejected" {
  camera = Camera(square_setup())

  // A road that passes on either side of the view, and turns beyond the far plane.
  inner = [(-120.0, 50.0), (-120.0, 120.0), (120.0, 120.0), (120.0, 50.0)]
  outer = [(130.0, 50.0), (130.0, 130.0), (-130.0, 130.0), (-130.0, 50.0)]
  expect pixels(clip_positions(camera, on_floor(inner[..] + outer))) == []

  dart = [(0.0, 30.0), (40.0, 0.0), (0.0, -30.0), (25.0, 0.0)].map(((x, y)) => vec3(x, y, -10.0))
  expect pixels(clip_positions(camera, dart)) == []
}

// Its plane holds the edge where the near and the bottom planes meet.
test "a concave polygon is rejected when its plane runs along an edge of the view" {
  camera = Camera(Setup { ..facing(vec3(0.0, 0.0, -1.0)), far: 10.0 })
  dart =
    [(-45.0, -15.0), (55.0, 40.0), (50.0, -20.0), (50.0, 35.0)].map(((x, z)) => vec3(x, -1.0, z))
  start = each(0..4)
  positions = dart[start..] + dart[..start]
  expect pixels(clip_positions(camera, each(positions, positions.reversed()))) == []
}

test "a polygon of any size that goes around the view is rejected, in a plane through its edge" {
  scale = each(1e-200, 1e90)
  camera = Camera(Setup { ..facing(vec3(0.0, 0.0, -1.0)), near: scale, far: 10.0 * scale })
  for step in 0..100 {
    dart = [(-45.0 - F64(step), -15.0), (55.0, 40.0), (50.0, -20.0), (50.0, 35.0)]
    expect clip_positions(camera, dart.map(((x, z)) => vec3(x, -1.0, z) * scale)).is_empty()
  }

  floor = floor_of_size(50.0).map(corner => corner * scale)
  expect clip_positions(camera, floor).size == 4
}

test "a floor with no edge in view still covers its part of the screen" {
  camera = Camera(Setup { ..facing(vec3(0.0, 0.0, -1.0)), far: 10.0 })
  floor = floor_of_size(50.0).map(corner => vec3(corner.x, -0.5, corner.z))
  expect pixels(clip_positions(camera, floor))
      .map(((x, y)) => (x.round_to(6), y.round_to(6)))
      .sorted()
    == [(0.0, 315.0), (0.0, 450.0), (800.0, 315.0), (800.0, 450.0)]
}

test "an arm of a polygon that's out of view adds nothing to its outline" {
  inner = [(-20.0, 50.0), (-20.0, 120.0), (120.0, 120.0), (120.0, 50.0)]
  outer = [(130.0, 50.0), (130.0, 130.0), (-30.0, 130.0), (-30.0, 50.0)]
  expect pixels(clip_positions(Camera(square_setup()), on_floor(inner[..] + outer)))
    == [(60.0, 140.0), (80.0, 120.0), (70.0, 120.0), (40.0, 140.0)]
}

test "a concave polygon that touches the view with one edge comes back as just that edge" {
  inner = [(10.0, 0.0), (10.0, 5.0), (15.0, 5.0), (15.0, 15.0), (0.0, 15.0)]
  outer = [(0.0, 20.0), (20.0, 20.0), (20.0, 0.0)]
  positions = (inner[..] + outer).map(((x, y)) => vec3(x, y, -5.0))
  expect pixels(clip_positions(Camera(parallel_setup()), positions))
    == [(200.0, 100.0), (200.0, 50.0), (200.0, 50.0)]
}

test "a polygon that lies in the near or the far plane is trimmed like any other" {
  z = each(0.0, -100.0)
  wall = [vec3(-50.0, -50.0, z), vec3(50.0, -50.0, z), vec3(0.0, 50.0, z)]
  expect pixels(clip_positions(Camera(parallel_setup()), wall)).sorted()
    == [(0.0, 0.0), (0.0, 200.0), (200.0, 0.0), (200.0, 200.0)]
}

test "what isn't a polygon is refused" {
  camera = Camera(square_setup())
  good = vec3(0.0, 0.0, -5.0)
  bad = vec3(0.0, each(F64.nan(), F64.infinity(), -1e101), -5.0)
  expect clip_positions(camera, List.filled(each(0..3), good)) fails :too_few_vertices
  expect clip_positions(camera, [good, bad, good]) fails :bad_vertex(1)
}

test "a refusal to clip says what's wrong" {
  camera = Camera(facing(vec3(0.0, 0.0, -1.0)))
  good = vec3(0.0, 0.0, -5.0)
  expect failure_of(() => clip_positions(camera, [good, good]))
    == "a polygon needs at least three vertices"
  expect failure_of(() => clip_positions(camera, [good, vec3(2e100, 0.0, -5.0), good]))
    == "the coordinates of vertex 1 must be within 1e100 of 0"
}

test "a polygon is kept when the camera and its vertices are at the limits" {
  viewport = Viewport { width: 1e100, height: 1.0 }
  camera = Camera(Setup { ..square_setup(), far: 1e100, viewport })
  positions = [vec3(0.0, 0.0, -5.0), vec3(1e100, 1e100, 1e100), vec3(-1e100, 1e100, -1e100)]
  clipped = clip_positions(camera, positions)
  expect clipped.any(vertex => vertex.position == positions[0])
  expect clipped.all(vertex => vertex.position.is_finite())
}

test "each coordinate of a vertex is accepted up to 1e100, and the first one beyond is named" {
  camera = Camera(square_setup())
  good = vec3(0.0, 0.0, -5.0)
  axis = each(vec3(1.0, 0.0, 0.0), vec3(0.0, 1.0, 0.0), vec3(0.0, 0.0, 1.0)) * each(1.0, -1.0)
  over = axis * 1e100.nextafter(F64.infinity())
  expect clip_positions(camera, [good, good, axis * 1e100]) succeeds
  expect clip_positions(camera, [good, good, good, over, over]) fails :bad_vertex(3)
}
