// Measures the times that README.md gives. Build it with `stet build bench/main.stet -o tmp/bench`,
// since `stet run` doesn't optimize.
import frustum { Camera, Setup, Vector, Vertex, Viewport }
import random
import vectors { vec3 }

const count = 1_000_000

fn camera_at(height: F64) -> Camera {
  eye = vec3(3.0, height, 20.0)
  Camera(Setup {
    eye,
    direction: -eye,
    lens: :perspective(90.0.to_radians()),
    near: 1.0,
    far: 100.0,
    viewport: Viewport { width: 800.0, height: 600.0 },
  })
}

// Prints the least time of five runs. Each has its own camera and points, which are all in view,
// and adds to a total, so that no work is optimized away.
fn report<E>(title: Str, work: fn(Camera, [Vector]) -> F64 fails E) {
  var least = 1h, total = 0.0, rng = random.new(1)
  for run in 1..=5 {
    camera = camera_at(F64(run))
    points = List.filled_by(count, _ => vec3(rng.float(), rng.float(), rng.float()) * 10.0 - 5.0)
    start = Clock.monotonic()
    total += work(camera, points)
    least = min(least, Clock.monotonic() - start)
  }

  Console.print("{"{least.ms()}".pad_start(6)} ms  {title} (total {total.to_fixed(0)})")
}

fn report_each<E>(title: Str, work: fn(Camera, Vector) -> F64 fails E) {
  report(title, (camera, points) => points.sum(point => work(camera, point)))
}

fn frame_box(camera: Camera, corner: Vector, size: F64) -> F64 {
  rectangle = camera.screen_rectangle(corner, corner + vec3(size, size, size)) else return 0.0
  rectangle.left + rectangle.top + rectangle.right + rectangle.bottom
}

fn clip_triangle(camera: Camera, corner: Vector, size: F64) -> F64 {
  triangle = [
    Vertex { position: corner, attributes: 0.0 },
    Vertex { position: corner + vec3(size, 0.0, 0.0), attributes: 1.0 },
    Vertex { position: corner + vec3(0.0, size, 0.0), attributes: 2.0 },
  ]

  clipped = camera.clip(triangle, (a, b, t) => a + (b - a) * t)
  clipped.sum(vertex => vertex.screen.x + vertex.screen.y + vertex.attributes)
}

fn main() {
  report_each("project", (camera, point) => camera.project(point).map(at => at.x + at.y) else 0.0)
  report_each("classify", (camera, point) => F64(Int(camera.classify(point, point + 1.0))))
  report_each("screen_rectangle", (camera, point) => frame_box(camera, point, 1.0))
  report_each("screen_rectangle, cut", (camera, point) => frame_box(camera, point, 40.0))
  report_each("clip", (camera, point) => clip_triangle(camera, point, 1.0))
  report_each("clip, trimmed", (camera, point) => clip_triangle(camera, point, 100.0))
  report("framing", (camera, points) => camera.framing(points).setup.eye.z)
  report("frame_for_orbiting", (camera, points) => camera.frame_for_orbiting(points).0.setup.eye.z)
  report_each("pan", (camera, point) => camera.pan(point, 460.0, 270.0).setup.eye.x)
  report_each("zoom", (camera, point) => camera.zoom(point, 2.0).setup.eye.x)
  report_each("switch_lens", (camera, point) => camera.switch_lens(point, :parallel).setup.eye.x)
  report_each("orbit", (camera, point) => camera.orbit(point, 0.1, 0.1).setup.eye.x)
}
