// Prints an SVG picture of a small town, seen from one of its streets and from above. The ground
// runs on behind the first camera, and the house under its crosshair is picked out in red.
import frustum { Camera, Ray, ScreenVertex, Setup, Vector, Vertex, Viewport }
import vectors { vec3 }

// Each vertex carries its color, as red, green and blue from 0 to 255.
type Color = Vector
type Face = List<Vertex<Color>>

data House { low: Vector, high: Vector }

fn blend(a: Color, b: Color, t: F64) -> Color { a.mix(b, t) }

fn tile(corner: Vector, u: Vector, v: Vector, color: Color) -> Face {
  [corner, corner + u, corner + u + v, corner + v].map(position => Vertex {
    position,
    attributes: color,
  })
}

fn ground() -> List<Face> {
  List.filled_by(14 * 14, i => {
    corner = vec3(F64(i % 14 - 7), 0.0, F64(i / 14 - 7)) * 2.0
    color = if (i % 14 + i / 14) % 2 == 0 {
      vec3(196.0, 208.0, 180.0)
    } else {
      vec3(172.0, 190.0, 158.0)
    }

    tile(corner, vec3(0.0, 0.0, 2.0), vec3(2.0, 0.0, 0.0), color)
  })
}

fn town() -> List<House> {
  List.filled_by(16, i => {
    low = vec3(F64(i % 4) * 6.0 - 10.0, 0.0, F64(i / 4) * 6.0 - 10.0)
    House { low, high: low + vec3(2.0, F64(2 + i * 7 % 5), 2.0) }
  })
}

// Seen from outside, each face goes around counterclockwise.
fn House.faces(self, color: Color) -> List<Face> {
  size = @high - @low
  (x, y, z) = (vec3(size.x, 0.0, 0.0), vec3(0.0, size.y, 0.0), vec3(0.0, 0.0, size.z))
  [
    tile(@low + y, z, x, color),
    tile(@low + z, x, y, color * 0.85),
    tile(@low, y, x, color * 0.85),
    tile(@low + x, y, z, color * 0.65),
    tile(@low, z, y, color * 0.65),
  ]
}

fn House.distance_along(self, ray: Ray) -> F64? {
  (a, b) = ((@low - ray.origin) / ray.direction, (@high - ray.origin) / ray.direction)
  (first, last) = (a.min(b), a.max(b))
  enters = max(max(first.x, first.y), max(first.z, 0.0))
  leaves = min(min(last.x, last.y), min(last.z, ray.length))
  if enters <= leaves { enters } else { none }
}

// The screen's y grows downward, so a counterclockwise polygon has a negative area.
fn faces_camera(polygon: [ScreenVertex<Color>]) -> Bool {
  var area = 0.0
  for i, vertex in polygon {
    next = polygon[(i + 1) % polygon.size].screen
    area += vertex.screen.x * next.y - next.x * vertex.screen.y
  }

  area < 0.0
}

fn draw_face(camera: Camera, face: Face) {
  polygon = camera.clip(face, blend)
  if not faces_camera(polygon) { return }

  points = polygon.map(vertex => "{vertex.screen.x.to_fixed(1)},{vertex.screen.y.to_fixed(1)}")
  color = polygon[0].attributes.map(F64.round)
  Console.print("<polygon points='{points.join(" ")}' fill='rgb({color.x},{color.y},{color.z})'/>")
}

fn draw(camera: Camera, houses: [House], picked: House?) {
  Viewport { x, y, width, height } = camera.setup.viewport
  Console.print("<rect x='{x}' y='{y}' width='{width}' height='{height}' fill='#dcebf7'/>")
  for face in ground() { draw_face(camera, face) }

  // Whole houses are culled before their faces are clipped, and the farthest are painted first.
  shown = houses.filter(house => camera.classify(house.low, house.high) != :outside)
  for house in shown.sorted_by(house => -camera.forward.dot(house.low)) {
    color = if picked == house { vec3(240.0, 100.0, 80.0) } else { vec3(250.0, 232.0, 200.0) }
    for face in house.faces(color) { draw_face(camera, face) }
  }
}

fn main() {
  houses = town()
  street = Camera(Setup {
    eye: vec3(0.0, 1.7, 9.0),
    direction: vec3(-0.25, -0.05, -1.0),
    lens: :perspective(60.0.to_radians()),
    near: 0.1,
    far: 100.0,
    viewport: Viewport { x: 10.0, y: 10.0, width: 480.0, height: 360.0 },
  })

  overview = Camera(Setup {
    ..street.setup,
    direction: vec3(-0.6, -0.9, -1.0),
    lens: :parallel(1.0),
    viewport: Viewport { ..street.setup.viewport, x: 500.0 },
  })

  scene = ground() + houses.flat_map(house => house.faces(vec3(0.0, 0.0, 0.0)))
  framed = overview.framing(scene.flat_map(face => face.map(vertex => vertex.position)))

  crosshair = street.ray(250.0, 190.0)
  hits =
    houses.filter_map(house => house.distance_along(crosshair).map(distance => (distance, house)))
  picked = hits.min_by(hit => hit.0).map(hit => hit.1)

  Console.print("<svg xmlns='http://www.w3.org/2000/svg' viewBox='0 0 990 380'>")
  draw(street, houses, picked)
  draw(framed, houses, picked)
  Console.print("<path d='M242 190h16M250 182v16' stroke='black'/></svg>")
}
