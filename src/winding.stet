// Whether a polygon with no edge in view covers the view, or only goes around it.
//
// Trimming leaves such a polygon nothing but seams, and those that go around should all be spurs.
// But where its plane holds an edge or a corner of the view, rounding decides which planes make the
// seams, and some are left over. The polygon has either all of its plane that's in view or none of
// it, so one point there settles which.
part of frustum

// Whether an outline is nothing but such leftovers. `trimmed` and `clipped` are the outline's
// corners and its finished vertices.
fn only_goes_around<T: Owned>(
  polygon: [Vertex<T>],
  trimmed: [Corner<T>],
  clipped: [ScreenVertex<T>],
) -> Bool {
  if clipped.is_empty() or trimmed.any(corner => corner.seam is none) { return false }

  // A polygon that isn't flat has no inside to test, so it keeps its outline.
  normal = flat_normal(polygon) else return false
  turns_around(polygon, normal, middle_of(clipped)) == 0
}

// The average of the vertices. It's in view, and in a flat polygon's plane.
fn middle_of<T: Owned>(outline: [ScreenVertex<T>]) -> Vector {
  require outline.size > 0

  first = outline[0].position
  var sum = Vector.zero()
  for vertex in outline { sum += vertex.position - first }
  first + sum / F64(outline.size)
}

// How many times a flat polygon winds around a point of its plane. One way counts as negative.
fn turns_around<T: Owned>(polygon: [Vertex<T>], normal: Vector, point: Vector) -> Int {
  axis = normal.dominant_axis()
  var turns = 0
  for i, vertex in polygon {
    from = seen_along(axis, vertex.position - point)
    to = seen_along(axis, polygon[following(i, polygon.size)].position - point)
    if from.y <= 0.0 < to.y and passes_on_left(from, to) { turns += 1 }
    if to.y <= 0.0 < from.y and passes_on_left(to, from) { turns -= 1 }
  }

  turns
}

fn seen_along(axis: Axis, v: Vector) -> Vec2<F64> {
  vec2(v.component((axis + 1) % 3), v.component((axis + 2) % 3))
}

// Whether an edge has the origin on its left. Scaling keeps a tiny one's products from vanishing.
fn passes_on_left(from: Vec2<F64>, to: Vec2<F64>) -> Bool {
  (from / from.max_abs_component()).cross(to) > 0.0
}

// How far a flat polygon's vertices may be from its plane, as a share of its size.
const max_warp = 1e-6

// Returns none if the polygon isn't flat, or is all in one line.
fn flat_normal<T: Owned>(polygon: [Vertex<T>]) -> Vector? {
  first = try polygon.first()?.position
  farthest = try polygon.max_by(vertex => (vertex.position - first).max_abs_component())
  size = (farthest.position - first).max_abs_component()
  along = (farthest.position - first) / size

  // The widest triangle on those two vertices gives the plane with the least rounding.
  var widest = Vector.zero()
  for vertex in polygon {
    across = accurate_cross(along, vertex.position - first)
    if across.max_abs_component() > widest.max_abs_component() { widest = across }
  }

  normal = try unit(widest)
  is_flat = polygon.all(vertex => normal.dot(vertex.position - first).abs() <= max_warp * size)
  if is_flat { normal } else { none }
}
