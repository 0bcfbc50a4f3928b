// Whether a polygon with no edge in view covers the view, or only goes around it.
//
// Trimming leaves such a polygon nothing but seams, and those that go around should all be spurs.
// But where its plane holds an edge or a corner of the view, rounding decides which planes make the
// seams, and some are left over. The polygon has either all of its plane that's in view or none of
// it, so one point there settles which.
part of frustum

// The average of the vertices. It's in view, and in a flat polygon's plane.
fn middle_of<T: Owned>(outline: [ScreenVertex<T>]) -> Vector {
  require outline.size > 0

  first = outline[0].position
  var sum = Vector.zero()
  for vertex in outline { sum += vertex.position - first }
  first + sum / F64(outline.size)
}

// Whether a polygon is flat, and doesn't wind around this point of its plane.
fn leaves_out<T: Owned>(polygon: [Vertex<T>], point: Vector) -> Bool {
  normal = flat_normal(polygon) else return false
  axis = normal.dominant_axis()
  var turns = 0
  for i, vertex in polygon {
    from = seen_along(axis, vertex.position - point)
    to = seen_along(axis, polygon[following(i, polygon.size)].position - point)
    if from.y <= 0.0 < to.y and passes_on_left(from, to) { turns += 1 }
    if to.y <= 0.0 < from.y and passes_on_left(to, from) { turns -= 1 }
  }

  turns == 0
}

fn seen_along(axis: Axis, v: Vector) -> Vec2<F64> {
  vec2(v.component((axis + 1) % 3), v.component((axis + 2) % 3))
}

// Whether an edge has the origin on its left. Scaling keeps a tiny one's products from vanishing.
fn passes_on_left(from: Vec2<F64>, to: Vec2<F64>) -> Bool {
  (from / from.max_abs_component()).cross(to) > 0.0
}

// How far a flat polygon's vertices may be from its plane, as a share of its size.
const max_warp = 1e-6

// Returns none if the polygon isn't flat, or is all in one line.
fn flat_normal<T: Owned>(polygon: [Vertex<T>]) -> Vector? {
  first = try polygon.first()?.position
  farthest = try polygon.max_by(vertex => (vertex.position - first).max_abs_component())
  size = (farthest.position - first).max_abs_component()
  along = (farthest.position - first) / size

  // The widest triangle on those two vertices gives the plane with the least rounding.
  var widest = Vector.zero()
  for vertex in polygon {
    across = accurate_cross(along, vertex.position - first)
    if across.max_abs_component() > widest.max_abs_component() { widest = across }
  }

  normal = try unit(widest)
  is_flat = polygon.all(vertex => normal.dot(vertex.position - first).abs() <= max_warp * size)
  if is_flat { normal } else { none }
}
