// Why polygons that share an edge get the same cut points on it. What's left of an edge is defined
// here from its two ends alone, and shown not to depend on its direction. `Camera.clip` claims that
// its result has exactly that edge.
part of frustum

data Edge { from: Place, to: Place }

spec fn Edge.reversed(self) -> Edge { Edge { from: @to, to: @from } }

// What's left of an edge inside one plane.
spec fn Camera.trimmed_edge(self, side: Side, edge: Edge) -> Edge? {
  is_from_inside = @clearance(side, edge.from) >= 0.0
  if is_from_inside and @clearance(side, edge.to) >= 0.0 { return edge }
  if not @crosses(side, edge.from, edge.to) { return none }

  cut = @cut(side, edge.from, edge.to).place
  if is_from_inside { Edge { from: edge.from, to: cut } } else { Edge { from: cut, to: edge.to } }
}

// What's left of an edge inside the first `count` planes.
spec fn Camera.edge_after(self, count: Int, edge: Edge) -> Edge? {
  if count <= 0 or count > 6 { return edge }
  @trimmed_edge(Side.all[count - 1], try @edge_after(count - 1, edge))
}

// The ends of the visible part of the edge from a to b.
pub spec fn Camera.visible_ends(self, a: Vector, b: Vector) -> (ScreenPoint, ScreenPoint)? {
  edge = try @edge_after(6, Edge { from: @place(a), to: @place(b) })
  if @contains(edge.from) and @contains(edge.to) {
    (@to_screen(edge.from), @to_screen(edge.to))
  } else {
    none
  }
}

// Whether `clipped` has the visible part of each of the polygon's edges.
pub spec fn Camera.shows_edges<T: Owned>(
  self,
  polygon: [Vertex<T>],
  clipped: [ScreenVertex<T>],
) -> Bool {
  every i in 0..polygon.size {
    if @visible_ends(polygon[i].position, polygon[following(i, polygon.size)].position)
        is some((from, to)) {
      has_screen_edge(clipped, from, to)
    }
  }
}

pub proof fn shared_edges_agree(camera: Camera, a: Vector, b: Vector) {
  claim if camera.visible_ends(a, b) is some((from, to)) {
    identical(camera.visible_ends(b, a), some((to, from)))
  }

  direction_is_ignored(camera, 6, Edge { from: camera.place(a), to: camera.place(b) })
}

proof fn direction_is_ignored(camera: Camera, count: Int, edge: Edge) {
  require 0 <= count <= 6

  claim if camera.edge_after(count, edge) is some(rest) {
    identical(camera.edge_after(count, edge.reversed()), some(rest.reversed()))
  }

  if count == 0 { return }
  direction_is_ignored(camera, count - 1, edge)
}

proof fn visible_edge_is_whole(camera: Camera, count: Int, edge: Edge) {
  require 0 <= count <= 6, camera.contains(edge.from), camera.contains(edge.to)

  claim identical(camera.edge_after(count, edge), some(edge))

  if count > 0 { visible_edge_is_whole(camera, count - 1, edge) }
}

spec fn edge_at<T: Owned>(corners: [Corner<T>], i: Int) -> Edge {
  require 0 <= i < corners.size

  Edge { from: corners[i].place, to: corners[following(i, corners.size)].place }
}

// Whether an outline has this edge, and not just a seam in the same place.
spec fn has_edge<T: Owned>(corners: [Corner<T>], edge: Edge) -> Bool {
  any i in 0..corners.size {
    corners[i].seam is none and identical(edge_at(corners, i), edge)
  }
}

// The same, but without the edge from the last corner back to the first.
spec fn has_inner_edge<T: Owned>(corners: [Corner<T>], edge: Edge) -> Bool {
  any i in 1..corners.size {
    corners[i - 1].seam is none
      and identical(corners[i - 1].place, edge.from)
      and identical(corners[i].place, edge.to)
  }
}

pub spec fn has_screen_edge<T: Owned>(
  polygon: [ScreenVertex<T>],
  from: ScreenPoint,
  to: ScreenPoint,
) -> Bool {
  any i in 0..polygon.size {
    identical(polygon[i].screen, from) and identical(polygon[following(i, polygon.size)].screen, to)
  }
}

// Whether `after` has what one plane leaves of each edge of `before`.
spec fn Camera.trims_edges<T: Owned>(
  self,
  side: Side,
  before: [Corner<T>],
  after: [Corner<T>],
) -> Bool {
  every i in 0..before.size {
    if before[i].seam is none and @trimmed_edge(side, edge_at(before, i)) is some(rest) {
      has_edge(after, rest)
    }
  }
}

// The same, for the first `count` planes.
spec fn Camera.keeps_edges<T: Owned>(
  self,
  count: Int,
  before: [Corner<T>],
  after: [Corner<T>],
) -> Bool {
  every i in 0..before.size {
    if @edge_after(count, edge_at(before, i)) is some(rest) { has_edge(after, rest) }
  }
}

// Whether `kept` has what one plane leaves of the first `done` edges. If the last of those ends
// inside, only its start is there yet, since the next edge adds that end.
spec fn Camera.has_trimmed_edges<T: Owned>(
  self,
  side: Side,
  corners: [Corner<T>],
  done: Int,
  kept: [Corner<T>],
) -> Bool {
  require done <= corners.size

  every j in 0..done {
    if corners[j].seam is none and @trimmed_edge(side, edge_at(corners, j)) is some(rest) {
      if j == done - 1 and @clearance(side, edge_at(corners, j).to) >= 0.0 {
        kept.size > 0
          and kept[kept.size - 1].seam is none
          and identical(kept[kept.size - 1].place, rest.from)
      } else {
        has_inner_edge(kept, rest)
      }
    }
  }
}

proof fn whole_edges_are_shown<T: Owned>(
  camera: Camera,
  polygon: [Vertex<T>],
  whole: [ScreenVertex<T>],
) {
  require whole.size == polygon.size
  require every i, vertex in polygon {
    camera.sees(vertex.position)
      and identical(some(whole[i].screen), camera.project(vertex.position))
  }

  claim camera.shows_edges(polygon, whole)

  prove every i in 0..polygon.size {
    identical(
      camera.visible_ends(polygon[i].position, polygon[following(i, polygon.size)].position),
      some((whole[i].screen, whole[following(i, whole.size)].screen)),
    )
  } by {
    visible_edge_is_whole(camera, 6, Edge {
      from: camera.place(polygon[i].position),
      to: camera.place(polygon[following(i, polygon.size)].position),
    })
  }
}

proof fn trimmed_edges_are_shown<T: Owned>(
  camera: Camera,
  polygon: [Vertex<T>],
  untrimmed: [Corner<T>],
  trimmed: [Corner<T>],
  clipped: [ScreenVertex<T>],
) {
  require untrimmed.size == polygon.size, clipped.size == trimmed.size
  require every i, vertex in polygon {
    identical(untrimmed[i].place, camera.place(vertex.position))
  }

  require trimmed.size == 0 or camera.keeps_edges(6, untrimmed, trimmed)
  require every i, corner in trimmed {
    camera.contains(corner.place) and identical(clipped[i].screen, camera.to_screen(corner.place))
  }

  claim clipped.size == 0 or camera.shows_edges(polygon, clipped)

  prove every i in 0..polygon.size {
    identical(edge_at(untrimmed, i), Edge {
      from: camera.place(polygon[i].position),
      to: camera.place(polygon[following(i, polygon.size)].position),
    })
  }
}
