// Why polygons that share an edge get the same cut points on it. What's left of an edge is defined
// here from its two ends alone, and shown not to depend on its direction. `Camera.clip` claims that
// its result has exactly that edge.
part of frustum

data Edge { from: Place, to: Place }

spec fn Edge.reversed(self) -> Edge { Edge { from: @to, to: @from } }

// What's left of an edge inside one plane.
spec fn Camera.trimmed_edge(self, side: Side, edge: Edge) -> Edge? {
  is_from_inside = @clearance(side, edge.from) >= 0.0
  if is_from_inside and @clearance(side, edge.to) >= 0.0 { return edge }
  if not @crosses(side, edge.from, edge.to) { return none }

  cut = @cut(side, edge.from, edge.to).place
  if is_from_inside { Edge { from: edge.from, to: cut } } else { Edge { from: cut, to: edge.to } }
}

// What's left of an edge inside the first `count` planes.
spec fn Camera.edge_after(self, count: Int, edge: Edge) -> Edge? {
  if count <= 0 or count > 6 { return edge }
  @trimmed_edge(Side.all[count - 1], try @edge_after(count - 1, edge))
}

// The ends of the visible part of the edge from a to b.
pub spec fn Camera.visible_ends(self, a: Vector, b: Vector) -> (ScreenPoint, ScreenPoint)? {
  edge = try @edge_after(6, Edge { from: @place(a), to: @place(b) })
  if @contains(edge.from) and @contains(edge.to) {
    (@to_screen(edge.from), @to_screen(edge.to))
  } else {
    none
  }
}

pub proof fn shared_edges_agree(camera: Camera, a: Vector, b: Vector) {
  claim if camera.visible_ends(a, b) is some((from, to)) {
    identical(camera.visible_ends(b, a), some((to, from)))
  }

  direction_is_ignored(camera, 6, Edge { from: camera.place(a), to: camera.place(b) })
}

proof fn direction_is_ignored(camera: Camera, count: Int, edge: Edge) {
  require 0 <= count <= 6

  claim if camera.edge_after(count, edge) is some(rest) {
    identical(camera.edge_after(count, edge.reversed()), some(rest.reversed()))
  }

  if count == 0 { return }
  direction_is_ignored(camera, count - 1, edge)
  side = Side.all[count - 1]
  if camera.edge_after(count - 1, edge) is some(rest) and camera.crosses(side, rest.from, rest.to) {
    cut_ignores_direction(camera, side, rest.from, rest.to)
  }
}

proof fn visible_edge_is_whole(camera: Camera, count: Int, edge: Edge) {
  require 0 <= count <= 6, camera.contains(edge.from), camera.contains(edge.to)

  claim identical(camera.edge_after(count, edge), some(edge))

  if count > 0 { visible_edge_is_whole(camera, count - 1, edge) }
}

spec fn edge_at<T: Owned>(corners: [Corner<T>], i: Int) -> Edge {
  require 0 <= i < corners.size

  Edge { from: corners[i].place, to: corners[following(i, corners.size)].place }
}

spec fn has_edge<T: Owned>(corners: [Corner<T>], edge: Edge) -> Bool {
  any i in 0..corners.size { identical(edge_at(corners, i), edge) }
}

// The same, but without the edge from the last corner back to the first.
spec fn has_inner_edge<T: Owned>(corners: [Corner<T>], edge: Edge) -> Bool {
  any i in 1..corners.size {
    identical(corners[i - 1].place, edge.from) and identical(corners[i].place, edge.to)
  }
}

pub spec fn has_screen_edge<T: Owned>(
  polygon: [ScreenVertex<T>],
  from: ScreenPoint,
  to: ScreenPoint,
) -> Bool {
  any i in 0..polygon.size {
    identical(polygon[i].screen, from) and identical(polygon[following(i, polygon.size)].screen, to)
  }
}

// Whether `after` has what one plane leaves of each edge of `before`.
spec fn Camera.trims_edges<T: Owned>(
  self,
  side: Side,
  before: [Corner<T>],
  after: [Corner<T>],
) -> Bool {
  every i in 0..before.size {
    if @trimmed_edge(side, edge_at(before, i)) is some(rest) { has_edge(after, rest) }
  }
}

// The same, for the first `count` planes.
spec fn Camera.keeps_edges<T: Owned>(
  self,
  count: Int,
  before: [Corner<T>],
  after: [Corner<T>],
) -> Bool {
  every i in 0..before.size {
    if @edge_after(count, edge_at(before, i)) is some(rest) { has_edge(after, rest) }
  }
}

proof fn one_more_side<T: Owned>(
  camera: Camera,
  done: Int,
  first: [Corner<T>],
  before: [Corner<T>],
  after: [Corner<T>],
) {
  require 0 <= done < 6
  require camera.keeps_edges(done, first, before), camera.trims_edges(Side.all[done], before, after)

  claim camera.keeps_edges(done + 1, first, after)
}
