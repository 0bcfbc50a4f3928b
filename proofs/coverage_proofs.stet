// Why a polygon that reaches into the view isn't thrown away. At each plane, one of its corners is
// strictly inside, and that alone leaves three corners.
part of frustum

// Whether measuring the vertices gives numbers, and no NaN from an overflow. `max_magnitude` is
// there to ensure it, but the prover doesn't follow floats that large, so that part is only tested.
pub spec fn Camera.can_measure<T: Owned>(self, polygon: [Vertex<T>]) -> Bool {
  every vertex in polygon { @place(vertex.position).has_no_nan() }
}

// Whether the edge from a to b has a visible part, which doesn't just touch a plane or lie in one.
pub spec fn Camera.passes_through_view(self, a: Vector, b: Vector) -> Bool {
  edge = Edge { from: @place(a), to: @place(b) }
  @outlasts_planes(edge) and every side: Side { @reaches_inside(side, edge) }
}

pub spec fn Camera.has_edge_in_view<T: Owned>(self, polygon: [Vertex<T>]) -> Bool {
  any i in 0..polygon.size {
    @passes_through_view(polygon[i].position, polygon[following(i, polygon.size)].position)
  }
}

spec fn Camera.is_well_inside(self, place: Place) -> Bool {
  @setup.near < place.depth < @setup.far
    and place.left > 0.0
    and place.right > 0.0
    and place.top > 0.0
    and place.bottom > 0.0
}

spec fn Camera.reaches_inside(self, side: Side, edge: Edge) -> Bool {
  @clearance(side, edge.from) > 0.0 or @clearance(side, edge.to) > 0.0
}

// Whether what the earlier planes leave of an edge always reaches inside the next one.
spec fn Camera.outlasts_planes(self, edge: Edge) -> Bool {
  every side: Side {
    @edge_after(Int(side), edge) is some(rest) and @reaches_inside(side, rest)
  }
}

spec fn Camera.enters_view<T: Owned>(self, corners: [Corner<T>]) -> Bool {
  any i in 0..corners.size { @outlasts_planes(edge_at(corners, i)) }
}

spec fn Place.has_no_nan(self) -> Bool {
  not (@left.is_nan() or @right.is_nan() or @top.is_nan() or @bottom.is_nan() or @depth.is_nan())
}

spec fn has_no_nan<T: Owned>(corners: [Corner<T>]) -> Bool {
  every corner in corners { corner.place.has_no_nan() }
}

// How many corners the first `done` edges leave, of the three that are due to the corner at
// `inside`. A neighbor that's outside the plane is replaced by a cut.
spec fn Camera.kept_around<T: Owned>(
  self,
  side: Side,
  corners: [Corner<T>],
  inside: Int,
  done: Int,
) -> Int {
  require 0 <= inside < corners.size

  before = if inside == 0 { corners.size - 1 } else { inside - 1 }
  next = following(inside, corners.size)
  after = if @clearance(side, corners[next].place) >= 0.0 { next } else { inside }
  (if before < done { 1 } else { 0 })
    + (if inside < done { 1 } else { 0 })
    + (if after < done { 1 } else { 0 })
}

// Whether `count` corners are as many as the first `done` edges owe to any that's past the plane.
spec fn Camera.has_kept_enough<T: Owned>(
  self,
  side: Side,
  corners: [Corner<T>],
  done: Int,
  count: Int,
) -> Bool {
  if has_no_nan(corners) and corners.size >= 3 {
    every j in 0..corners.size {
      if @clearance(side, corners[j].place) > 0.0 { count >= @kept_around(side, corners, j, done) }
    }
  }
}

// One edge leaves at least as many corners as `kept_around` counts for it.
proof fn edge_adds_its_share<T: Owned>(
  camera: Camera,
  side: Side,
  corners: [Corner<T>],
  i: Int,
  added: Int,
) {
  require 0 <= i < corners.size
  require added
    == (if camera.clearance(side, corners[i].place) >= 0.0 { 1 } else { 0 })
      + (if camera.crosses(side, corners[i].place, corners[following(i, corners.size)].place) {
        1
      } else {
        0
      })

  claim if has_no_nan(corners) and corners.size >= 3 {
    every j in 0..corners.size {
      if camera.clearance(side, corners[j].place) > 0.0 {
        camera.kept_around(side, corners, j, i + 1)
          <= camera.kept_around(side, corners, j, i) + added
      }
    }
  }
}

// An edge that starts well inside the view keeps that end.
proof fn inner_end_is_kept(camera: Camera, count: Int, edge: Edge) {
  require 0 <= count <= 6, camera.is_well_inside(edge.from), edge.to.has_no_nan()

  claim camera.edge_after(count, edge) is some(rest)
    and identical(rest.from, edge.from)
    and rest.to.has_no_nan()
    and camera.passes(count, rest.to)

  if count > 0 { inner_end_is_kept(camera, count - 1, edge) }
}

proof fn inner_end_outlasts_planes(camera: Camera, edge: Edge) {
  require camera.is_well_inside(edge.from), edge.to.has_no_nan()

  claim camera.outlasts_planes(edge)

  prove every side: Side {
    camera.edge_after(Int(side), edge) is some(rest) and camera.reaches_inside(side, rest)
  } by {
    inner_end_is_kept(camera, Int(side), edge)
  }
}

proof fn corners_enter_view<T: Owned>(camera: Camera, polygon: [Vertex<T>], corners: [Corner<T>]) {
  require corners.size == polygon.size
  require every i, vertex in polygon { identical(corners[i].place, camera.place(vertex.position)) }

  claim if camera.can_measure(polygon) { has_no_nan(corners) }
  claim if camera.has_edge_in_view(polygon) { camera.enters_view(corners) }
  claim every vertex in polygon {
    if camera.can_measure(polygon) and camera.is_well_inside(camera.place(vertex.position)) {
      camera.enters_view(corners)
    }
  }

  prove every i in 0..polygon.size {
    identical(edge_at(corners, i), Edge {
      from: camera.place(polygon[i].position),
      to: camera.place(polygon[following(i, polygon.size)].position),
    })
  }

  prove every i in 0..polygon.size {
    if camera.can_measure(polygon) and camera.is_well_inside(camera.place(polygon[i].position)) {
      camera.outlasts_planes(edge_at(corners, i))
    }
  } by {
    inner_end_outlasts_planes(camera, edge_at(corners, i))
  }
}

// What's left of an edge that outlasts the planes is inside them.
proof fn outlasting_edge_remains(camera: Camera, count: Int, edge: Edge) {
  require 0 <= count <= 6, camera.outlasts_planes(edge)
  require edge.from.has_no_nan(), edge.to.has_no_nan()

  claim camera.edge_after(count, edge) is some(rest)
    and rest.from.has_no_nan()
    and rest.to.has_no_nan()
    and camera.passes(count, rest.from)
    and camera.passes(count, rest.to)

  if count == 0 { return }
  outlasting_edge_remains(camera, count - 1, edge)
  side = Side.all[count - 1]
  prove camera.edge_after(Int(side), edge) is some(rest) and camera.reaches_inside(side, rest)
}

// So the outline of a polygon that has such an edge isn't all seams.
proof fn entering_edge_is_kept<T: Owned>(
  camera: Camera,
  untrimmed: [Corner<T>],
  trimmed: [Corner<T>],
) {
  claim if has_no_nan(untrimmed)
      and camera.enters_view(untrimmed)
      and camera.keeps_edges(6, untrimmed, trimmed) {
    any corner in trimmed { corner.seam is none }
  }

  prove every i in 0..untrimmed.size {
    if has_no_nan(untrimmed) and camera.outlasts_planes(edge_at(untrimmed, i)) {
      camera.edge_after(6, edge_at(untrimmed, i)) is not none
    }
  } by {
    outlasting_edge_remains(camera, 6, edge_at(untrimmed, i))
  }
}

proof fn passing_ignores_direction(camera: Camera, a: Vector, b: Vector) {
  require camera.passes_through_view(a, b)

  claim camera.passes_through_view(b, a)

  edge = Edge { from: camera.place(a), to: camera.place(b) }
  prove every side: Side {
    camera.edge_after(Int(side), edge.reversed()) is some(rest)
      and camera.reaches_inside(side, rest)
  } by {
    direction_is_ignored(camera, Int(side), edge)
  }
}
