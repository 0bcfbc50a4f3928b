// Why neighbors get identical positions and attributes at a cut, as well as screen points. This
// follows edge_proofs.stet, with whole corners where that has places. They're kept apart because
// these proofs need `blend` to edit nothing and use no ports, and those hold for any `blend`.
part of frustum

// An edge, with all that its ends carry.
data Segment<T: Owned> { from: Corner<T>, to: Corner<T> }

spec fn Segment.reversed<T: Owned + Copy>(self) -> Segment<T> { Segment { from: @to, to: @from } }

spec fn Segment.edge(self) -> Edge { Edge { from: @from.place, to: @to.place } }

spec fn Camera.segment<T: Owned + Copy>(self, a: Vertex<T>, b: Vertex<T>) -> Segment<T> {
  Segment { from: @corner(a), to: @corner(b) }
}

// What's left of a segment inside one plane.
spec fn Camera.trimmed_segment<T: Owned + Copy>(
  self,
  side: Side,
  segment: Segment<T>,
  blend: fn(T, T, F64) -> T,
) -> Segment<T>? {
  is_from_inside = @clearance(side, segment.from.place) >= 0.0
  if is_from_inside and @clearance(side, segment.to.place) >= 0.0 { return segment }
  if not @crosses(side, segment.from.place, segment.to.place) { return none }

  cut = @cut_corner(side, segment.from, segment.to, blend)
  if is_from_inside { Segment { ..segment, to: cut } } else { Segment { ..segment, from: cut } }
}

// What's left of a segment inside the first `count` planes.
spec fn Camera.segment_after<T: Owned + Copy>(
  self,
  count: Int,
  segment: Segment<T>,
  blend: fn(T, T, F64) -> T,
) -> Segment<T>? {
  if count <= 0 or count > 6 { return segment }
  @trimmed_segment(Side.all[count - 1], try @segment_after(count - 1, segment, blend), blend)
}

// The vertices at the ends of the visible part of the edge from a to b.
pub spec fn Camera.visible_vertices<T: Owned + Copy>(
  self,
  a: Vertex<T>,
  b: Vertex<T>,
  blend: fn(T, T, F64) -> T,
) -> (ScreenVertex<T>, ScreenVertex<T>)? {
  rest = try @segment_after(6, @segment(a, b), blend)
  if @contains(rest.from.place) and @contains(rest.to.place) {
    (@finish(rest.from), @finish(rest.to))
  } else {
    none
  }
}

// Whether `to` comes right after `from`, going around the polygon.
pub spec fn has_vertices<T: Owned>(
  polygon: [ScreenVertex<T>],
  from: ScreenVertex<T>,
  to: ScreenVertex<T>,
) -> Bool {
  any i in 0..polygon.size {
    identical(polygon[i], from) and identical(polygon[following(i, polygon.size)], to)
  }
}

// Whether `clipped` has the visible vertices of each of the polygon's edges.
pub spec fn Camera.shows_segments<T: Owned + Copy>(
  self,
  polygon: [Vertex<T>],
  clipped: [ScreenVertex<T>],
  blend: fn(T, T, F64) -> T,
) -> Bool {
  every i in 0..polygon.size {
    if @visible_vertices(polygon[i], polygon[following(i, polygon.size)], blend)
        is some((from, to)) {
      has_vertices(clipped, from, to)
    }
  }
}

// No cracks: if two polygons share an edge that passes through the view, neither is thrown away,
// and both come back with the same two vertices for it.
pub proof fn neighbors_leave_no_crack<T: Owned + Copy>(
  camera: Camera,
  first: [Vertex<T>],
  second: [Vertex<T>],
  i: Int,
  j: Int,
  blend: fn(T, T, F64) -> T,
) {
  require 0 <= i < first.size, 0 <= j < second.size
  require camera.can_measure(first), camera.can_measure(second)

  spec a = first[i]
  spec b = first[following(i, first.size)]
  spec c = second[j]
  spec d = second[following(j, second.size)]
  claim if camera.passes_through_view(a.position, b.position)
      and camera.clip(first, blend) returns ours
      and camera.clip(second, blend) returns theirs {
    camera.visible_vertices(a, b, blend) is some((from, to))
      and has_vertices(ours, from, to)
      and (if identical((c, d), (a, b)) { has_vertices(theirs, from, to) })
      and (if identical((d, c), (a, b)) { has_vertices(theirs, to, from) })
  }

  if not camera.passes_through_view(a.position, b.position) { return }
  shared_vertices_agree(camera, a, b, blend)
  passing_ignores_direction(camera, a.position, b.position)
  segment_follows_edge(camera, 6, camera.segment(a, b), blend)
  outlasting_edge_remains(camera, 6, camera.segment(a, b).edge())
}

proof fn segment_follows_edge<T: Owned + Copy>(
  camera: Camera,
  count: Int,
  segment: Segment<T>,
  blend: fn(T, T, F64) -> T,
) {
  require 0 <= count <= 6

  claim if camera.edge_after(count, segment.edge()) is some(edge) {
    camera.segment_after(count, segment, blend) is some(rest) and identical(rest.edge(), edge)
  }

  if count > 0 { segment_follows_edge(camera, count - 1, segment, blend) }
}

pub proof fn shared_vertices_agree<T: Owned + Copy>(
  camera: Camera,
  a: Vertex<T>,
  b: Vertex<T>,
  blend: fn(T, T, F64) -> T,
) {
  claim if camera.visible_vertices(a, b, blend) is some((from, to)) {
    identical(camera.visible_vertices(b, a, blend), some((to, from)))
  }

  segment_ignores_direction(camera, 6, camera.segment(a, b), blend)
}

proof fn segment_ignores_direction<T: Owned + Copy>(
  camera: Camera,
  count: Int,
  segment: Segment<T>,
  blend: fn(T, T, F64) -> T,
) {
  require 0 <= count <= 6

  claim if camera.segment_after(count, segment, blend) is some(rest) {
    identical(camera.segment_after(count, segment.reversed(), blend), some(rest.reversed()))
  }

  if count == 0 { return }
  segment_ignores_direction(camera, count - 1, segment, blend)
}

proof fn visible_segment_is_whole<T: Owned + Copy>(
  camera: Camera,
  count: Int,
  segment: Segment<T>,
  blend: fn(T, T, F64) -> T,
) {
  require 0 <= count <= 6, camera.contains(segment.from.place), camera.contains(segment.to.place)

  claim identical(camera.segment_after(count, segment, blend), some(segment))

  if count > 0 { visible_segment_is_whole(camera, count - 1, segment, blend) }
}

// A corner without its seam, which depends on the rest of its polygon.
spec fn Corner.bare<T: Owned + Copy>(self) -> Corner<T> { Corner { ..self, seam: none } }

spec fn segment_at<T: Owned + Copy>(corners: [Corner<T>], i: Int) -> Segment<T> {
  require 0 <= i < corners.size

  Segment { from: corners[i].bare(), to: corners[following(i, corners.size)].bare() }
}

spec fn has_segment<T: Owned + Copy>(corners: [Corner<T>], segment: Segment<T>) -> Bool {
  any i in 0..corners.size {
    corners[i].seam is none and identical(segment_at(corners, i), segment)
  }
}

// The same, but without the segment from the last corner back to the first.
spec fn has_inner_segment<T: Owned + Copy>(corners: [Corner<T>], segment: Segment<T>) -> Bool {
  any i in 1..corners.size {
    corners[i - 1].seam is none
      and identical(corners[i - 1], segment.from)
      and identical(corners[i].bare(), segment.to)
  }
}

// Whether `after` has what one plane leaves of each segment of `before`.
spec fn Camera.trims_segments<T: Owned + Copy>(
  self,
  side: Side,
  before: [Corner<T>],
  after: [Corner<T>],
  blend: fn(T, T, F64) -> T,
) -> Bool {
  every i in 0..before.size {
    if before[i].seam is none
        and @trimmed_segment(side, segment_at(before, i), blend) is some(rest) {
      has_segment(after, rest)
    }
  }
}

// The same, for the first `count` planes.
spec fn Camera.keeps_segments<T: Owned + Copy>(
  self,
  count: Int,
  before: [Corner<T>],
  after: [Corner<T>],
  blend: fn(T, T, F64) -> T,
) -> Bool {
  every i in 0..before.size {
    if @segment_after(count, segment_at(before, i), blend) is some(rest) {
      has_segment(after, rest)
    }
  }
}

// This is `has_trimmed_edges` for segments.
spec fn Camera.has_trimmed_segments<T: Owned + Copy>(
  self,
  side: Side,
  corners: [Corner<T>],
  done: Int,
  kept: [Corner<T>],
  blend: fn(T, T, F64) -> T,
) -> Bool {
  require done <= corners.size

  every j in 0..done {
    if corners[j].seam is none
        and @trimmed_segment(side, segment_at(corners, j), blend) is some(rest) {
      if j == done - 1 and @clearance(side, segment_at(corners, j).to.place) >= 0.0 {
        kept.size > 0 and identical(kept[kept.size - 1], rest.from)
      } else {
        has_inner_segment(kept, rest)
      }
    }
  }
}

// Whether a first corner that's inside the plane is first in `kept`, once its edge is done.
spec fn Camera.starts_at_first_corner<T: Owned + Copy>(
  self,
  side: Side,
  corners: [Corner<T>],
  done: Int,
  kept: [Corner<T>],
) -> Bool {
  require done <= corners.size

  if done > 0 and @clearance(side, corners[0].place) >= 0.0 {
    kept.size > 0 and identical(kept[0].bare(), corners[0].bare())
  }
}

proof fn whole_segments_are_shown<T: Owned + Copy>(
  camera: Camera,
  polygon: [Vertex<T>],
  whole: [ScreenVertex<T>],
  blend: fn(T, T, F64) -> T,
) {
  require whole.size == polygon.size
  require every i, vertex in polygon {
    camera.sees(vertex.position) and identical(whole[i], camera.finish(camera.corner(vertex)))
  }

  claim camera.shows_segments(polygon, whole, blend)

  prove every i in 0..polygon.size {
    identical(
      camera.visible_vertices(polygon[i], polygon[following(i, polygon.size)], blend),
      some((whole[i], whole[following(i, whole.size)])),
    )
  } by {
    visible_segment_is_whole(
      camera,
      6,
      camera.segment(polygon[i], polygon[following(i, polygon.size)]),
      blend,
    )
  }
}

proof fn trimmed_segments_are_shown<T: Owned + Copy>(
  camera: Camera,
  polygon: [Vertex<T>],
  untrimmed: [Corner<T>],
  trimmed: [Corner<T>],
  clipped: [ScreenVertex<T>],
  blend: fn(T, T, F64) -> T,
) {
  require untrimmed.size == polygon.size, clipped.size == trimmed.size
  require every i, vertex in polygon { identical(untrimmed[i], camera.corner(vertex)) }
  require trimmed.size == 0 or camera.keeps_segments(6, untrimmed, trimmed, blend)
  require every i, corner in trimmed {
    camera.contains(corner.place) and identical(clipped[i], camera.finish(corner))
  }

  claim clipped.size == 0 or camera.shows_segments(polygon, clipped, blend)

  prove every i in 0..polygon.size {
    identical(
      segment_at(untrimmed, i),
      camera.segment(polygon[i], polygon[following(i, polygon.size)]),
    )
  }
}
