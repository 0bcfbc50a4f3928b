// Clipping polygons to the view, one plane after another (Sutherland and Hodgman's method).
part of frustum

pub data Vertex<T: Owned> { position: Vector, attributes: T }

pub data ScreenVertex<T: Owned> { position: Vector, attributes: T, screen: ScreenPoint }

// `bad_vertex` holds the vertex's index.
pub type PolygonError = too_few_vertices | bad_vertex(Int)

PolygonError is Shown {
  fn text(self) -> Text {
    match self {
      :too_few_vertices => "a polygon needs at least three vertices"
      :bad_vertex(index) => "the coordinates of vertex {index} must be within 1e100 of 0"
    }
  }
}

// Returns the visible part of a polygon, with its vertices going around the same way. That has at
// least three vertices, or else none.
//
// `blend(a, b, t)` returns the attributes at the fraction `t` of the way from a to b, measured in
// the world. Polygons that share an edge make the same calls for it.
pub fn Camera.clip<T: Owned + Copy>(
  self,
  polygon: [Vertex<T>],
  blend: fn(T, T, F64) -> T,
) -> List<ScreenVertex<T>> fails PolygonError {
  claim fails == (polygon.size < 3 or polygon.any(vertex => not is_in_range(vertex.position)))
  claim if succeeds { result.size == 0 or result.size >= 3 }

  // A polygon wholly in view comes back unchanged.
  claim if succeeds and polygon.all(vertex => @sees(vertex.position)) {
    result.size == polygon.size and every i, vertex in polygon {
      identical(result[i].position, vertex.position)
        and identical(result[i].attributes, vertex.attributes)
        and identical(some(result[i].screen), @project(vertex.position))
    }
  }

  // Nothing behind the camera is given a screen position.
  claim if succeeds {
    every vertex in result { 0.0 <= @setup.near <= vertex.screen.depth <= @setup.far }
  }

  claim if succeeds {
    every vertex in result { not @forward.dot(vertex.position - @setup.eye) < 0.0 }
  }

  claim if succeeds and polygon.all(vertex => @forward.dot(vertex.position - @setup.eye) < 0.0) {
    result.is_empty()
  }

  // What's left of each edge depends only on its ends, and so is the same in a neighbor.
  claim if succeeds and not result.is_empty() { @shows_edges(polygon, result) }

  // That goes for the positions and the attributes at its ends too.
  claim if succeeds and not result.is_empty() { @shows_segments(polygon, result, blend) }

  // A polygon isn't thrown away if one of its edges passes through the view,
  claim if succeeds and @can_measure(polygon) and @has_edge_in_view(polygon) { result.size >= 3 }

  // or if one of its vertices is in view and on none of the planes.
  claim if succeeds and @can_measure(polygon) {
    every vertex in polygon {
      if @is_well_inside(@place(vertex.position)) { result.size >= 3 }
    }
  }

  if polygon.size < 3 { fail :too_few_vertices }
  if polygon.find_where(vertex => not is_in_range(vertex.position)) is some(index) {
    fail :bad_vertex(index)
  }

  // Most of a scene's polygons are wholly in or wholly out, and need no working lists.
  if polygon.all(vertex => @sees(vertex.position)) {
    whole = polygon.map(vertex => @finish(@corner(vertex)))
    proof whole_edges_are_shown(self, polygon, whole)
    proof whole_segments_are_shown(self, polygon, whole, blend)
    return whole
  }

  if @is_outside_one_plane(polygon) { return [] }

  corners = polygon.map(vertex => @corner(vertex))
  spec untrimmed = corners
  proof corners_enter_view(self, polygon, untrimmed)

  trimmed = @trim_to_view(corners, blend)
  proof entering_edge_is_kept(self, untrimmed, trimmed)

  clipped = trimmed.map(corner => @finish(corner))
  if only_goes_around(polygon, trimmed, clipped) { return [] }

  proof trimmed_edges_are_shown(self, polygon, untrimmed, trimmed, clipped)
  proof trimmed_segments_are_shown(self, polygon, untrimmed, trimmed, clipped, blend)
  clipped
}

// The index of the next vertex around a polygon.
fn following(index: Int, size: Int) -> Int {
  proved require 0 <= index < size

  if index + 1 == size { 0 } else { index + 1 }
}

fn Camera.trim_to_view<T: Owned + Copy>(
  self,
  take corners: List<Corner<T>>,
  blend: fn(T, T, F64) -> T,
) -> List<Corner<T>> {
  proved require corners.size >= 3 and every corner in corners { corner.seam is none }

  claim result.size == 0 or result.size >= 3
  claim every corner in result { @contains(corner.place) }
  claim if @are_in_place(old corners) { @are_in_place(result) }
  claim result.size == 0 or @keeps_edges(6, old corners, result)
  claim result.size == 0 or @keeps_segments(6, old corners, result, blend)
  claim if has_no_nan(old corners) and @enters_view(old corners) { result.size >= 3 }

  for done, side in Side.all {
    // No pass undoes an earlier one.
    invariant corners.size >= 3 and every corner in corners { @passes(done, corner.place) }
    invariant @keeps_edges(done, old corners, corners)

    // What's left of each edge carries attributes that came from its own two ends alone.
    invariant @keeps_segments(done, old corners, corners, blend)
    invariant if has_no_nan(old corners) { has_no_nan(corners) }

    // An edge that enters the view has an end past this plane, so `trim` leaves three corners.
    prove if @enters_view(old corners) {
      any corner in corners { @clearance(side, corner.place) > 0.0 }
    }

    if not corners.all(corner => @clearance(side, corner.place) >= 0.0) {
      corners = @trim(side, corners, blend)
    }

    // The polygon missed the view or only touched it.
    if corners.size < 3 { return [] }
  }

  // Few polygons have a spur, and looking for one is cheaper than making another list.
  if not has_spur(corners) { return corners }

  outline = without_spurs(corners)
  proof edges_outlast_spurs(self, old corners, corners, outline)
  proof segments_outlast_spurs(self, old corners, corners, outline, blend)
  outline
}

fn Camera.is_outside_one_plane<T: Owned>(self, polygon: [Vertex<T>]) -> Bool {
  claim if polygon.all(vertex => @place(vertex.position).depth < 0.0) { result }

  Side.all.any(side => polygon.all(vertex => @clearance(side, @place(vertex.position)) < 0.0))
}

// A vertex while its polygon is being trimmed. Only the user's own vertices have a position.
data Corner<T: Owned> {
  place: Place,
  position: Vector?,
  attributes: T,
  // The plane that the outline follows to the next corner, or none if it follows the polygon's
  // edge.
  seam: Side? = none,
}

// Whether a corner that has a position has that position's place.
spec fn Camera.is_in_place<T: Owned>(self, corner: Corner<T>) -> Bool {
  if corner.position is some(position) { identical(corner.place, @place(position)) }
}

spec fn Camera.are_in_place<T: Owned>(self, corners: [Corner<T>]) -> Bool {
  every corner in corners { @is_in_place(corner) }
}

fn Camera.corner<T: Owned + Copy>(self, vertex: Vertex<T>) -> Corner<T> {
  Corner {
    place: @place(vertex.position),
    position: vertex.position,
    attributes: vertex.attributes,
  }
}

// Removes what's outside one plane. What becomes of an edge depends only on its two ends.
fn Camera.trim<T: Owned + Copy>(
  self,
  side: Side,
  corners: [Corner<T>],
  blend: fn(T, T, F64) -> T,
) -> List<Corner<T>> {
  proved require every corner in corners { @passes(Int(side), corner.place) }

  claim every corner in result { @passes(Int(side) + 1, corner.place) }
  claim @trims_edges(side, corners, result)
  claim @trims_segments(side, corners, result, blend)
  claim if has_no_nan(corners) { has_no_nan(result) }
  claim if @are_in_place(corners) { @are_in_place(result) }

  // A corner that's past the plane is kept, along with a neighbor or a cut on each side of it.
  claim if has_no_nan(corners) and corners.size >= 3 {
    every corner in corners {
      if @clearance(side, corner.place) > 0.0 { result.size >= 3 }
    }
  }

  var kept = List<Corner<T>>()
  kept.reserve(corners.size + 1)
  for i, corner in corners {
    // The edges before this one have each left their part, with all that its ends carry.
    invariant @has_trimmed_edges(side, corners, i, kept)
    invariant @has_trimmed_segments(side, corners, i, kept, blend)

    // The last edge will end at the first corner, if that's inside.
    invariant @starts_at_first_corner(side, corners, i, kept)

    // Those edges have left their share of the three corners that are due to one past the plane.
    invariant @has_kept_enough(side, corners, i, kept.size)

    next = corners[following(i, corners.size)]
    spec size_before = kept.size
    is_cut = @crosses(side, corner.place, next.place)

    // If the next corner is outside, a seam starts at the last one that this edge leaves.
    seam = if @clearance(side, next.place) >= 0.0 { corner.seam } else { some(side) }
    if @clearance(side, corner.place) >= 0.0 {
      kept.push(Corner { ..corner, seam: if is_cut { corner.seam } else { seam } })
    }

    if is_cut {
      kept.push(Corner { ..@cut_corner(side, corner, next, blend), seam })
    }

    proof edge_adds_its_share(self, side, corners, i, kept.size - size_before)
  }

  kept
}

fn Camera.cut_corner<T: Owned + Copy>(
  self,
  side: Side,
  a: Corner<T>,
  b: Corner<T>,
  blend: fn(T, T, F64) -> T,
) -> Corner<T> {
  cut = @cut(side, a.place, b.place)
  attributes = if cut.is_from_b {
    blend(b.attributes, a.attributes, cut.fraction)
  } else {
    blend(a.attributes, b.attributes, cut.fraction)
  }

  Corner { place: cut.place, position: none, attributes }
}

fn Camera.finish<T: Owned + Copy>(self, take corner: Corner<T>) -> ScreenVertex<T> {
  proved require @contains(corner.place)

  claim if @is_in_place(corner) { not @forward.dot(result.position - @setup.eye) < 0.0 }

  screen = @to_screen(corner.place)
  position = corner.position else @cut_position(screen)
  ScreenVertex { position, attributes: take corner.attributes, screen }
}

// A cut's position comes from its screen point. Blending the ends of a very long edge could put it
// far behind the camera.
fn Camera.cut_position(self, screen: ScreenPoint) -> Vector {
  claim not @forward.dot(result - @setup.eye) < 0.0

  position = @to_world(screen)
  from_eye = position - @setup.eye
  depth = @forward.dot(from_eye)
  if depth >= 0.0 { return position }

  // The cut is level with the eye, or nearly, and rounding has left it just behind.
  rounding = F64.epsilon() * (8.0 * from_eye.max_abs_component() + position.max_abs_component())
  moved = position + @forward * (rounding - depth)

  // That step only falls short if it underflows, and then the eye itself is within 1e-300.
  if @forward.dot(moved - @setup.eye) >= 0.0 { moved } else { @setup.eye }
}
