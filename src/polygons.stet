// Clipping polygons to the view. One that's neither wholly in view nor wholly outside a plane is
// trimmed, and the corners that are left are finished as vertices on the screen.
part of frustum

pub data Vertex<T: Owned> { position: Vector, attributes: T }

pub data ScreenVertex<T: Owned> { position: Vector, attributes: T, screen: ScreenPoint }

// `bad_vertex` holds the vertex's index.
pub type PolygonError = too_few_vertices | bad_vertex(Int)

PolygonError is Shown {
  fn text(self) -> Text {
    match self {
      :too_few_vertices => "a polygon needs at least three vertices"
      :bad_vertex(index) => "the coordinates of vertex {index} must be within 1e100 of 0"
    }
  }
}

// Returns the visible part of a polygon, with its vertices going around the same way. That has at
// least three vertices, or else none.
//
// `blend(a, b, t)` returns the attributes at the fraction `t` of the way from a to b, measured in
// the world. Polygons that share an edge make the same calls for it.
pub fn Camera.clip<T: Owned + Copy>(
  self,
  polygon: [Vertex<T>],
  blend: fn(T, T, F64) -> T,
) -> List<ScreenVertex<T>> fails PolygonError {
  claim fails == (polygon.size < 3 or polygon.any(vertex => not is_in_range(vertex.position)))
  claim if succeeds { result.size == 0 or result.size >= 3 }

  // A polygon wholly in view comes back unchanged.
  claim if succeeds and polygon.all(vertex => @sees(vertex.position)) {
    result.size == polygon.size and every i, vertex in polygon {
      identical(result[i].position, vertex.position)
        and identical(result[i].attributes, vertex.attributes)
        and identical(some(result[i].screen), @project(vertex.position))
    }
  }

  // Nothing behind the camera is given a screen position.
  claim if succeeds {
    every vertex in result { 0.0 <= @setup.near <= vertex.screen.depth <= @setup.far }
  }

  claim if succeeds {
    every vertex in result { not @forward.dot(vertex.position - @setup.eye) < 0.0 }
  }

  claim if succeeds and polygon.all(vertex => @forward.dot(vertex.position - @setup.eye) < 0.0) {
    result.is_empty()
  }

  // What's left of each edge depends only on its ends, and so is the same in a neighbor.
  claim if succeeds and not result.is_empty() { @shows_edges(polygon, result) }

  // That goes for the positions and the attributes at its ends too.
  claim if succeeds and not result.is_empty() { @shows_segments(polygon, result, blend) }

  // A polygon isn't thrown away if one of its edges passes through the view,
  claim if succeeds and @can_measure(polygon) and @has_edge_in_view(polygon) { result.size >= 3 }

  // or if one of its vertices is in view and on none of the planes.
  claim if succeeds and @can_measure(polygon) {
    every vertex in polygon {
      if @is_well_inside(@place(vertex.position)) { result.size >= 3 }
    }
  }

  if polygon.size < 3 { fail :too_few_vertices }
  if polygon.find_where(vertex => not is_in_range(vertex.position)) is some(index) {
    fail :bad_vertex(index)
  }

  // Most of a scene's polygons are wholly in or wholly out, and need no working lists.
  if polygon.all(vertex => @sees(vertex.position)) {
    whole = polygon.map(vertex => @finish(@corner(vertex)))
    proof whole_edges_are_shown(self, polygon, whole)
    proof whole_segments_are_shown(self, polygon, whole, blend)
    return whole
  }

  if @is_outside_one_plane(polygon) { return [] }

  corners = polygon.map(vertex => @corner(vertex))
  spec untrimmed = corners
  proof corners_enter_view(self, polygon, untrimmed)

  trimmed = @trim_to_view(corners, blend)
  proof entering_edge_is_kept(self, untrimmed, trimmed)

  clipped = trimmed.map(corner => @finish(corner))
  if only_goes_around(polygon, trimmed, clipped) { return [] }

  proof trimmed_edges_are_shown(self, polygon, untrimmed, trimmed, clipped)
  proof trimmed_segments_are_shown(self, polygon, untrimmed, trimmed, clipped, blend)
  clipped
}

// The index of the next vertex around a polygon.
fn following(index: Int, size: Int) -> Int {
  proved require 0 <= index < size

  if index + 1 == size { 0 } else { index + 1 }
}

fn Camera.is_outside_one_plane<T: Owned>(self, polygon: [Vertex<T>]) -> Bool {
  claim if polygon.all(vertex => @place(vertex.position).depth < 0.0) { result }

  Side.all.any(side => polygon.all(vertex => @clearance(side, @place(vertex.position)) < 0.0))
}

fn Camera.finish<T: Owned + Copy>(self, take corner: Corner<T>) -> ScreenVertex<T> {
  proved require @contains(corner.place)

  claim if @place_matches_position(corner) { not @forward.dot(result.position - @setup.eye) < 0.0 }

  screen = @to_screen(corner.place)
  position = corner.position else @cut_position(screen)
  ScreenVertex { position, attributes: take corner.attributes, screen }
}

// A cut's position comes from its screen point. Blending the ends of a very long edge could put it
// far behind the camera.
fn Camera.cut_position(self, screen: ScreenPoint) -> Vector {
  claim not @forward.dot(result - @setup.eye) < 0.0

  position = @to_world(screen)
  from_eye = position - @setup.eye
  depth = @forward.dot(from_eye)
  if depth >= 0.0 { return position }

  // The cut is level with the eye, or nearly, and rounding has left it just behind.
  rounding = F64.epsilon() * (8.0 * from_eye.max_abs_component() + position.max_abs_component())
  moved = position + @forward * (rounding - depth)

  // That step only falls short if it underflows, and then the eye itself is within 1e-300.
  if @forward.dot(moved - @setup.eye) >= 0.0 { moved } else { @setup.eye }
}
