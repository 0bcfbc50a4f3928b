// Trimming a polygon to the view, one plane after another (Sutherland and Hodgman's method).
part of frustum

// A vertex while its polygon is being trimmed. Only the user's own vertices have a position.
data Corner<T: Owned> {
  place: Place,
  position: Vector?,
  attributes: T,
  // The plane that the outline follows to the next corner, or none if it follows the polygon's
  // edge.
  seam: Side? = none,
}

// Whether a corner that has a position has that position's place.
spec fn Camera.place_matches_position<T: Owned>(self, corner: Corner<T>) -> Bool {
  if corner.position is some(position) { identical(corner.place, @place(position)) }
}

spec fn Camera.places_match_positions<T: Owned>(self, corners: [Corner<T>]) -> Bool {
  every corner in corners { @place_matches_position(corner) }
}

fn Camera.corner<T: Owned + Copy>(self, vertex: Vertex<T>) -> Corner<T> {
  Corner {
    place: @place(vertex.position),
    position: vertex.position,
    attributes: vertex.attributes,
  }
}

fn Camera.trim_to_view<T: Owned + Copy>(
  self,
  take corners: List<Corner<T>>,
  blend: fn(T, T, F64) -> T,
) -> List<Corner<T>> {
  proved require corners.size >= 3 and every corner in corners { corner.seam is none }

  claim result.size == 0 or result.size >= 3
  claim every corner in result { @contains(corner.place) }
  claim if @places_match_positions(old corners) { @places_match_positions(result) }
  claim result.size == 0 or @keeps_edges(6, old corners, result)
  claim result.size == 0 or @keeps_segments(6, old corners, result, blend)
  claim if has_no_nan(old corners) and @enters_view(old corners) { result.size >= 3 }

  for done, side in Side.all {
    // No pass undoes an earlier one.
    invariant corners.size >= 3 and every corner in corners { @passes(done, corner.place) }
    invariant @keeps_edges(done, old corners, corners)

    // What's left of each edge carries attributes that came from its own two ends alone.
    invariant @keeps_segments(done, old corners, corners, blend)
    invariant if has_no_nan(old corners) { has_no_nan(corners) }

    // An edge that enters the view has an end past this plane, so `trim` leaves three corners.
    prove if @enters_view(old corners) {
      any corner in corners { @clearance(side, corner.place) > 0.0 }
    }

    if not corners.all(corner => @clearance(side, corner.place) >= 0.0) {
      corners = @trim(side, corners, blend)
    }

    // The polygon missed the view or only touched it.
    if corners.size < 3 { return [] }
  }

  // Few polygons have a spur, and looking for one is cheaper than making another list.
  if not has_spur(corners) { return corners }

  outline = without_spurs(corners)
  proof edges_outlast_spurs(self, old corners, corners, outline)
  proof segments_outlast_spurs(self, old corners, corners, outline, blend)
  outline
}

// Removes what's outside one plane. What becomes of an edge depends only on its two ends.
fn Camera.trim<T: Owned + Copy>(
  self,
  side: Side,
  corners: [Corner<T>],
  blend: fn(T, T, F64) -> T,
) -> List<Corner<T>> {
  proved require every corner in corners { @passes(Int(side), corner.place) }

  claim every corner in result { @passes(Int(side) + 1, corner.place) }
  claim @trims_edges(side, corners, result)
  claim @trims_segments(side, corners, result, blend)
  claim if has_no_nan(corners) { has_no_nan(result) }
  claim if @places_match_positions(corners) { @places_match_positions(result) }

  // A corner that's past the plane is kept, along with a neighbor or a cut on each side of it.
  claim if has_no_nan(corners) and corners.size >= 3 {
    every corner in corners {
      if @clearance(side, corner.place) > 0.0 { result.size >= 3 }
    }
  }

  var kept = List<Corner<T>>()
  kept.reserve(corners.size + 1)
  for i, corner in corners {
    // The edges before this one have each left their part, with all that its ends carry.
    invariant @has_trimmed_edges(side, corners, i, kept)
    invariant @has_trimmed_segments(side, corners, i, kept, blend)

    // The edge that closes the outline will end at the first corner, if that's inside.
    invariant @starts_at_first_corner(side, corners, i, kept)

    // A corner that's past the plane is due three, and the edges so far have left their share.
    invariant @has_kept_enough(side, corners, i, kept.size)

    next = corners[following(i, corners.size)]
    spec size_before = kept.size
    is_cut = @crosses(side, corner.place, next.place)

    // If the next corner is outside, a seam starts at the last one that this edge leaves.
    seam = if @clearance(side, next.place) >= 0.0 { corner.seam } else { some(side) }
    if @clearance(side, corner.place) >= 0.0 {
      kept.push(Corner { ..corner, seam: if is_cut { corner.seam } else { seam } })
    }

    if is_cut {
      kept.push(Corner { ..@cut_corner(side, corner, next, blend), seam })
    }

    proof edge_adds_its_share(self, side, corners, i, kept.size - size_before)
  }

  kept
}

fn Camera.cut_corner<T: Owned + Copy>(
  self,
  side: Side,
  a: Corner<T>,
  b: Corner<T>,
  blend: fn(T, T, F64) -> T,
) -> Corner<T> {
  cut = @cut(side, a.place, b.place)
  attributes = if cut.is_from_b {
    blend(b.attributes, a.attributes, cut.fraction)
  } else {
    blend(a.attributes, b.attributes, cut.fraction)
  }

  Corner { place: cut.place, position: none, attributes }
}
