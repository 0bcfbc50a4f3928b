// Classifying boxes.
//
// A box is measured by the same operations as a point, in the same order, on ranges in place of
// numbers. Rounding never reverses the order of two results, so each range holds exactly what
// `Camera.place` would give for any point of the box.
part of frustum

// `partial` means that the box may be partly visible. One that's out of view can be `partial` too,
// if no single plane has all of it outside.
pub type Visibility = outside | partial | inside

// Classifies the axis-aligned box that has these two opposite corners, in either order.
pub fn Camera.classify(self, corner: Vector, opposite: Vector) -> Visibility {
  // A box that is even partly visible is never classified as outside.
  claim every point: Vector {
    if is_in_box(point, corner, opposite) and @sees(point) { result != :outside }
  }

  // All of a box that's classified as inside is visible, so what it holds needs no clipping.
  claim every point: Vector {
    if is_in_box(point, corner, opposite) and result == :inside { @sees(point) }
  }

  // A box is culled if its eight corners are all plainly outside the same plane.
  claim if @misses_a_plane(corner, opposite) { result == :outside }

  // A box whose eight corners are all visible is inside.
  claim if @sees_corners(corner, opposite) { result == :inside }

  // A box that's endless or isn't a number gets neither of those answers.
  claim if not (corner.is_finite() and opposite.is_finite()) { result == :partial }

  (a, b) = (corner - @setup.eye, opposite - @setup.eye)
  extent = @extent(a, b)
  prove every point: Vector {
    if is_in_box(point, corner, opposite) { extent.holds(@place(point)) }
  } by {
    extent_holds_box(self, point, corner, opposite)
  }

  reach = max(a.max_abs_component(), b.max_abs_component())
  prove if @misses_a_plane(corner, opposite) { @excludes(extent, reach) } by {
    missing_box_is_excluded(self, corner, opposite)
  }

  proof endless_box_has_no_bounds(self, corner, opposite)
  proof visible_box_is_enclosed(self, corner, opposite)
  if @excludes(extent, reach) { :outside } else if @encloses(extent) { :inside } else { :partial }
}

// The places that a box takes up.
data Extent { left: Range, right: Range, top: Range, bottom: Range, depth: Range }

// a and b are the box's corners, relative to the eye.
fn Camera.extent(self, a: Vector, b: Vector) -> Extent {
  Extent {
    left: @sides.left.clearance_range(a, b),
    right: @sides.right.clearance_range(a, b),
    top: @sides.top.clearance_range(a, b),
    bottom: @sides.bottom.clearance_range(a, b),
    depth: dot_range(@forward, a, b),
  }
}

fn Camera.encloses(self, extent: Extent) -> Bool {
  claim every place: Place {
    if result and extent.holds(place) { @contains(place) }
  }

  @setup.near <= extent.depth.low <= extent.depth.high <= @setup.far
    and extent.left.is_clear()
    and extent.right.is_clear()
    and extent.top.is_clear()
    and extent.bottom.is_clear()
}

// `reach` is the largest coordinate of the box, relative to the eye.
fn Camera.excludes(self, extent: Extent, reach: F64) -> Bool {
  claim every place: Place {
    if result and extent.holds(place) { not @contains(place) }
  }

  is_well_below(extent.depth.high, @setup.near, reach)
    or is_well_below(@setup.far, extent.depth.low, reach)
    or @sides.left.excludes(extent.left, reach)
    or @sides.right.excludes(extent.right, reach)
    or @sides.top.excludes(extent.top, reach)
    or @sides.bottom.excludes(extent.bottom, reach)
}

fn Plane.excludes(self, clearances: Range, reach: F64) -> Bool {
  claim if result { reach.is_finite() }

  is_well_below(clearances.high, 0.0, @inward.max_abs_component() * reach + @clearance_of_eye)
}

// The planes themselves are rounded, so a box is only outside one if it misses by more than
// rounding could explain in numbers of this scale. Then it's out of view in exact geometry too.
fn is_well_below(x: F64, limit: F64, scale: F64) -> Bool {
  claim if result { x < limit and scale.is_finite() }

  limit - x > 32.0 * F64.epsilon() * scale.abs()
}

fn Plane.clearance_range(self, a: Vector, b: Vector) -> Range {
  dot_range(@inward, a, b).plus(Range { low: @clearance_of_eye, high: @clearance_of_eye })
}
