// The six planes that bound the view. Points, boxes and polygons are all measured against them by
// the same arithmetic, so rounding can't make them disagree about what's visible.
part of frustum

// Planes are placed relative to the eye, so that a scene far from the origin keeps its precision.
data Plane { inward: Vector, clearance_of_eye: F64 }

data SidePlanes { left: Plane, right: Plane, top: Plane, bottom: Plane }

// `across` is the camera's axis that points from this side toward the middle of the view.
fn side_plane(across: Vector, forward: Vector, spread: Spread) -> Plane {
  Plane { inward: across + forward * spread.per_depth, clearance_of_eye: spread.at_eye }
}

// How far inside the plane a point is, measured across the view. It's negative outside.
fn Plane.clearance(self, from_eye: Vector) -> F64 { @inward.dot(from_eye) + @clearance_of_eye }

// Where a point is in the view: its clearance from each side, and its depth. Each of these changes
// evenly along a straight line, even one that passes behind the camera.
data Place { left: F64, right: F64, top: F64, bottom: F64, depth: F64 }

fn Camera.place(self, point: Vector) -> Place {
  from_eye = point - @setup.eye
  Place {
    left: @sides.left.clearance(from_eye),
    right: @sides.right.clearance(from_eye),
    top: @sides.top.clearance(from_eye),
    bottom: @sides.bottom.clearance(from_eye),
    depth: @forward.dot(from_eye),
  }
}

fn Place.is_within_sides(self) -> Bool {
  @left >= 0.0 and @right >= 0.0 and @top >= 0.0 and @bottom >= 0.0
}

fn Camera.contains(self, place: Place) -> Bool {
  @setup.near <= place.depth <= @setup.far and place.is_within_sides()
}

// Whether a point is in view. One that isn't finite is not. The planes count as in view, but
// they're rounded, so a point that's exactly on one can go either way.
pub fn Camera.sees(self, point: Vector) -> Bool {
  claim if not point.is_finite() { not result }

  @contains(@place(point))
}
