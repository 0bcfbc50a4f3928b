// Why a box that's plainly in or out of view is called so. Its extent is no wider than it has to
// be, since each end of a range is exactly what one of its corners measures.
part of frustum

spec fn is_corner(point: Vector, a: Vector, b: Vector) -> Bool {
  (identical(point.x, a.x) or identical(point.x, b.x))
    and (identical(point.y, a.y) or identical(point.y, b.y))
    and (identical(point.z, a.z) or identical(point.z, b.z))
}

// Whether all of a box's corners are outside the same plane, by more than 1e-14 of the numbers that
// go into measuring them.
spec fn Camera.misses_a_plane(self, a: Vector, b: Vector) -> Bool {
  margin = 1e-14 * @reach_of_box(a, b).abs()
  is_too_near = every point: Vector {
    if is_corner(point, a, b) { @setup.near - @place(point).depth > margin }
  }

  is_too_far = every point: Vector {
    if is_corner(point, a, b) { @place(point).depth - @setup.far > margin }
  }

  is_too_near
    or is_too_far
    or @misses_side(@sides.left, a, b)
    or @misses_side(@sides.right, a, b)
    or @misses_side(@sides.top, a, b)
    or @misses_side(@sides.bottom, a, b)
}

spec fn Camera.misses_side(self, plane: Plane, a: Vector, b: Vector) -> Bool {
  size = plane.inward.max_abs_component() * @reach_of_box(a, b) + plane.clearance_of_eye
  every point: Vector {
    if is_corner(point, a, b) {
      0.0 - plane.clearance(point - @setup.eye) > 1e-14 * size.abs()
    }
  }
}

// The largest coordinate of a box, relative to the eye.
spec fn Camera.reach_of_box(self, a: Vector, b: Vector) -> F64 {
  max((a - @setup.eye).max_abs_component(), (b - @setup.eye).max_abs_component())
}

// Whether all of a box's corners are visible, and measuring them doesn't overflow.
spec fn Camera.sees_corners(self, a: Vector, b: Vector) -> Bool {
  every point: Vector {
    if is_corner(point, a, b) { @sees(point) and @place(point).is_finite() }
  }
}

spec fn Place.is_finite(self) -> Bool {
  [@left, @right, @top, @bottom, @depth].all(x => x.is_finite())
}

type End = low | high

spec fn Range.at(self, end: End) -> F64 {
  if end == :low { @low } else { @high }
}

// Whichever of a and b gives that end of the range of products.
spec fn extreme(end: End, factor: F64, a: F64, b: F64, eye: F64) -> F64 {
  if identical(product_range(factor, a - eye, b - eye).at(end), factor * (a - eye)) { a } else { b }
}

// The corner that's least or most far along an axis.
spec fn Camera.extreme_corner(self, end: End, axis: Vector, a: Vector, b: Vector) -> Vector {
  claim is_corner(result, a, b)
  claim identical(
    dot_range(axis, a - @setup.eye, b - @setup.eye).at(end),
    axis.dot(result - @setup.eye),
  )

  vec3(
    extreme(end, axis.x, a.x, b.x, @setup.eye.x),
    extreme(end, axis.y, a.y, b.y, @setup.eye.y),
    extreme(end, axis.z, a.z, b.z, @setup.eye.z),
  )
}

proof fn miss_is_beyond_rounding(x: F64, limit: F64, size: F64) {
  claim if limit - x > 1e-14 * size.abs() { is_well_below(x, limit, size) }
}

proof fn missed_side_excludes(camera: Camera, plane: Plane, a: Vector, b: Vector) {
  spec eye = camera.setup.eye
  claim if camera.misses_side(plane, a, b) {
    plane.excludes(plane.clearance_range(a - eye, b - eye), camera.reach_of_box(a, b))
  }

  point = camera.extreme_corner(:high, plane.inward, a, b)
  size = plane.inward.max_abs_component() * camera.reach_of_box(a, b) + plane.clearance_of_eye
  miss_is_beyond_rounding(plane.clearance(point - eye), 0.0, size)
}

proof fn missing_box_is_excluded(camera: Camera, a: Vector, b: Vector) {
  require camera.misses_a_plane(a, b)

  spec eye = camera.setup.eye
  claim camera.excludes(camera.extent(a - eye, b - eye), camera.reach_of_box(a, b))

  nearest = camera.extreme_corner(:low, camera.forward, a, b)
  farthest = camera.extreme_corner(:high, camera.forward, a, b)
  miss_is_beyond_rounding(
    camera.place(farthest).depth,
    camera.setup.near,
    camera.reach_of_box(a, b),
  )
  miss_is_beyond_rounding(camera.setup.far, camera.place(nearest).depth, camera.reach_of_box(a, b))
  missed_side_excludes(camera, camera.sides.left, a, b)
  missed_side_excludes(camera, camera.sides.right, a, b)
  missed_side_excludes(camera, camera.sides.top, a, b)
  missed_side_excludes(camera, camera.sides.bottom, a, b)
}

proof fn visible_box_is_enclosed(camera: Camera, a: Vector, b: Vector) {
  spec extent = camera.extent(a - camera.setup.eye, b - camera.setup.eye)
  claim if camera.sees_corners(a, b) {
    camera.encloses(extent) and is_in_box(a, a, b) and camera.sees(a)
  }

  if not camera.sees_corners(a, b) { return }
  prove is_corner(a, a, b) and is_corner(b, a, b)
  prove a.is_finite() and b.is_finite()
  extent_holds_box(camera, a, a, b)
  sides = camera.sides
  prove every end: End {
    camera.setup.near <= extent.depth.at(end) <= camera.setup.far
  } by {
    prove camera.sees(camera.extreme_corner(end, camera.forward, a, b))
  }

  prove every end: End {
    extent.left.at(end) >= 0.0 and extent.left.at(end).is_finite()
  } by {
    prove camera.sees(camera.extreme_corner(end, sides.left.inward, a, b))
  }

  prove every end: End {
    extent.right.at(end) >= 0.0 and extent.right.at(end).is_finite()
  } by {
    prove camera.sees(camera.extreme_corner(end, sides.right.inward, a, b))
  }

  prove every end: End { extent.top.at(end) >= 0.0 and extent.top.at(end).is_finite() } by {
    prove camera.sees(camera.extreme_corner(end, sides.top.inward, a, b))
  }

  prove every end: End {
    extent.bottom.at(end) >= 0.0 and extent.bottom.at(end).is_finite()
  } by {
    prove camera.sees(camera.extreme_corner(end, sides.bottom.inward, a, b))
  }
}

spec fn Range.is_finite(self) -> Bool { @low.is_finite() and @high.is_finite() }

proof fn finite_product_has_finite_ends(factor: F64, a: F64, b: F64, eye: F64) {
  claim if product_range(factor, a - eye, b - eye).is_finite() { a.is_finite() and b.is_finite() }
}

proof fn finite_sum_has_finite_terms(xs: Range, ys: Range) {
  claim if xs.plus(ys).is_finite() { xs.is_finite() and ys.is_finite() }
}

proof fn endless_box_has_no_bounds(camera: Camera, a: Vector, b: Vector) {
  spec eye = camera.setup.eye
  claim if not (a.is_finite() and b.is_finite()) {
    not camera.reach_of_box(a, b).is_finite()
      and not camera.encloses(camera.extent(a - eye, b - eye))
  }

  axis = camera.forward
  finite_product_has_finite_ends(axis.x, a.x, b.x, eye.x)
  finite_product_has_finite_ends(axis.y, a.y, b.y, eye.y)
  finite_product_has_finite_ends(axis.z, a.z, b.z, eye.z)

  xs = product_range(axis.x, a.x - eye.x, b.x - eye.x)
  ys = product_range(axis.y, a.y - eye.y, b.y - eye.y)
  zs = product_range(axis.z, a.z - eye.z, b.z - eye.z)
  finite_sum_has_finite_terms(xs, ys)
  finite_sum_has_finite_terms(xs.plus(ys), zs)
  prove if dot_range(axis, a - eye, b - eye).is_finite() { a.is_finite() and b.is_finite() }
}
