// The terms that the claims about a box's rectangle are stated in, and why they hold.
part of frustum

spec fn Camera.has_box_behind(self, a: Vector, b: Vector) -> Bool {
  every point: Vector {
    if is_corner(point, a, b) { @forward.dot(point - @setup.eye) < 0.0 }
  }
}

// Within a thousandth of near, a corner counts as level with a perspective eye.
spec fn Camera.has_box_past_cutoff(self, a: Vector, b: Vector) -> Bool {
  level = if @setup.lens is :perspective(_) { @setup.near / 1000.0 } else { 0.0 }
  every point: Vector {
    if is_corner(point, a, b) { @forward.dot(point - @setup.eye) > level }
  }
}

proof fn depths_are_at_corners(camera: Camera, a: Vector, b: Vector) {
  spec depths = dot_range(camera.forward, a - camera.setup.eye, b - camera.setup.eye)
  claim if camera.has_box_behind(a, b) { depths.high < 0.0 }
  claim if camera.has_box_past_cutoff(a, b) {
    camera.is_past_cutoff(depths.low) and camera.is_past_cutoff(depths.high)
  }

  nearest = camera.extreme_corner(:low, camera.forward, a, b)
  farthest = camera.extreme_corner(:high, camera.forward, a, b)
}

spec fn Gaps.are_numbers(self) -> Bool {
  @left >= 0.0 and @right >= 0.0 and @top >= 0.0 and @bottom >= 0.0
}

spec fn Gaps.leave_room(self) -> Bool {
  @are_numbers() and @left <= 1.0 and @right <= 1.0 and @top <= 1.0 and @bottom <= 1.0
}

// A gap ends within the viewport, unless the extent is wholly past the opposite side.
spec fn Gaps.have_room_for(self, extent: Extent) -> Bool {
  @are_numbers()
    and (@left <= 1.0 or extent.right.high < 0.0)
    and (@right <= 1.0 or extent.left.high < 0.0)
    and (@top <= 1.0 or extent.bottom.high < 0.0)
    and (@bottom <= 1.0 or extent.top.high < 0.0)
}

// The index of the corner that's farthest along an axis.
spec fn farthest_index(axis: Vector, a: Vector, b: Vector) -> Int {
  claim 0 <= result < 8
  claim identical(dot_range(axis, a, b).high, axis.dot(corner_at(result, a, b)))

  (if identical(product_range(axis.x, a.x, b.x).high, axis.x * a.x) { 0 } else { 1 })
    + (if identical(product_range(axis.y, a.y, b.y).high, axis.y * a.y) { 0 } else { 2 })
    + (if identical(product_range(axis.z, a.z, b.z).high, axis.z * a.z) { 0 } else { 4 })
}

// If a point of a box is inside a plane, so is one of its corners.
proof fn corner_is_inside(plane: Plane, point: Vector, a: Vector, b: Vector, eye: Vector) {
  require is_in_box(point, a, b), plane.clearance(point - eye) >= 0.0

  claim any index in 0..8 {
    not plane.range_around(corner_at(index, a - eye, b - eye)).high < 0.0
  }

  clearance_is_held(plane, point, a, b, eye)
  farthest = corner_at(farthest_index(plane.inward, a - eye, b - eye), a - eye, b - eye)
  prove not plane.range_around(farthest).high < 0.0
}

proof fn visible_point_leaves_room(camera: Camera, point: Vector, a: Vector, b: Vector) {
  require is_in_box(point, a, b), camera.sees(point)

  spec eye = camera.setup.eye
  claim camera.gaps_around(a - eye, b - eye).leave_room()

  corner_is_inside(camera.sides.left, point, a, b, eye)
  corner_is_inside(camera.sides.right, point, a, b, eye)
  corner_is_inside(camera.sides.top, point, a, b, eye)
  corner_is_inside(camera.sides.bottom, point, a, b, eye)
}
