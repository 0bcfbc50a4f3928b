// Why a box's extent holds the place of every point in it, whatever is rounded or overflows.
part of frustum

pub spec fn is_in_box(point: Vector, corner: Vector, opposite: Vector) -> Bool {
  is_between(point.x, corner.x, opposite.x)
    and is_between(point.y, corner.y, opposite.y)
    and is_between(point.z, corner.z, opposite.z)
}

spec fn is_between(x: F64, a: F64, b: F64) -> Bool { a <= x <= b or b <= x <= a }

spec fn Extent.holds(self, place: Place) -> Bool {
  @left.holds(place.left)
    and @right.holds(place.right)
    and @top.holds(place.top)
    and @bottom.holds(place.bottom)
    and @depth.holds(place.depth)
}

proof fn product_is_held(factor: F64, x: F64, a: F64, b: F64, eye: F64) {
  require is_between(x, a, b)

  claim product_range(factor, a - eye, b - eye).holds(factor * (x - eye))
}

proof fn sum_keeps_order(a: F64, b: F64, c: F64, d: F64) {
  require not a > b, not c > d

  claim not a + c > b + d

  // Change the first term,
  prove not a + c > b + c

  // and then the second.
  prove not b + c > b + d
}

proof fn sum_is_held(xs: Range, ys: Range, x: F64, y: F64) {
  require xs.holds(x), ys.holds(y)

  claim xs.plus(ys).holds(x + y)

  // The low end.
  sum_keeps_order(xs.low, x, ys.low, y)

  // The high end.
  sum_keeps_order(x, xs.high, y, ys.high)
}

proof fn dot_is_held(axis: Vector, point: Vector, a: Vector, b: Vector, eye: Vector) {
  require is_in_box(point, a, b)

  claim dot_range(axis, a - eye, b - eye).holds(axis.dot(point - eye))

  product_is_held(axis.x, point.x, a.x, b.x, eye.x)
  product_is_held(axis.y, point.y, a.y, b.y, eye.y)
  product_is_held(axis.z, point.z, a.z, b.z, eye.z)

  xs = product_range(axis.x, a.x - eye.x, b.x - eye.x)
  ys = product_range(axis.y, a.y - eye.y, b.y - eye.y)
  zs = product_range(axis.z, a.z - eye.z, b.z - eye.z)
  terms = axis * (point - eye)
  sum_is_held(xs, ys, terms.x, terms.y)

  // The terms are added in the same order as in `dot`.
  sum_is_held(xs.plus(ys), zs, terms.x + terms.y, terms.z)
}

proof fn clearance_is_held(plane: Plane, point: Vector, a: Vector, b: Vector, eye: Vector) {
  require is_in_box(point, a, b)

  claim plane.clearance_range(a - eye, b - eye).holds(plane.clearance(point - eye))

  dot_is_held(plane.inward, point, a, b, eye)
  sum_is_held(
    dot_range(plane.inward, a - eye, b - eye),
    Range { low: plane.clearance_of_eye, high: plane.clearance_of_eye },
    plane.inward.dot(point - eye),
    plane.clearance_of_eye,
  )
}

proof fn extent_holds_box(camera: Camera, point: Vector, a: Vector, b: Vector) {
  require is_in_box(point, a, b)

  claim camera.extent(a - camera.setup.eye, b - camera.setup.eye).holds(camera.place(point))

  eye = camera.setup.eye
  clearance_is_held(camera.sides.left, point, a, b, eye)
  clearance_is_held(camera.sides.right, point, a, b, eye)
  clearance_is_held(camera.sides.top, point, a, b, eye)
  clearance_is_held(camera.sides.bottom, point, a, b, eye)
  dot_is_held(camera.forward, point, a, b, eye)
}
