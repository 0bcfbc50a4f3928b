// Arithmetic on vectors that the `vectors` module lacks, or does with less precision.
part of frustum

// Scaling first keeps the squares of a very long or short vector from overflowing or vanishing.
fn unit(v: Vector) -> Vector? { (v / v.max_abs_component()).normalize() }

// Brings the largest coordinate near 1 by a power of two, which loses no digits.
fn rescaled(v: Vector) -> Vector {
  (_, exponent) = v.max_abs_component().frexp()
  v.map(x => x.ldexp(-exponent))
}

// Unlike `a.cross(b)`, this keeps its digits when a and b are almost in line.
fn accurate_cross(a: Vector, b: Vector) -> Vector {
  vec3(
    determinant(a.y, a.z, b.y, b.z),
    determinant(a.z, a.x, b.z, b.x),
    determinant(a.x, a.y, b.x, b.y),
  )
}

// `a * d - b * c`, with the rounding of `b * c` put back (Kahan's method).
fn determinant(a: F64, b: F64, c: F64, d: F64) -> F64 {
  product = b * c
  a.mul_add(d, -product) - b.mul_add(c, -product)
}

// Turns v counterclockwise about a unit vector. Plain `sin` and `cos` give NaN beyond about 1e16.
fn turned(v: Vector, axis: Vector, angle: F64) -> Vector {
  along = axis * axis.dot(v)
  across = v - along
  along + (across * angle.cos_full_range() + axis.cross(across) * angle.sin_full_range())
}
