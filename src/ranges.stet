// Ranges of numbers, which boxes and framing measure with.
part of frustum

data Range { low: F64, high: F64 }

// An overflow can make any of the three a NaN, but x is a number if both ends are finite.
spec fn Range.holds(self, x: F64) -> Bool {
  not x < @low and not x > @high and (if @low.is_finite() and @high.is_finite() { x.is_finite() })
}

// A range that has overflowed can't be trusted.
fn Range.is_clear(self) -> Bool {
  claim every x: F64 {
    if result and @holds(x) { x >= 0.0 }
  }

  0.0 <= @low <= @high and @high.is_finite()
}

fn Range.middle(self) -> F64 { (@low + @high) / 2.0 }
fn Range.half_size(self) -> F64 { (@high - @low) / 2.0 }

// Widens the range to reach x, which counts as `leeway` closer in from either side.
fn Range.cover(edit self, x: F64, leeway: F64) {
  @low = min(@low, x + leeway)
  @high = max(@high, x - leeway)
}

fn Range.plus(self, other: Range) -> Range {
  Range { low: @low + other.low, high: @high + other.high }
}

fn product_range(factor: F64, a: F64, b: F64) -> Range {
  Range { low: min(factor * a, factor * b), high: max(factor * a, factor * b) }
}

// The range of `axis.dot(point)` over the box from a to b.
fn dot_range(axis: Vector, a: Vector, b: Vector) -> Range {
  product_range(axis.x, a.x, b.x)
    .plus(product_range(axis.y, a.y, b.y))
    .plus(product_range(axis.z, a.z, b.z))
}
