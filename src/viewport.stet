// The viewport, and positions in it.
part of frustum

// The rectangle of the screen that the picture fills. Its top left corner is at x and y.
pub data Viewport { x: F64 = 0.0, y: F64 = 0.0, width: F64, height: F64 }

// Every camera's viewport is valid, since `half_width` refuses any other.
spec fn Viewport.is_valid(self) -> Bool {
  @x.abs() <= max_magnitude
    and @y.abs() <= max_magnitude
    and 0.0 < @width <= max_magnitude
    and 0.0 < @height <= max_magnitude
}

// Returns the view's half width, which keeps pixels square. It's none for a viewport that's
// refused.
fn Viewport.half_width(self, half_height: Spread) -> Spread? {
  if not [@x, @y, @width, @height].all(n => n.abs() <= max_magnitude) { return none }
  if @width <= 0.0 or @height <= 0.0 { return none }
  Spread.checked(half_height.at_eye * @width / @height, half_height.per_depth * @width / @height)
}

// A position in the viewport.
type Spot = Vec2<F64>

fn Viewport.has(self, x: F64, y: F64) -> Bool { @x <= x <= @x + @width and @y <= y <= @y + @height }

fn Viewport.middle(self) -> Spot { vec2(@x + @width / 2.0, @y + @height / 2.0) }

// Where a place that's within the view's sides lands, whatever its depth.
fn Viewport.spot_at(self, place: Place) -> Spot {
  vec2(@x + @width * share(place.left, place.right), @y + @height * share(place.top, place.bottom))
}

// How far across the view a point is, given its clearances from two opposite sides. Rounding can't
// take this outside 0 to 1. Both clearances are 0 where the view is too narrow to measure.
fn share(before: F64, after: F64) -> F64 {
  if before == after { 0.5 } else { before / (before + after) }
}

// How far a position is to the right of the middle and above it. The edges are at -1 and 1.
fn Viewport.from_middle(self, x: F64, y: F64) -> (F64, F64) {
  (2.0 * (x - @x) / @width - 1.0, 1.0 - 2.0 * (y - @y) / @height)
}

spec fn Viewport.surrounds(self, rectangle: ScreenRectangle) -> Bool {
  @x <= rectangle.left <= @x + @width
    and @x <= rectangle.right <= @x + @width
    and @y <= rectangle.top <= @y + @height
    and @y <= rectangle.bottom <= @y + @height
}
