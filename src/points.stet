// From the world to the screen.
part of frustum

// x and y are in the viewport's units, and aren't rounded to pixels.
pub data ScreenPoint { x: F64, y: F64, depth: F64 }

// Returns where a point lands on the screen, or none if it's out of view.
pub fn Camera.project(self, point: Vector) -> ScreenPoint? {
  spec depth = @forward.dot(point - @setup.eye)

  claim (result is not none) == @sees(point)
  claim if result is some(screen) { screen.depth == depth and @setup.near <= depth <= @setup.far }

  // Nothing behind the camera is given a screen position.
  claim if depth < 0.0 { result is none }

  place = @place(point)
  if @contains(place) { @to_screen(place) } else { none }
}

fn Camera.to_screen(self, place: Place) -> ScreenPoint {
  proved require @contains(place)

  viewport = @setup.viewport
  ScreenPoint {
    x: viewport.x + viewport.width * share(place.left, place.right),
    y: viewport.y + viewport.height * share(place.top, place.bottom),
    depth: place.depth,
  }
}

// How far across the view a point is, given its clearances from two opposite sides. Rounding can't
// take this outside 0 to 1. Both clearances are 0 where the view is too narrow to measure.
fn share(before: F64, after: F64) -> F64 {
  if before == after { 0.5 } else { before / (before + after) }
}
