// From the world to the screen.
part of frustum

// x and y are in the viewport's units, and aren't rounded to pixels.
pub data ScreenPoint { x: F64, y: F64, depth: F64 }

// Returns where a point lands on the screen, or none if it's out of view.
pub fn Camera.project(self, point: Vector) -> ScreenPoint? {
  spec depth = @forward.dot(point - @setup.eye)

  claim (result is not none) == @sees(point)
  claim if result is some(screen) { screen.depth == depth and @setup.near <= depth <= @setup.far }

  // Nothing behind the camera is given a screen position.
  claim if depth < 0.0 { result is none }

  place = @place(point)
  if @contains(place) { @to_screen(place) } else { none }
}

fn Camera.to_screen(self, place: Place) -> ScreenPoint {
  proved require @contains(place)

  spot = @setup.viewport.spot_at(place)
  ScreenPoint { x: spot.x, y: spot.y, depth: place.depth }
}
