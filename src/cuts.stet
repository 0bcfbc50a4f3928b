// Where an edge meets one of the six planes.
part of frustum

// Polygons are trimmed in this order. Depth comes first, because the view only has a width in front
// of the camera.
type Side = near | far | left | right | top | bottom

// It's negative outside that side's plane, and 0 on it.
fn Camera.clearance(self, side: Side, place: Place) -> F64 {
  claim if @passes(Int(side), place) { (result >= 0.0) == @passes(Int(side) + 1, place) }

  match side {
    :near => place.depth - @setup.near
    :far => @setup.far - place.depth
    :left => place.left
    :right => place.right
    :top => place.top
    :bottom => place.bottom
  }
}

// Whether a place is inside the first `count` sides.
spec fn Camera.passes(self, count: Int, place: Place) -> Bool {
  (count < 1 or place.depth >= @setup.near)
    and (count < 2 or place.depth <= @setup.far)
    and (count < 3 or place.left >= 0.0)
    and (count < 4 or place.right >= 0.0)
    and (count < 5 or place.top >= 0.0)
    and (count < 6 or place.bottom >= 0.0)
}

// An edge that only ends on the plane needs no cut, which would repeat that end.
fn Camera.crosses(self, side: Side, a: Place, b: Place) -> Bool {
  (from_a, from_b) = (@clearance(side, a), @clearance(side, b))
  from_a < 0.0 < from_b or from_b < 0.0 < from_a
}

// The cut is `fraction` of the way along the edge, starting at b if `is_from_b`, and otherwise at
// a.
data Cut { place: Place, is_from_b: Bool, fraction: F64 }

// Neighboring polygons run along their shared edge in opposite directions, so the answer mustn't
// depend on which end is a. It's measured from the end that's nearer the plane, which also keeps
// its precision when the other end is very far away.
fn Camera.cut(self, side: Side, a: Place, b: Place) -> Cut {
  // The cut is inside this plane, and still inside those that came before.
  claim if @crosses(side, a, b) and @passes(Int(side), a) and @passes(Int(side), b) {
    @passes(Int(side) + 1, result.place)
  }

  claim if @passes(Int(side), a) and @passes(Int(side), b) and a.has_no_nan() and b.has_no_nan() {
    result.place.has_no_nan()
  }

  (from_a, from_b) = (@clearance(side, a), @clearance(side, b))
  is_from_b = from_b.abs() < from_a.abs() or (from_b.abs() == from_a.abs() and from_b > 0.0)
  (start, end) = if is_from_b { (b, a) } else { (a, b) }

  fraction = @clearance(side, start) / (@clearance(side, start) - @clearance(side, end))
  Cut { place: @put_on(side, start.toward(end, fraction)), is_from_b, fraction }
}

pub proof fn cut_ignores_direction(camera: Camera, side: Side, a: Place, b: Place) {
  require camera.crosses(side, a, b)

  spec forward = camera.cut(side, a, b)
  spec backward = camera.cut(side, b, a)
  claim identical(forward.place, backward.place) and identical(forward.fraction, backward.fraction)
  claim forward.is_from_b != backward.is_from_b
}

fn Place.toward(self, end: Place, fraction: F64) -> Place {
  Place {
    left: mix(@left, end.left, fraction),
    right: mix(@right, end.right, fraction),
    top: mix(@top, end.top, fraction),
    bottom: mix(@bottom, end.bottom, fraction),
    depth: mix(@depth, end.depth, fraction),
  }
}

// The result never leaves the span from start to end, so a cut at one plane can't undo another's.
fn mix(start: F64, end: F64, fraction: F64) -> F64 {
  claim if start <= end { start <= result <= end }
  claim if end <= start { end <= result <= start }

  mixed = start + (end - start) * fraction
  mixed.max_ignoring_nan(min(start, end)).min_ignoring_nan(max(start, end))
}

// Moves a cut exactly onto its plane. On a long edge, rounding could otherwise leave it far enough
// off to be behind the camera, or on the wrong side of the screen.
fn Camera.put_on(self, side: Side, place: Place) -> Place {
  width = 2.0 * @half_width.at(place.depth)
  height = 2.0 * @half_height.at(place.depth)
  match side {
    :near => Place { ..place, depth: @setup.near }
    :far => Place { ..place, depth: @setup.far }
    :left => Place { ..place, left: 0.0, right: width }
    :right => Place { ..place, left: width, right: 0.0 }
    :top => Place { ..place, top: 0.0, bottom: height }
    :bottom => Place { ..place, top: height, bottom: 0.0 }
  }
}
