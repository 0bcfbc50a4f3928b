// The rectangle that a box takes up on the screen.
//
// `project` rounds each point differently, so one in the middle of an edge can land just beyond
// both of its ends. Each corner is therefore given an extent, with room for that rounding. A point
// of the box is an average of the corners, so its place is an average of places in their extents,
// and it lands between them.
part of frustum

// These are in the viewport's units, and aren't rounded to pixels.
pub data ScreenRectangle { left: F64, top: F64, right: F64, bottom: F64 }

pub data BadBox {}

BadBox is Shown {
  fn text(self) -> Text { "the box's coordinates must be within 1e100 of 0" }
}

// Returns the smallest rectangle that holds a box's corners, even those that are out of view,
// trimmed to the viewport. Rounding may make it larger by a hair. It's none if the box is outside,
// or if the rectangle misses the viewport. The box is given as it is to `classify`.
//
// Nothing behind the camera has a screen position, so a box that reaches there gets the rectangle
// of the part that's in front. With perspective, that part starts at a thousandth of near.
pub fn Camera.screen_rectangle(self, corner: Vector, opposite: Vector) -> ScreenRectangle?
    fails BadBox {
  claim fails == not (is_in_range(corner) and is_in_range(opposite))
  claim if succeeds and @classify(corner, opposite) == :outside { result is none }

  // A rectangle never reaches outside the viewport.
  claim if succeeds and result is some(rectangle) { @setup.viewport.surrounds(rectangle) }

  // A box that's wholly behind the camera has no rectangle.
  claim if succeeds and @has_box_behind(corner, opposite) { result is none }

  // A box that's wholly past the cutoff has one if any of its points is visible.
  claim if succeeds and @has_box_past_cutoff(corner, opposite) {
    every point: Vector {
      if is_in_box(point, corner, opposite) and @sees(point) { result is not none }
    }
  }

  if not (is_in_range(corner) and is_in_range(opposite)) { fail BadBox {} }
  if @classify(corner, opposite) == :outside { return none }

  (a, b) = (corner - @setup.eye, opposite - @setup.eye)
  depths = dot_range(@forward, a, b)
  proof depths_are_at_corners(self, corner, opposite)
  if not @is_past_cutoff(depths.high) { return none }

  gaps = if @is_past_cutoff(depths.low) { @gaps_around(a, b) } else { @gaps_past_cutoff(a, b) }
  prove every point: Vector {
    if @is_past_cutoff(depths.low) and is_in_box(point, corner, opposite) and @sees(point) {
      gaps.leave_room()
    }
  } by {
    visible_point_leaves_room(self, point, corner, opposite)
  }

  gaps.rectangle_in(@setup.viewport)
}

// Whether a corner at this depth counts toward a rectangle.
fn Camera.is_past_cutoff(self, depth: F64) -> Bool {
  depth >= @cutoff_depth() and (depth > 0.0 or @setup.lens is :parallel(_))
}

// Where a box is cut. Level with a perspective eye, a corner has no position, and close to level,
// its rounding covers much of the screen. Stopping anywhere short of near hides nothing.
fn Camera.cutoff_depth(self) -> F64 {
  if @setup.lens is :perspective(_) { @setup.near / 1000.0 } else { 0.0 }
}

// a and b are the box's corners, relative to the eye.
fn Camera.gaps_around(self, a: Vector, b: Vector) -> Gaps {
  claim every index in 0..8 { result.have_room_for(@extent_around(corner_at(index, a, b))) }

  var gaps = Gaps {}
  for index in 0..8 {
    invariant gaps.are_numbers()

    gaps.make_room_for(@extent_around(corner_at(index, a, b)))
  }

  gaps
}

// Cuts off what's short of the cutoff. That leaves the corners that are past it, and a new one on
// each edge that runs from one of those to one that isn't.
fn Camera.gaps_past_cutoff(self, a: Vector, b: Vector) -> Gaps {
  depth = @cutoff_depth()
  var gaps = Gaps {}
  for index in 0..8 {
    corner = corner_at(index, a, b)
    if @depth_around(corner).high < depth { continue }

    gaps.make_room_for(@extent_around(corner))
    for bit in [1, 2, 4] {
      neighbor = corner_at(index ^ bit, a, b)
      if @depth_around(neighbor).high < depth {
        gaps.make_room_for(@extent_around(@cut_box_edge(corner, neighbor, depth)))
      }
    }
  }

  gaps
}

// Where an edge along one of the world's axes reaches a depth, or just behind that. It isn't
// blended from the ends, so it keeps its precision however far away they are.
fn Camera.cut_box_edge(self, front: Vector, back: Vector, depth: F64) -> Vector {
  axis = (front - back).map(x => if x == 0.0 { 0.0 } else { 1.0 })
  (start, end) = (axis.dot(front), axis.dot(back))
  foot = front - axis * start
  along = (depth - @depth_around(foot).high) / axis.dot(@forward)

  // On an edge that's almost level with the eye, rounding can put that past either end.
  foot + axis * along.clamp(min(start, end), max(start, end))
}

// Each of the index's three bits chooses a or b for one axis.
fn corner_at(index: Int, a: Vector, b: Vector) -> Vector {
  vec3(
    if (index & 1) == 0 { a.x } else { b.x },
    if (index & 2) == 0 { a.y } else { b.y },
    if (index & 4) == 0 { a.z } else { b.z },
  )
}

fn Camera.extent_around(self, from_eye: Vector) -> Extent {
  Extent {
    left: @sides.left.range_around(from_eye),
    right: @sides.right.range_around(from_eye),
    top: @sides.top.range_around(from_eye),
    bottom: @sides.bottom.range_around(from_eye),
    depth: @depth_around(from_eye),
  }
}

fn Camera.depth_around(self, from_eye: Vector) -> Range {
  Plane { inward: @forward, clearance_of_eye: 0.0 }.range_around(from_eye)
}

// Rounding moves a clearance by up to 2 epsilons of the size of its terms. This leaves room for
// that at the corner, at a cut and at a point of the box, and for terms that underflow.
fn Plane.range_around(self, from_eye: Vector) -> Range {
  claim if result.high < 0.0 { @clearance(from_eye) < 0.0 }

  size = @inward.abs().dot(from_eye.abs()) + @clearance_of_eye.abs()
  room = 8.0 * F64.epsilon() * (size + F64.smallest_normal())
  clearance = @clearance(from_eye)
  Range { low: clearance - room, high: clearance + room }
}

// The share of the viewport that's left empty at each of its sides. That's infinite if there's
// nothing on the screen until past the opposite side.
data Gaps {
  left: F64 = F64.infinity(),
  right: F64 = F64.infinity(),
  top: F64 = F64.infinity(),
  bottom: F64 = F64.infinity(),
}

fn Gaps.make_room_for(edit self, extent: Extent) {
  @left = min(@left, least_gap(extent.left, extent.right))
  @right = min(@right, least_gap(extent.right, extent.left))
  @top = min(@top, least_gap(extent.top, extent.bottom))
  @bottom = min(@bottom, least_gap(extent.bottom, extent.top))
}

// The least gap at one side, given the clearances from that side and from the opposite one.
fn least_gap(before: Range, after: Range) -> F64 {
  claim result >= 0.0
  claim result <= 1.0 or after.high < 0.0

  if before.low <= 0.0 { return 0.0 }
  if after.high < 0.0 { return F64.infinity() }

  // `share` rounds too, both here and in `project`.
  (share(before.low, after.high) - 4.0 * F64.epsilon()).max_ignoring_nan(0.0)
}

// What the gaps leave of the viewport, or none if they leave nothing.
fn Gaps.rectangle_in(self, viewport: Viewport) -> ScreenRectangle? {
  claim if viewport.is_valid() and result is some(rectangle) { viewport.surrounds(rectangle) }
  claim (result is not none) == @leave_room()

  if not [@left, @right, @top, @bottom].all(gap => 0.0 <= gap <= 1.0) { return none }

  Viewport { x, y, width, height } = viewport
  ScreenRectangle {
    left: x + width * @left,
    top: y + height * @top,
    right: x + width * (1.0 - @right),
    bottom: y + height * (1.0 - @bottom),
  }
}
