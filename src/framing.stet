// Positioning a camera so that it shows a set of points.
//
// The exact answer puts points right on the planes, where rounding can push them out. Framing
// allows for three sources of that, in this order:
//
// 1. Measuring a depth. If near or far went right through a surface that faces the camera, patches
//    of it would vanish, even with all of its corners in view. `tightest_fit` keeps both planes
//    clear by `depth_error`.
// 2. Later pans and zooms, which round the eye by far more. `stepped_back` adds `room_to_slide` for
//    those. That's capped so that it doesn't shrink the picture, and so can't replace the first.
// 3. Placing the eye and the four sides, which the first two do nothing for. That only matters if
//    the margin is too small to cover it, so `loosened` adds `slack` just when a point is lost.
part of frustum

// `bad_point` holds the point's index.
pub type FramingError = no_points | bad_point(Int) | bad_margin | cannot_fit

FramingError is Shown {
  fn text(self) -> Text {
    match self {
      :no_points => "there are no points to frame"
      :bad_point(index) => "the coordinates of point {index} must be within 1e100 of 0"
      :bad_margin => "the margin must be at least 0 and less than 0.5"
      :cannot_fit =>
        "the points don't fit in any view that's within 1e100 and the precision of an F64"
    }
  }
}

const default_margin = 0.05

// Returns a camera that faces the same way, and shows all of the points as large as it can.
// `margin` is the share of the viewport's width or height that's left empty at each edge.
//
// The eye moves, a parallel lens gets a new height, and the far plane goes back if it has to. The
// near plane stays, so a perspective camera can't come closer than that to something small.
pub fn Camera.framing(self, points: [Vector], margin: F64 = default_margin) -> Camera
    fails FramingError {
  claim if succeeds { points.all(point => result.sees(point)) }
  claim if succeeds {
    identical(result.setup, Setup {
      ..@setup,
      eye: result.setup.eye,
      lens: result.setup.lens,
      far: result.setup.far,
    })
  }

  // The far plane is never pulled in, and only a parallel lens's height can change.
  claim if succeeds { result.setup.far >= @setup.far }
  claim if succeeds {
    if @setup.lens is :parallel(_) {
      result.setup.lens is :parallel(_)
    } else {
      identical(result.setup.lens, @setup.lens)
    }
  }

  check_framable(points, margin)

  fill = 1.0 - 2.0 * margin
  bounds = @bounds_of(points, fill)
  fit = @stepped_back(@tightest_fit(bounds, fill), bounds.anchor)

  // The slack doubles, so that it ends up little more than it takes to see every point.
  var slack = 0.0
  for _ in 0..max_attempts {
    camera = Camera(@loosened(fit, slack)) catch _ { fail :cannot_fit }
    if points.all(point => camera.sees(point)) { return camera }
    slack = max(2.0 * slack, fit.rounding_error)
  }

  fail :cannot_fit
}

fn check_framable(points: [Vector], margin: F64) fails FramingError {
  if points.is_empty() { fail :no_points }
  if points.find_where(point => not is_in_range(point)) is some(index) { fail :bad_point(index) }
  if not (0.0 <= margin < 0.5) { fail :bad_margin }
}

// By the last of these, the slack has grown from one rounding error to more than the whole scene.
const max_attempts = 64

// Where some points lie along the camera's axes. They're measured from one of them, the anchor,
// which keeps a small scene's precision far from the world's origin.
data Bounds {
  anchor: Vector,
  // Each of the six planes slides in until it touches a point, or a side until its margin does.
  // These say where they then cross the anchor's axes.
  xs: Range,
  ys: Range,
  depths: Range,
  // The largest coordinate of any point, relative to the anchor.
  scale: F64,
}

// `fill` is the share of the viewport that the points may take up.
fn Camera.bounds_of(self, points: [Vector], fill: F64) -> Bounds {
  proved require points.size > 0

  anchor = points[0]
  slopes = @slopes(fill)
  at_anchor = Range { low: 0.0, high: 0.0 }
  var xs = at_anchor, ys = at_anchor, depths = at_anchor, scale = 0.0
  for point in points {
    offset = point - anchor
    depth = @forward.dot(offset)
    xs.cover(@right.dot(offset), depth * slopes.x)
    ys.cover(@up.dot(offset), depth * slopes.y)
    depths.cover(depth, 0.0)
    scale = max(scale, offset.max_abs_component())
  }

  Bounds { anchor, xs, ys, depths, scale }
}

// How fast the part of the view that's within the margins widens with depth, across and upward.
fn Camera.slopes(self, fill: F64) -> Vec2<F64> {
  vec2(@half_width.per_depth * fill, @half_height.per_depth * fill)
}

// A view of some points.
data Fit {
  eye: Vector,
  lens: Lens,
  // The depth of the nearest point, and the least that far can be.
  nearest: F64,
  far: F64,
  // About how far rounding may have put the eye or a side from where it belongs.
  rounding_error: F64,
}

fn Camera.tightest_fit(self, bounds: Bounds, fill: F64) -> Fit {
  Bounds { anchor, xs, ys, depths, scale } = bounds
  exact_setback = @exact_setback(bounds, fill)
  depth_error = 16.0 * F64.epsilon() * (anchor.max_abs_component() + scale + exact_setback)
  setback = max(exact_setback, @setup.near - depths.low + depth_error)

  eye = anchor + (@right * xs.middle() + @up * ys.middle() - @forward * setback)
  far = setback + depths.high + depth_error
  rounding_error = F64.epsilon() * (eye.max_abs_component() + far + xs.half_size() + ys.half_size())
  lens = @lens_for(xs, ys, fill, rounding_error)
  Fit { eye, lens, nearest: setback + depths.low, far, rounding_error }
}

// How far behind the anchor the eye would have to be, if nothing were rounded.
fn Camera.exact_setback(self, bounds: Bounds, fill: F64) -> F64 {
  for_near = @setup.near - bounds.depths.low
  if @setup.lens is :parallel(_) { return for_near }

  // Opposite sides of a perspective view meet at the eye.
  slopes = @slopes(fill)
  max(for_near, max(bounds.xs.half_size() / slopes.x, bounds.ys.half_size() / slopes.y))
}

// Moving a parallel camera doesn't change how large things look, so its lens has to.
fn Camera.lens_for(self, xs: Range, ys: Range, fill: F64, rounding_error: F64) -> Lens {
  :parallel(height) = @setup.lens else return @setup.lens

  viewport = @setup.viewport
  needed = 2.0 * max(ys.half_size(), xs.half_size() * viewport.height / viewport.width) / fill

  // Points that are all in line with the camera have no size to zoom in on.
  are_in_line = max(xs.half_size(), ys.half_size()) <= 8.0 * rounding_error
  :parallel(if are_in_line { max(height, needed) } else { needed })
}

// Makes room to slide at near and at far. How much depends on the size of the view, so this has to
// wait until the eye and the lens are chosen.
fn Camera.stepped_back(self, fit: Fit, anchor: Vector) -> Fit {
  room = @room_to_slide(if fit.lens is :parallel(height) { height } else { fit.nearest }, anchor)
  step = max(@setup.near + room - fit.nearest, 0.0)
  Fit {
    ..fit,
    eye: fit.eye - @forward * step,
    nearest: fit.nearest + step,
    far: fit.far + step + room,
  }
}

// How far near and far keep from a scene at this position, so that a pan's or a zoom's rounding
// can't bring them into it. `size` is a parallel view's height, or else the scene's least depth.
fn Camera.room_to_slide(self, size: F64, position: Vector) -> F64 {
  // Stepping back shrinks a perspective picture. This moves even its corners by less than 1e-5 of
  // the viewport's height.
  Viewport { width, height, .. } = @setup.viewport
  most = 1e-5 * size * min(1.0, height / width)
  min(1e-8 * (size + position.max_abs_component()), most)
}

// Moves all six planes outward. Stepping back does that for a perspective camera's sides.
fn Camera.loosened(self, fit: Fit, slack: F64) -> Setup {
  Setup {
    ..@setup,
    eye: fit.eye - @forward * slack,
    lens: if fit.lens is :parallel(height) { :parallel(height + slack) } else { fit.lens },
    far: max(@setup.far, fit.far + 2.0 * slack),
  }
}
