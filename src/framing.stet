// Positioning a camera so that it shows a set of points.
part of frustum

// `bad_point` holds the point's index.
pub type FramingError = no_points | bad_point(Int) | bad_margin | cannot_fit

FramingError is Shown {
  fn text(self) -> Text {
    match self {
      :no_points => "there are no points to frame"
      :bad_point(index) => "the coordinates of point {index} must be within 1e100 of 0"
      :bad_margin => "the margin must be at least 0 and less than 0.5"
      :cannot_fit =>
        "the points don't fit in any view that's within 1e100 and the precision of an F64"
    }
  }
}

const default_margin = 0.05

// Returns a camera that faces the same way, and shows all of the points as large as it can.
// `margin` is the share of the viewport's width or height that's left empty at each edge.
//
// The eye moves, a parallel lens gets a new height, and the far plane goes back if it has to. The
// near plane stays, so a perspective camera can't come closer than that to something small.
pub fn Camera.framing(self, points: [Vector], margin: F64 = default_margin) -> Camera
    fails FramingError {
  claim if succeeds { points.all(point => result.sees(point)) }
  claim if succeeds {
    identical(result.setup, Setup {
      ..@setup,
      eye: result.setup.eye,
      lens: result.setup.lens,
      far: result.setup.far,
    })
  }

  // The far plane is never pulled in, and only a parallel lens's height can change.
  claim if succeeds { result.setup.far >= @setup.far }
  claim if succeeds {
    if @setup.lens is :parallel(_) {
      result.setup.lens is :parallel(_)
    } else {
      identical(result.setup.lens, @setup.lens)
    }
  }

  check_framable(points, margin)

  // The tightest fit puts points right on the planes, where rounding can push them out. So it's
  // loosened, by little more than it takes.
  fit = @fit(points, 1.0 - 2.0 * margin)
  var slack = 0.0
  for _ in 0..max_attempts {
    camera = Camera(@loosened(fit, slack)) catch _ { fail :cannot_fit }
    if points.all(point => camera.sees(point)) { return camera }
    slack = max(2.0 * slack, fit.rounding_error)
  }

  fail :cannot_fit
}

fn check_framable(points: [Vector], margin: F64) fails FramingError {
  if points.is_empty() { fail :no_points }
  if points.find_where(point => not is_in_range(point)) is some(index) { fail :bad_point(index) }
  if not (0.0 <= margin < 0.5) { fail :bad_margin }
}

// By the last of these, the slack has grown from one rounding error to more than the whole scene.
const max_attempts = 64

// The tightest view of some points. `depth` is just beyond the farthest one.
data Fit { eye: Vector, lens: Lens, depth: F64, rounding_error: F64 }

const at_anchor = Range { low: 0.0, high: 0.0 }

// `fill` is the share of the viewport that the points may take up.
fn Camera.fit(self, points: [Vector], fill: F64) -> Fit {
  proved require points.size > 0

  // Measuring from one of the points keeps a small scene's precision far from the world's origin.
  anchor = points[0]
  x_slope = @half_width.per_depth * fill
  y_slope = @half_height.per_depth * fill

  // Each plane slides in until it touches a point. These say where they then cross the anchor's
  // axes.
  var xs = at_anchor, ys = at_anchor, depths = at_anchor, reach = 0.0
  for point in points {
    offset = point - anchor
    depth = @forward.dot(offset)
    xs.cover(@right.dot(offset), depth * x_slope)
    ys.cover(@up.dot(offset), depth * y_slope)
    depths.cover(depth, 0.0)
    reach = max(reach, offset.max_abs_component())
  }

  // Opposite sides of a perspective view meet at the eye.
  var setback = @setup.near - depths.low
  if @setup.lens is :perspective(_) {
    setback = max(setback, max(xs.half_size() / x_slope, ys.half_size() / y_slope))
  }

  // If the near or the far plane went right through a surface that faces the camera, rounding would
  // hide patches of it. So they keep clear by more than a depth's rounding error.
  room = 16.0 * F64.epsilon() * (anchor.max_abs_component() + reach + setback)
  setback = max(setback, @setup.near - depths.low + room)

  eye = anchor + (@right * xs.middle() + @up * ys.middle() - @forward * setback)
  depth = setback + depths.high + room
  rounding_error =
    F64.epsilon() * (eye.max_abs_component() + depth + xs.half_size() + ys.half_size())
  lens = @lens_for(xs, ys, fill, rounding_error)

  nearest = setback + depths.low
  spare = @room_to_slide(if lens is :parallel(height) { height } else { nearest }, anchor)
  step_back = max(@setup.near + spare - nearest, 0.0)
  Fit { eye: eye - @forward * step_back, lens, depth: depth + step_back + spare, rounding_error }
}

// How far near and far keep from a scene at this position, so that a pan's or a zoom's rounding
// can't bring them into it. `size` is a parallel view's height, or else the scene's least depth.
fn Camera.room_to_slide(self, size: F64, position: Vector) -> F64 {
  // Stepping back shrinks a perspective picture. This moves even its corners by less than 1e-5 of
  // the viewport's height.
  Viewport { width, height, .. } = @setup.viewport
  most = 1e-5 * size * min(1.0, height / width)
  min(1e-8 * (size + position.max_abs_component()), most)
}

// Moving a parallel camera doesn't change how large things look, so its lens has to.
fn Camera.lens_for(self, xs: Range, ys: Range, fill: F64, rounding_error: F64) -> Lens {
  :parallel(height) = @setup.lens else return @setup.lens

  viewport = @setup.viewport
  needed = 2.0 * max(ys.half_size(), xs.half_size() * viewport.height / viewport.width) / fill

  // Points that are all in line with the camera have no size to zoom in on.
  is_one_spot = max(xs.half_size(), ys.half_size()) <= 8.0 * rounding_error
  :parallel(if is_one_spot { max(height, needed) } else { needed })
}

fn Camera.loosened(self, fit: Fit, slack: F64) -> Setup {
  Setup {
    ..@setup,
    eye: fit.eye - @forward * slack,
    lens: if fit.lens is :parallel(height) { :parallel(height + slack) } else { fit.lens },
    far: max(@setup.far, fit.depth + 2.0 * slack),
  }
}
