// Positioning a camera so that it shows a set of points from every side.
part of frustum

// Returns a camera that faces the same way, and the pivot to orbit it about, which is the middle of
// the points' axis-aligned box. The camera centers the smallest ball about the pivot that holds the
// points, and shows it as large as the margin allows. The margin is as for `framing`.
pub fn Camera.frame_for_orbiting(
  self,
  points: [Vector],
  margin: F64 = default_margin,
) -> (Camera, Vector) fails FramingError {
  claim if succeeds { points.all(point => result.0.sees(point)) }
  claim if succeeds { result.0.keeps_settings_of(self) }
  claim if succeeds { identical(result.0.setup.direction, @setup.direction) }

  check_framable(points, margin)

  ball = Ball.around(points)
  (depth, lens) = @fit_ball(ball, 1.0 - 2.0 * margin) else fail :cannot_fit
  eye = ball.center - @forward * depth
  setup = Setup { ..@setup, eye, lens, far: max(@setup.far, 2.0 * depth) }
  camera = finish_move(setup, ball.center, setup.viewport.middle(), depth) catch _ {
    fail :cannot_fit
  }

  if not points.all(point => camera.sees(point)) { fail :cannot_fit }
  (camera, ball.center)
}

data Ball { center: Vector, radius: F64 }

fn Ball.around(points: [Vector]) -> Ball {
  proved require points.size > 0

  var low = points[0], high = points[0]
  for point in points {
    low = low.min(point)
    high = high.max(point)
  }

  center = (low + high) / 2.0
  size = (high - low).max_abs_component()
  if size == 0.0 { return Ball { center, radius: 0.0 } }

  // Dividing by the size keeps a tiny scene's squares from vanishing.
  var farthest = 0.0
  for point in points {
    farthest = max(farthest, ((point - center) / size).length_squared())
  }

  Ball { center, radius: size * farthest.sqrt() }
}

// Rounding makes a ball a little larger, as an orbiting camera measures it. The eye's rounding
// grows with the ball's coordinates, and is covered here.
fn Ball.padded_radius(self) -> F64 {
  @radius + 2.0 * F64.epsilon() * @center.max_abs_component() + F64.smallest_normal()
}

// The rounding of the axes and planes grows with the ball's depth instead.
const padding_per_depth = 32.0 * F64.epsilon()

// The closest that the center can be, with all of the padded ball past near.
fn Ball.depth_to_clear(self, near: F64) -> F64 {
  (near + @padded_radius()) / (1.0 - padding_per_depth)
}

// Whether a ball is too small for a parallel camera to zoom in on. Rounding shifts the pivot by up
// to 2e-16 of this scale, one way in one orbit and the other way in the next. In a view that fit
// a smaller ball, that could be more than `max_drift`.
fn Ball.counts_as_point(self, near: F64) -> Bool {
  @radius <= 2e-12 * (@center.max_abs_component() + 5.0 * near)
}

// Returns the depth for the ball's center, and the lens. `fill` is the share of the viewport that
// the ball may take up. Its padding has to be in view too, which only matters if the margin or near
// is too small to cover that. There's no answer for a view that's narrower than its own rounding.
fn Camera.fit_ball(self, ball: Ball, fill: F64) -> (F64, Lens)? {
  Setup { lens, near, .. } = @setup
  if lens is :parallel(height) { return @fit_ball_in_parallel(ball, fill, height) }
  if ball.radius == 0.0 { return (2.0 * near, lens) }

  slope = min(@half_width.per_depth, @half_height.per_depth)
  room_per_depth = sine_of(slope) - padding_per_depth
  if room_per_depth <= 0.0 { return none }

  exact_depth = max(ball.radius / sine_of(slope * fill), ball.radius + 2.0 * near)
  (max(exact_depth, max(ball.padded_radius() / room_per_depth, ball.depth_to_clear(near))), lens)
}

fn Camera.fit_ball_in_parallel(self, ball: Ball, fill: F64, height: F64) -> (F64, Lens) {
  near = @setup.near

  // Any height shows a single point.
  if ball.radius == 0.0 { return (@depth_for_point(ball, height), :parallel(height)) }

  // Points that almost coincide keep the height too, unless it's too small for them.
  if ball.counts_as_point(near) {
    depth = max(@depth_for_point(ball, height), ball.depth_to_clear(near))
    return (depth, :parallel(max(height, @height_to_show(ball, depth, fill))))
  }

  depth = max(2.0 * (near + ball.radius), ball.depth_to_clear(near))
  (depth, :parallel(@height_to_show(ball, depth, fill)))
}

// A parallel camera puts a ball's center at twice the sum of near and the radius. With a near of 0,
// that would put a point right on the near plane, so this keeps room to slide.
fn Camera.depth_for_point(self, ball: Ball, height: F64) -> F64 {
  sum = @setup.near + ball.radius
  max(2.0 * sum, sum + @room_to_slide(height, ball.center))
}

// The least height at which a parallel lens shows a ball at this depth.
fn Camera.height_to_show(self, ball: Ball, depth: F64, fill: F64) -> F64 {
  viewport = @setup.viewport
  half_size = max(ball.radius / fill, ball.padded_radius() + padding_per_depth * depth)
  2.0 * half_size * max(1.0, viewport.height / viewport.width)
}

// How far a side of this slope is from the view's center line, at a depth of 1.
fn sine_of(slope: F64) -> F64 { slope / slope.hypot(1.0) }
