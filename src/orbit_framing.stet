// Positioning a camera so that it shows a set of points from every side.
part of frustum

// Returns a camera that faces the same way, and the pivot to orbit it about, which is the middle of
// the points' axis-aligned box. The camera centers the smallest ball about the pivot that holds the
// points, and shows it as large as the margin allows. The margin is as for `framing`.
pub fn Camera.frame_for_orbiting(
  self,
  points: [Vector],
  margin: F64 = default_margin,
) -> (Camera, Vector) fails FramingError {
  claim if succeeds { points.all(point => result.0.sees(point)) }
  claim if succeeds { result.0.keeps_settings_of(self) }
  claim if succeeds { identical(result.0.setup.direction, @setup.direction) }

  check_framable(points, margin)

  ball = Ball.around(points)
  (depth, lens) = @fit_ball(ball, 1.0 - 2.0 * margin) else fail :cannot_fit
  eye = ball.center - @forward * depth
  setup = Setup { ..@setup, eye, lens, far: max(@setup.far, 2.0 * depth) }
  camera = finish_move(setup, ball.center, setup.viewport.middle(), depth) catch _ {
    fail :cannot_fit
  }

  if not points.all(point => camera.sees(point)) { fail :cannot_fit }
  (camera, ball.center)
}

data Ball { center: Vector, radius: F64 }

fn Ball.around(points: [Vector]) -> Ball {
  proved require points.size > 0

  var low = points[0], high = points[0]
  for point in points {
    low = low.min(point)
    high = high.max(point)
  }

  center = (low + high) / 2.0
  size = (high - low).max_abs_component()
  if size == 0.0 { return Ball { center, radius: 0.0 } }

  // Dividing by the size keeps a tiny scene's squares from vanishing.
  var farthest = 0.0
  for point in points {
    farthest = max(farthest, ((point - center) / size).length_squared())
  }

  Ball { center, radius: size * farthest.sqrt() }
}

// Rounding makes a ball reach a little farther, as an orbiting camera measures it. The eye's
// rounding grows with the ball's coordinates, and that of the axes and planes with its depth.
fn Ball.reach(self) -> F64 {
  @radius + 2.0 * F64.epsilon() * @center.max_abs_component() + F64.smallest_normal()
}

const reach_per_depth = 32.0 * F64.epsilon()

// The closest that the center can be, with all of the ball's reach past near.
fn Ball.least_depth(self, near: F64) -> F64 { (near + @reach()) / (1.0 - reach_per_depth) }

// Whether a ball is too small for a parallel camera to zoom in on. Rounding shifts the pivot by up
// to 2e-16 of this scale, one way in one orbit and the other way in the next. In a view that fit
// a smaller ball, that could be more than `max_drift`.
fn Ball.is_one_spot(self, near: F64) -> Bool {
  @radius <= 2e-12 * (@center.max_abs_component() + 5.0 * near)
}

// Returns the depth for the ball's center, and the lens. `fill` is the share of the viewport that
// the ball may take up. Its reach has to be in view too, which only matters if the margin or near
// is too small to cover that. There's no answer for a view that's narrower than its own rounding.
fn Camera.fit_ball(self, ball: Ball, fill: F64) -> (F64, Lens)? {
  Setup { lens, near, .. } = @setup
  if lens is :parallel(height) { return @fit_ball_in_parallel(ball, fill, height) }
  if ball.radius == 0.0 { return (2.0 * near, lens) }

  slope = min(@half_width.per_depth, @half_height.per_depth)
  room_per_depth = sine_of(slope) - reach_per_depth
  if room_per_depth <= 0.0 { return none }

  exact_depth = max(ball.radius / sine_of(slope * fill), ball.radius + 2.0 * near)
  (max(exact_depth, max(ball.reach() / room_per_depth, ball.least_depth(near))), lens)
}

fn Camera.fit_ball_in_parallel(self, ball: Ball, fill: F64, height: F64) -> (F64, Lens) {
  Setup { near, viewport, .. } = @setup
  kept_height = if ball.is_one_spot(near) { height } else { 0.0 }

  // With a near of 0, twice the sum would put a spot right on the near plane.
  sum = near + ball.radius
  exact_depth = max(2.0 * sum, sum + @room_to_slide(kept_height, ball.center))
  if ball.radius == 0.0 { return (exact_depth, :parallel(height)) }

  depth = max(exact_depth, ball.least_depth(near))
  half_size = max(ball.radius / fill, ball.reach() + reach_per_depth * depth)
  needed = 2.0 * half_size * max(1.0, viewport.height / viewport.width)
  (depth, :parallel(max(kept_height, needed)))
}

// How far a side of this slope is from the view's center line, at a depth of 1.
fn sine_of(slope: F64) -> F64 { slope / slope.hypot(1.0) }
