// The terms that the moves' claims are stated in.
part of frustum

// No move changes the viewport, near or the setup's up, or pulls far in.
spec fn Camera.keeps_settings_of(self, before: Camera) -> Bool {
  identical(@setup.viewport, before.setup.viewport)
    and identical(@setup.near, before.setup.near)
    and identical(@setup.up, before.setup.up)
    and @setup.far >= before.setup.far
}

// The point is in view, and within a ten-thousandth of the viewport's height from x and y.
spec fn Camera.has_at_spot(self, point: Vector, x: F64, y: F64) -> Bool {
  @project(point) is some(screen)
    and (screen.x - x).hypot(screen.y - y) <= 1e-4 * @setup.viewport.height
}

// If the point was visible before, it's still where it was on the screen.
spec fn Camera.keeps_spot_of(self, before: Camera, point: Vector) -> Bool {
  screen = before.project(point) else return true
  identical(self, before) or @has_at_spot(point, screen.x, screen.y)
}

// Whether a move can be about this point, however close to the eye it is.
spec fn Camera.has_in_front(self, point: Vector) -> Bool {
  depth = @forward.dot(point - @setup.eye)
  not (depth < 0.0 or (depth == 0.0 and @setup.lens is :perspective(_)))
}
