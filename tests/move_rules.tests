// The rules that all moves share, tried where rounding is most likely to break them.
import random { Rng }
import ./fixtures {
  between, depth_of, has_eye_at, landscape_parallel, landscape_perspective, pick, random_camera,
  random_screen_point, random_vector, shows_at,
}
import ../frustum { Camera, Lens, LensChoice, MoveError, ScreenPoint, Setup, Vector }

// Each move starts from where the last one left the eye, whatever run that one was part of.
test "pans, a zoom and an orbit can follow one another" {
  (setup, zoomed_depth, last_lens) = each(
    (landscape_perspective(), 5.0, landscape_perspective().lens),
    (landscape_parallel(), 10.0, Lens.parallel(10.0)),
  )
  origin = Vector.zero()
  var camera = Camera(setup).pan(origin, 460.0, 270.0)
  expect has_eye_at(camera, -2.0, -1.0, 10.0)

  camera = camera.zoom(origin, 2.0)
  expect has_eye_at(camera, -1.0, -0.5, zoomed_depth)

  camera = camera.pan(origin, 400.0, 300.0)
  expect has_eye_at(camera, 0.0, 0.0, zoomed_depth)

  camera = camera.orbit(origin, 90.0.to_radians(), 0.0)
  expect has_eye_at(camera, zoomed_depth, 0.0, 0.0)

  camera = camera.pan(origin, 460.0, 270.0)
  expect has_eye_at(camera, zoomed_depth, -0.5, 1.0) and camera.setup.lens == last_lens
}

// Most of these are on one of the view's faces, edges or corners.
fn random_rim_point(edit rng: Rng, camera: Camera) -> ScreenPoint {
  Setup { near, far, viewport, .. } = camera.setup
  inner = random_screen_point(edit rng, camera)
  ScreenPoint {
    x: pick(edit rng, [viewport.x, inner.x, viewport.x + viewport.width]),
    y: pick(edit rng, [viewport.y, inner.y, viewport.y + viewport.height]),
    depth: pick(edit rng, [near, inner.depth, far]),
  }
}

type Move = orbit(F64, F64) | pan(ScreenPoint) | zoom(F64) | switch_lens(LensChoice)

fn random_move(edit rng: Rng, camera: Camera) -> Move {
  match rng.below(5) {
    0 => :orbit(between(edit rng, -4.0, 4.0), between(edit rng, -2.0, 2.0))
    1 => :pan(random_rim_point(edit rng, camera))
    2 => :zoom(between(edit rng, -3.0, 3.0).exp())
    3 => :switch_lens(:parallel)
    else => :switch_lens(:perspective(between(edit rng, 0.01, 3.0)))
  }
}

fn moved(camera: Camera, point: Vector, move: Move) -> Camera fails MoveError {
  match move {
    :orbit(turn, tilt) => camera.orbit(point, turn, tilt)
    :pan(to) => camera.pan(point, to.x, to.y)
    :zoom(factor) => camera.zoom(point, factor)
    :switch_lens(choice) => camera.switch_lens(point, choice)
  }
}

test "a visible point on the rim of the view is still visible after a move about it" (seed: Int) {
  var rng = random.new(seed)
  for _ in 0..100 {
    camera = random_camera(edit rng)
    point = camera.unproject(random_rim_point(edit rng, camera))
    from = camera.project(point) else continue
    move = random_move(edit rng, camera)
    after = moved(camera, point, move) catch :too_close { continue }
    goal = if move is :pan(to) { to } else { from }
    expect shows_at(after, point, goal.x, goal.y)
    if move is :orbit(_, _) | :pan(_) { expect depth_of(after, point).is_near(from.depth, 1e-10) }
    if move is :switch_lens(:parallel) { expect after.setup.eye == camera.setup.eye }
  }
}

test "far from the origin, a move either puts its point in place or says that it can't" (
  seed: Int,
) {
  var rng = random.new(seed)
  for exponent in 0..=20 {
    eye = random_vector(edit rng, 10.0.powi(exponent))
    camera = Camera(Setup { ..random_camera(edit rng).setup, eye })
    point = camera.unproject(random_rim_point(edit rng, camera))
    from = camera.project(point) else continue
    move = random_move(edit rng, camera)
    after = moved(camera, point, move) catch e {
      expect e is :too_close or (e is :imprecise and exponent > 6)
      continue
    }

    goal = if move is :pan(to) { to } else { from }
    screen = after.project(point) else panic("a move took its point out of view")
    expect (screen.x - goal.x).hypot(screen.y - goal.y) <= camera.setup.viewport.height / 10000.0
  }
}
