// Near and far keep clear of what's been framed, while the eye slides across the view.
import random { Rng }
import vectors { vec3 }
import ./fixtures {
  between, clip_positions, depth_of, facing, landscape_parallel, landscape_perspective, pick,
  random_camera, random_screen_point, random_sheet, random_vector, shows_at,
}
import ../frustum { Camera, Setup, Vector }

fn wall(middle: Vector, across: Vector, upward: Vector) -> List<Vector> {
  [-across - upward, across - upward, across + upward, upward - across].map(v => middle + v)
}

fn shows_whole(camera: Camera, polygon: [Vector]) -> Bool {
  clip_positions(camera, polygon).map(vertex => vertex.position) == polygon
}

test "a framed wall stays whole when a parallel camera zooms out and back in" {
  factor = each(100.0, 10_000.0)
  corners = wall(vec3(0.0, 0.0, 0.0), vec3(3.0, 0.0, -5.0), vec3(0.0, 3.0, 0.0))
  framed = Camera(facing(vec3(-5.0, 0.0, -3.0), :parallel(20.0))).framing(corners)
  zoomed_out = framed.zoom(corners[0], 1.0 / factor)
  expect shows_whole(zoomed_out, corners)

  for camera in [framed, zoomed_out.zoom(corners[0], factor)] {
    expect shows_whole(camera, corners)
    expect shows_at(camera, corners[0], 40.0, 485.218472)
    expect shows_at(camera, corners[2], 760.0, 114.781528)
  }
}

test "a framed wall comes back whole from a zoom that's far beyond the README's limit" {
  corners = wall(vec3(0.0, 0.0, 0.0), vec3(3.0, 0.0, -5.0), vec3(0.0, 3.0, 0.0))
  framed = Camera(facing(vec3(-5.0, 0.0, -3.0), :parallel(20.0))).framing(corners)
  grabbed = each(corners)
  expect shows_whole(framed.zoom(grabbed, 1e-12).zoom(grabbed, 1e12), corners)
}

test "a framed wall stays whole through a long drag" {
  lens = each(landscape_perspective().lens, landscape_parallel().lens)
  size = each(100.0, 0.01)
  (middle, pans) = each((vec3(0.0, 0.0, 0.0), 100_000), (vec3(5e6, 0.0, 5e6), 10_000))
  corners = wall(middle, vec3(5.0, 0.0, -3.0) * size, vec3(0.0, 3.0, 0.0) * size)
  var camera = Camera(facing(vec3(-3.0, 0.0, -5.0), lens)).framing(corners)
  for i in 1..=pans {
    camera = camera.pan(middle, 400.0 + F64(i % 20), 300.0)
    expect shows_whole(camera, corners)
  }
}

data Scene { camera: Camera, points: List<Vector> }

// Frames some points in either way. Most scenes have no thickness, and so lie along near or far.
fn random_scene(edit rng: Rng) -> Scene {
  setup = random_camera(edit rng).setup
  least_near = if setup.lens is :parallel(_) { 0.0 } else { 0.01 }
  before = Camera(Setup { ..setup, near: pick(edit rng, [setup.near, least_near]) })
  center = random_vector(edit rng, pick(edit rng, [0.0, 1e3, 5e6]))
  reach = pick(edit rng, [0.1, 3.0, 1e3])
  points = random_sheet(edit rng, before, center, reach, pick(edit rng, [1, 4, 4, 8]))
  camera = if rng.chance(0.7) {
    before.framing(points)
  } else {
    before.frame_for_orbiting(points).0
  }

  Scene { camera, points }
}

fn Scene.random_point(self, edit rng: Rng) -> Vector {
  [a, b] = List.filled_by(2, _ => pick(edit rng, @points)) else never
  a.mix(b, rng.float())
}

// This ignores the sides, since a slide may take the points off the screen.
fn is_uncut(camera: Camera, points: [Vector]) -> Bool {
  points.all(point => camera.setup.near <= depth_of(camera, point) <= camera.setup.far)
}

test "near and far cut nothing that's framed, in any run of pans and parallel zooms" (seed: Int) {
  var rng = random.new(seed)
  scene = random_scene(edit rng)
  points = scene.points + List.filled_by(4, _ => scene.random_point(edit rng))
  background = scene.camera.unproject(random_screen_point(edit rng, scene.camera))
  var camera = scene.camera
  for _ in 0..10 {
    // A drag keeps hold of one point, so its rounding tends to go the same way each time.
    grabbed = pick(edit rng, [background, scene.random_point(edit rng)])
    for _ in 0..200 {
      to = random_screen_point(edit rng, camera)
      camera = camera.pan(grabbed, to.x, to.y)
      expect is_uncut(camera, points)
    }

    if (scene.camera.setup.lens, camera.setup.lens) is (:parallel(first), :parallel(height)) {
      camera = camera.zoom(grabbed, height / (first * 10.0.pow(between(edit rng, 0.0, 5.0))))
      expect is_uncut(camera, points)
    }
  }
}

// Out here, each pan rounds the eye by a good part of any room that framing could leave.
test "rounding doesn't add up over a long drag far from the origin" (seed: Int) {
  var rng = random.new(seed)
  before = random_camera(edit rng)
  middle = random_vector(edit rng, 1e9)
  corners = wall(middle, before.right * 0.5, before.up * 0.5)
  var camera = before.framing(corners)
  depth = depth_of(camera, middle)
  for _ in 0..1000 {
    to = random_screen_point(edit rng, camera)
    camera = camera.pan(pick(edit rng, corners), to.x, to.y)
    expect is_uncut(camera, corners) and depth_of(camera, middle).is_near(depth, 3e-7)
  }
}
