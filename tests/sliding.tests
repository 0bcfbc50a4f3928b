// Near and far keep clear of what's been framed, while the eye slides across the view.
import vectors { vec3 }
import ../fixtures { clip_positions, facing, setup_a, setup_b, shows_at }
import ../frustum { Camera, Vector }

fn wall(middle: Vector, across: Vector, upward: Vector) -> List<Vector> {
  [-across - upward, across - upward, across + upward, upward - across].map(v => middle + v)
}

fn shows_whole(camera: Camera, polygon: [Vector]) -> Bool {
  clip_positions(camera, polygon).map(vertex => vertex.position) == polygon
}

test "a framed wall stays whole when a parallel camera zooms out and back in" {
  factor = each(100.0, 10_000.0)
  corners = wall(vec3(0.0, 0.0, 0.0), vec3(3.0, 0.0, -5.0), vec3(0.0, 3.0, 0.0))
  framed = Camera(facing(vec3(-5.0, 0.0, -3.0), :parallel(20.0))).framing(corners)
  zoomed_out = framed.zoom(corners[0], 1.0 / factor)
  expect shows_whole(zoomed_out, corners)

  for camera in [framed, zoomed_out.zoom(corners[0], factor)] {
    expect shows_whole(camera, corners)
    expect shows_at(camera, corners[0], 40.0, 485.218472)
    expect shows_at(camera, corners[2], 760.0, 114.781528)
  }
}

test "a framed wall stays whole through a long drag" {
  lens = each(setup_a().lens, setup_b().lens)
  size = each(100.0, 0.01)
  (middle, pans) = each((vec3(0.0, 0.0, 0.0), 100_000), (vec3(5e6, 0.0, 5e6), 10_000))
  corners = wall(middle, vec3(5.0, 0.0, -3.0) * size, vec3(0.0, 3.0, 0.0) * size)
  var camera = Camera(facing(vec3(-3.0, 0.0, -5.0), lens)).framing(corners)
  for i in 1..=pans {
    camera = camera.pan(middle, 400.0 + F64(i % 20), 300.0)
    expect shows_whole(camera, corners)
  }
}
