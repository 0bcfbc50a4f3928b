import random
import vectors { vec3 }
import ./fixtures {
  corners_of, depth_of, half_height_at, parallel_setup, pick, random_camera, random_vector,
  square_setup,
}
import ../frustum { Camera, Setup, Vector, Visibility }

fn Camera.classify_cube(self, center: Vector, half: F64) -> Visibility {
  @classify(center - vec3(half, half, half), center + vec3(half, half, half))
}

test "a box is inside, partial or outside as it moves through each plane" {
  camera = Camera(each(square_setup(), parallel_setup()))
  (on_plane, outward) = each(
    (vec3(0.0, 0.0, -camera.setup.near), vec3(0.0, 0.0, 1.0)),
    (vec3(0.0, 0.0, -100.0), vec3(0.0, 0.0, -1.0)),
    (vec3(-10.0, 0.0, -10.0), vec3(-1.0, 0.0, 0.0)),
    (vec3(10.0, 0.0, -10.0), vec3(1.0, 0.0, 0.0)),
    (vec3(0.0, -10.0, -10.0), vec3(0.0, -1.0, 0.0)),
    (vec3(0.0, 10.0, -10.0), vec3(0.0, 1.0, 0.0)),
  )

  expect camera.classify_cube(on_plane - outward * 1e-9, 1e-10) == :inside
  expect camera.classify_cube(on_plane, 1e-10) == :partial
  expect camera.classify_cube(on_plane + outward * 1e-9, 1e-10) == :outside
}

test "a box is partial when it's visible and none of its corners are" {
  camera = Camera(each(square_setup(), parallel_setup()))
  expect camera.classify_cube(vec3(0.0, 0.0, 0.0), 1000.0) == :partial
  expect camera.classify(vec3(-500.0, -0.1, -5.0), vec3(500.0, 0.1, -5.1)) == :partial
}

test "a box that exactly fills the view is inside, and one that only touches it is partial" {
  camera = Camera(parallel_setup())
  expect camera.classify(vec3(-10.0, -10.0, -100.0), vec3(10.0, 10.0, 0.0)) == :inside
  expect camera.classify(vec3(10.0, 10.0, 0.0), vec3(11.0, 11.0, 1.0)) == :partial
}

// This camera's axes are rounded, but its planes pass exactly through points with whole
// coordinates.
test "rounding doesn't hide a box that touches a plane in exact geometry" {
  camera = Camera(Setup { ..square_setup(), direction: vec3(3.0, 0.0, 4.0), near: 5.0 })
  n = F64(each(1..=20))
  on_plane = each(
    vec3(-n, 0.0, 7.0 * n),
    vec3(7.0 * n, 0.0, n),
    vec3(3.0 * n, 5.0 * n, 4.0 * n),
    vec3(3.0 + n / 4.0 / 2.0, 0.0, 4.0 - 3.0 * n / 32.0),
    vec3(60.0 + 4.0 * n, 0.0, 80.0 - 3.0 * n),
  )

  expect camera.classify(on_plane, on_plane) != :outside
}

test "a box that touches a plane isn't culled when up is close to the direction" {
  direction = vec3(2.0, 3.0, 6.0)
  camera = Camera(Setup { ..square_setup(), direction, up: direction * 1e3 + vec3(3.0, -6.0, 2.0) })
  expect camera.classify(vec3(-7.0, 7.0, 7.0), vec3(-7.0, 7.0, 7.0)) != :outside
}

// These axes have whole coordinates, and are exactly as long as each other and at right angles. So
// the planes pass exactly through whole points, however far up leans toward the direction.
test "no camera culls a box that touches its view in exact geometry" (seed: Int) {
  var rng = random.new(seed)
  [w, x, y, z] = List.filled_by(4, _ => F64(rng.between(-9, 9))) else never
  length = w * w + x * x + y * y + z * z
  if length == 0.0 { return }

  direction = vec3(w * w + x * x - y * y - z * z, 2.0 * (x * y + w * z), 2.0 * (x * z - w * y))
  up = vec3(2.0 * (x * y - w * z), w * w - x * x + y * y - z * z, 2.0 * (y * z + w * x))
  right = direction.cross(up) / length
  lean = pick(edit rng, [0.0, 1.0, 1e3, 1e6, 1e11]) * pick(edit rng, [1.0, -1.0])
  camera = Camera(Setup {
    ..square_setup(),
    direction,
    up: up + direction * lean,
    lens: if rng.chance(0.5) { square_setup().lens } else { :parallel(20.0 * length) },
    near: length,
    far: 20.0 * length,
  })

  for _ in 0..20 {
    depth = F64(pick(edit rng, [1, 20, rng.between(1, 20)]))
    half = if camera.setup.lens is :parallel(_) { 10 } else { depth.to_int() else never }
    across = F64(pick(edit rng, [-half, half, rng.between(-half, half)]))
    upward = F64(pick(edit rng, [-half, half, rng.between(-half, half)]))
    point = direction * depth + right * across + up * upward
    expect camera.classify(point, point) != :outside
  }
}

test "a box that's endless or isn't a number is partial" {
  camera = Camera(each(square_setup(), parallel_setup()))
  expect camera.classify_cube(vec3(0.0, 0.0, 0.0), each(F64.infinity(), F64.max_value()))
    == :partial
  expect camera.classify(vec3(0.0, 0.0, -5.0), vec3(0.0, F64.nan(), -6.0)) == :partial
}

test "a box's class agrees with the points in it" (seed: Int) {
  var rng = random.new(seed)
  camera = random_camera(edit rng)
  for _ in 0..10 {
    corner = random_vector(edit rng, 8.0)
    size = random_vector(edit rng, 3.0)
    class = camera.classify(corner, corner + size)
    expect camera.classify(corner + size, corner) == class

    // These are the corners, the middles of the edges and faces, and the center.
    samples =
      List.filled_by(27, i => corner + size * vec3(F64(i % 3), F64(i / 3 % 3), F64(i / 9)) / 2.0)
    expect (class == :inside) == samples.all(point => camera.sees(point))
    expect class != :outside or not samples.any(point => camera.sees(point))
  }
}

// How far a point is outside each of the six planes, worked out from the setup by trigonometry.
fn distances_outside(camera: Camera, point: Vector) -> [F64; 6] {
  Setup { eye, near, far, viewport, .. } = camera.setup
  (x, y) = (camera.right.dot(point - eye), camera.up.dot(point - eye))
  depth = depth_of(camera, point)
  top = half_height_at(camera, depth)
  side = top * viewport.width / viewport.height
  [near - depth, depth - far, -side - x, x - side, y - top, -top - y]
}

test "a turned camera culls just the boxes that are wholly outside one plane" (seed: Int) {
  var rng = random.new(seed), unseen = Set.of(List.filled_by(6, i => i))
  while not unseen.is_empty() {
    camera = random_camera(edit rng)
    corner = random_vector(edit rng, 12.0)
    size = random_vector(edit rng, 3.0)
    distances = corners_of(corner, size).map(point => distances_outside(camera, point))
    missed = List.filled_by(6, i => i).filter(plane => distances.all(each => each[plane] > 0.0))
    expect (camera.classify(corner, corner + size) == :outside) == not missed.is_empty()

    // It goes on until each plane has culled a box by itself.
    if missed is [plane] { _ = unseen.swap_remove(plane) }
  }
}
