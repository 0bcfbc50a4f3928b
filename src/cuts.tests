import ../tests/fixtures { square_setup }

test "an edge is cut where it meets the plane, measured from its nearer end" {
  camera = Camera(square_setup())
  (a, b) = (camera.place(vec3(0.0, 0.0, -4.0)), camera.place(vec3(0.0, 0.0, 0.0)))
  place = camera.place(vec3(0.0, 0.0, -1.0))
  expect camera.crosses(:near, a, b)
  expect camera.cut(:near, a, b) == Cut { place, is_from_b: true, fraction: 0.25 }
  expect camera.cut(:near, b, a) == Cut { place, is_from_b: false, fraction: 0.25 }
}

test "when both ends are as near, the cut is measured from the one inside" {
  camera = Camera(square_setup())
  (inside, outside) = (camera.place(vec3(3.0, 0.0, -4.0)), camera.place(vec3(5.0, 0.0, -4.0)))
  expect not camera.cut(:right, inside, outside).is_from_b
  expect camera.cut(:right, outside, inside).is_from_b
}

test "an edge that ends on a plane doesn't cross it" {
  camera = Camera(square_setup())
  on_plane = camera.place(vec3(0.0, 0.0, -1.0))
  other = camera.place(vec3(0.0, 0.0, each(-5.0, -1.0, 5.0)))
  expect not camera.crosses(:near, on_plane, other) and not camera.crosses(:near, other, on_plane)
}

test "a cut on a very long edge is exactly on the plane" {
  camera = Camera(square_setup())
  (ahead, behind) = (camera.place(vec3(0.0, 0.0, -1e30)), camera.place(vec3(0.0, 0.0, 3e30)))
  expect camera.cut(:near, ahead, behind).place.depth == 1.0

  (left, right) = (camera.place(vec3(-1e30, 0.0, -4.0)), camera.place(vec3(3e30, 0.0, -4.0)))
  expect camera.cut(:left, left, right).place == camera.place(vec3(-4.0, 0.0, -4.0))
}

test "a cut on a very long edge is exactly on each of the four sides" {
  camera = Camera(square_setup())
  (side, outward) = each(
    (Side.left, vec3(-1.0, 0.0, 0.0)),
    (Side.right, vec3(1.0, 0.0, 0.0)),
    (Side.top, vec3(0.0, 1.0, 0.0)),
    (Side.bottom, vec3(0.0, -1.0, 0.0)),
  )

  middle = vec3(0.0, 0.0, -4.0)
  (outside, inside) = (camera.place(middle + outward * 1e30), camera.place(middle - outward * 3e30))
  expect camera.cut(side, outside, inside).place == camera.place(middle + outward * 4.0)
}
