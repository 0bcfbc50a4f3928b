// The proofs that no visible polygon is thrown away rely on this.
test "measuring a vertex can't overflow, even at the limits of what's accepted" {
  eye = vec3(1e100, -1e100, 1e100)
  camera = Camera(Setup {
    eye,
    direction: each(vec3(0.0, 0.0, -1.0), vec3(-1.0, 1.0, -1.0), vec3(1.0, 1.0, 0.0)),
    lens: each(Lens.perspective(pi / 2.0), Lens.parallel(2.0)),
    near: 1.0,
    far: 1e100,
    viewport: Viewport { width: 1e100, height: 1.0 },
  })

  n = max_magnitude
  place = camera.place(vec3(each(-n, n), each(-n, n), each(-n, n)))
  expect [place.left, place.right, place.top, place.bottom, place.depth].all(x => x.abs() < 1e202)
}
