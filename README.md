# frustum

Perspective and parallel cameras for Stet. Describe a camera and a viewport, and it projects points,
turns screen positions into rays, classifies bounding boxes and finds their rectangles on the screen,
clips polygons along with their vertices' data, and frames a set of points. It also orbits, pans,
zooms and switches lens.

Add it to your program with `stet add PATH_TO_THIS_FOLDER local/frustum`.

```stet
import local/frustum { Camera, Setup, Vertex, Viewport }
import vectors { vec3 }

fn main() {
  camera = Camera(Setup {
    eye: vec3(0.0, 0.0, 5.0),
    direction: vec3(0.0, 0.0, -1.0),
    lens: :perspective(90.0.to_radians()),  // Or :parallel(height)
    near: 1.0,
    far: 100.0,
    viewport: Viewport { width: 800.0, height: 600.0 },
  })

  if camera.project(vec3(2.0, 1.0, 1.0)) is some(screen) {
    Console.print("{screen.x}, {screen.y} at depth {screen.depth}")  // 550, 225 at depth 4
  }

  Console.print("{camera.classify(vec3(-1.0, -1.0, 6.0), vec3(1.0, 1.0, 8.0))}")  // outside
  Console.print("{camera.ray(400.0, 300.0).at(4.0).z}")  // 0

  // Each vertex has a brightness, and the last one is behind the camera.
  triangle = [
    Vertex { position: vec3(-1.0, -1.0, 2.0), attributes: 0.0 },
    Vertex { position: vec3(1.0, -1.0, 2.0), attributes: 0.0 },
    Vertex { position: vec3(0.0, -1.0, 10.0), attributes: 1.0 },
  ]

  clipped = camera.clip(triangle, (a, b, t) => a + (b - a) * t)
  Console.print("{clipped.map(vertex => vertex.attributes)}")  // [0, 0, 0.25, 0.25]

  framed = camera.framing(triangle.map(vertex => vertex.position))
  Console.print("{framed.sees(triangle[2].position)}")  // true
}
```

demo/main.stet is a small viewer that prints a picture of a town. Build it with
`stet build demo/main.stet -o tmp/town`, and run `tmp/town > tmp/town.svg`.

## Calls

| Call | What it does |
|-|-|
| `Camera(setup)` | Makes a camera, or fails and names the bad setting. `up` is +y unless you set it. To change one, write `Camera(Setup { ..camera.setup, viewport })`. |
| `sees(point)` | Says whether a point is in view. The planes count as in view, but they're rounded, so a point that's exactly on one can go either way. |
| `project(point)` | Returns the screen position and depth, or none if the point is out of view. |
| `unproject(screen)` | Returns the world point at a screen position and depth. |
| `ray(x, y)` | Returns the ray through a screen position, from the near plane to the far one. |
| `classify(corner, opposite)` | Says whether an axis-aligned box is `:inside`, `:outside` or `:partial`. A box that's out of view can be `:partial` too, if no one plane has all of it outside. |
| `screen_rectangle(corner, opposite)` | Returns the left, top, right and bottom of the part of the viewport that an axis-aligned box takes up, or none. See below. |
| `clip(polygon, blend)` | Returns the visible part, with each vertex's position, attributes and screen point. It's empty if there's none. |
| `framing(points, margin)` | Returns a camera that faces the same way and shows all of the points, as large as its near plane allows. The margin is the share of the viewport left empty at each edge, and is 0.05 unless you set it. |

- The world is right-handed. The screen's y grows downward, and the middle of the first pixel is at
  0.5, 0.5.
- A depth is the distance in front of the eye, along its direction, in world units. With
  perspective, it's `1 / depth` and `attribute / depth` that change evenly across the screen.
- Attributes can be of any type that can be copied and holds no borrows, so use Text and not Str.
  `blend(a, b, t)` returns those at the fraction `t` of the way from a to b. Neighbors get identical
  attributes at a cut if `blend` always gives the same answer for the same arguments.
- A cut's `screen` is inside the view, so draw with that, and don't project its `position` again.
  The position is worked out from the screen point, and rounding often leaves it just outside the
  plane that it was cut at. Then `sees` and `project` refuse it, and it can be a little closer than
  `near`. It's never behind the eye.
- **Don't put a polygon exactly on the near or far plane,** as a backdrop might be. Its rounded
  corners may really be outside, and then `clip` drops some or all of it. Put it inside by at least
  1e-14 of the largest coordinate of the eye and its corners. Depths of `near * 1.000001` and
  `far * 0.999999` are enough, unless those coordinates are over 1e8 times the depth.
- Numbers are F64s, and a camera's and a polygon's can be up to 1e100. A cut is accurate to about
  14 digits of its polygon's or the view's size, so make a floor 1e6 wide and not 1e30. Its
  position also loses digits if the eye is far from the origin, or the viewport is far from the
  screen's corner for its size.
- Framing can lose its margin and its centering if the points' spacing, or `near`, is less than
  about 1e-13 of their coordinates. They're still all in view.
- On one core, a million points take about 4 ms, a million boxes 10 ms, and a million triangles
  35 ms, or 300 ms if most of them have to be trimmed.

## A box's rectangle on the screen

Use `screen_rectangle` to draw a frame around an object, hang a label over it, or redraw just the
part of the screen that it covers.

```stet
import local/frustum { Camera, Setup, Viewport }
import vectors { vec3 }

fn main() {
  camera = Camera(Setup {
    eye: vec3(0.0, 0.0, 10.0),
    direction: vec3(0.0, 0.0, -1.0),
    lens: :perspective(90.0.to_radians()),
    near: 1.0,
    far: 100.0,
    viewport: Viewport { width: 800.0, height: 600.0 },
  })

  // This box runs over the viewport's right edge.
  if camera.screen_rectangle(vec3(10.0, -1.0, 0.0), vec3(20.0, 1.0, 5.0)) is some(frame) {
    Console.print("{frame.left.round()}, {frame.top.round()}")  // 700, 240
    Console.print("{frame.right.round()}, {frame.bottom.round()}")  // 800, 360
  }
}
```

- It's the smallest rectangle that holds the box's eight corners, trimmed to the viewport. A corner
  that's out of view lands where it would if the view had no bounds. The sides aren't rounded to
  pixels, and a flat box's or a point's rectangle may have no width or height.
- A corner that's behind the camera has no position, with either lens. Nor has one that's level with
  a perspective eye, which means less than a thousandth of `near` in front of it. A box with such a
  corner is cut, and gets the rectangle of the part in front. A parallel camera cuts it level with
  the eye, and a perspective one at that thousandth of `near`.
- It's none if the box is `:outside`, or its rectangle misses the viewport. A box that's out of view
  can still have one.
- It fails with `BadBox` for a coordinate that isn't finite or is beyond 1e100.
- To cover rounding, each corner is given room of about 2e-15 of its distance from the eye. That's
  usually far less than a pixel, but a turned camera can give the whole viewport to a floor that's
  over 1e15 times as wide as the eye is high.
- That room shows most where a turned perspective camera cuts a box, as when the eye is at a floor's
  very height. With 90 degrees, it's under a ten-thousandth of the viewport's height if the box
  reaches no more than 1e7 times `near` from the eye, and beyond that it grows in proportion.
- A million boxes take about 100 ms, or 450 ms if they all reach behind the camera.

## Moving the camera

Each move returns a new camera, and works with both lenses.

```stet
import local/frustum { Camera, Setup, Viewport }
import vectors { vec3 }

fn main() {
  start = Camera(Setup {
    eye: vec3(0.0, 0.0, 10.0),
    direction: vec3(0.0, 0.0, -1.0),
    lens: :perspective(90.0.to_radians()),
    near: 1.0,
    far: 100.0,
    viewport: Viewport { width: 800.0, height: 600.0 },
  })

  model = [vec3(1.0, 0.0, 0.0), vec3(7.0, 8.0, 0.0), vec3(2.0, 2.0, 0.0)]
  (framed, pivot) = start.frame_for_orbiting(model)

  // A drag turns the camera, and tilts it to look down on the model.
  var camera = framed.orbit(pivot, 30.0.to_radians(), 20.0.to_radians())
  Console.print("{model.all(point => camera.sees(point))}")  // true

  // Another takes a point to the pointer, and the wheel zooms in on it.
  grabbed = model[2]
  camera = camera.pan(grabbed, 460.0, 270.0)
  camera = camera.zoom(grabbed, 2.0)
  camera = camera.switch_lens(grabbed, :parallel)  // Or :perspective(angle)

  // A user can go further than an F64 can follow. If a move fails, keep the camera that you had.
  camera = camera.zoom(grabbed, 1e30) catch _ { camera }
  if camera.project(grabbed) is some(screen) {
    Console.print("{screen.x.round()}, {screen.y.round()}")  // 460, 270
  }
}
```

| Call | What it does |
|-|-|
| `orbit(pivot, turn, tilt)` | Swings the eye and the direction about any point, by angles in radians. The turn is about the setup's up, counterclockwise seen from above. The tilt is about the camera's right, and a positive one looks further down. Tilting stops 1e-6 radians from straight down or up, and a camera that's already closer can only tilt away. |
| `pan(point, x, y)` | Slides the eye across the view until the point lines up with a screen position, at the same depth. The position may be outside the viewport. |
| `zoom(point, factor)` | Makes things at the point's depth look that many times as large. A parallel camera changes its height and slides. A perspective one moves along the line to the point, and stops coming closer when the point's depth is twice `near`. |
| `switch_lens(point, choice)` | Keeps everything at the point's depth where it is on the screen. With `:parallel`, the eye stays. With `:perspective(angle)`, it moves along the direction. |
| `frame_for_orbiting(points, margin)` | Returns a camera and a pivot, which is the middle of the points' axis-aligned box. The camera faces as before, and shows the smallest ball about the pivot that holds the points, centered and as large as the margin allows. A perspective eye keeps at least twice `near` from the ball. A parallel one puts the pivot at twice the sum of `near` and the radius, and keeps its height if the points coincide, unless they need a larger one. |

- For a parallel `frame_for_orbiting`, points count as coinciding if their ball's radius is at most
  `2e-12 * (c + 5 * near)`, where `c` is the size of the pivot's largest coordinate. Any closer in,
  rounding could move the pivot too far on the screen.
- When a zoom or a switch makes its point deeper, `far` goes back to twice that depth, if it's less.
  Framing for orbiting does the same for the pivot's depth.
- A point that belongs on one of the view's planes, like one that's panned to the viewport's edge,
  stays in view. The camera gives way by a rounding error if it has to.
- A camera remembers the pivot of the orbit that made it, so rounding doesn't add up over a run of
  orbits about exactly the same point. Nor does it add up in depth over a run of pans and parallel
  zooms. A camera that you make anew from its `setup` remembers neither.
- Once you've framed points with a margin, near and far cut neither them nor what lies between them,
  however many times you pan, or zoom a parallel camera. Framing leaves room for that: at least 1e-8
  of the view's size, which is the framed height of a parallel lens, or the nearest point's depth
  with perspective. With a `near` of 0, `frame_for_orbiting` also leaves it for coinciding points.
- That has a limit. The eye, the points and the one that you move about must stay within 1e6 times
  that size of each other, and within 1e10 times it of the origin, and the viewport can be at most
  1,000 times as wide as it's high. If you zoom or pan farther out, the points may be cut until you
  come back.
- A move takes about 0.3 microseconds, and framing a million points for orbiting about 15 ms.

`frame_for_orbiting` has `framing`'s default margin and its failures, where `:cannot_fit` also covers
a pivot that can't be centered. The other moves fail with a `MoveError`:

| Case | Why |
|-|-|
| `:bad_point`, `:bad_angle`, `:bad_position`, `:bad_factor` | A number isn't finite or is beyond 1e100, or the factor isn't over 0. |
| `:not_in_front` | The point of a pan, zoom or switch is behind the camera, or level with a perspective eye. |
| `:too_close` | A switch to a field of view would leave the point's depth at `near` or less. |
| `:bad_camera(reason)` | The new camera would be refused, as for a bad field of view, or perspective with a `near` of 0. |
| `:imprecise` | The point should be in view, and rounding would leave it out of view, or over a ten-thousandth of the viewport's height from its place. |

## What's proved

These hold for the F64 arithmetic that really runs, with all of its rounding. "Visible" means what
`sees` says, and "behind" means a negative depth along `camera.forward`. That those match the
camera that you described is only tested.

- **Nothing behind the camera gets a screen position.** `project` answers for exactly the visible
  points, and never for one that's behind or isn't finite. Every vertex from `clip` has a screen
  depth between `near` and `far`, which are never negative. A polygon that's wholly behind comes
  back empty, and a box that's wholly behind has no rectangle.
- **A box with any visible point is never `:outside`,** and every point of an `:inside` box is
  visible.
- **A box that's plainly in or out of view is called so.** It's `:inside` if its eight corners are
  all visible, unless measuring them overflows. It's `:outside` if they all miss the same plane by
  more than rounding, which is 1e-14 of the size of the numbers involved. One with a corner that
  isn't finite is `:partial`.
- **A box's rectangle never reaches outside the viewport.** An `:outside` box has none. A box that's
  wholly in front of the camera, by over a thousandth of `near` with perspective, has one if any of
  its points is visible. That the rectangle holds those points, and is no larger than it should be,
  is only tested.
- **A polygon whose vertices are all visible comes back unchanged,** with the screen points that
  `project` gives.
- **A polygon isn't thrown away** if one of its vertices is in view and on none of the planes, or
  one of its edges passes through the view. It comes back with at least three vertices, and with
  what cutting leaves of each of its edges.
- **Polygons that share an edge get identical cut points on it.** If the edge passes through the
  view, both come back with the same two screen points for it, whichever way it runs in each. If
  they give the edge's ends the same attributes, the positions and attributes are identical too. For
  an edge that lies in one of the planes, that's all so unless one of the polygons comes back empty.
- `screen_rectangle` fails just for a coordinate out of range, and `clip` just for that or for fewer
  than three vertices.
- `framing` leaves the direction, up, the near plane, the viewport, the kind of lens and a field of
  view alone, and never pulls the far plane in.
- **No move changes the viewport, `near` or the setup's up, or pulls `far` in.** A pan changes only
  the eye, and an orbit only the eye and the direction. No other move changes the direction.
- Pan, zoom and switch fail for a point that's behind the camera, or level with a perspective eye.

### Where the proofs stop

- That cuts are in the right places is only tested. The proofs go by `clip`'s own cuts: an edge
  "passes through the view" if they leave a part of it that does more than touch the planes.
- The proofs follow a polygon's edges. They don't cover a polygon that crosses the view with none of
  them, such as a wall that fills the screen, or the vertices that `clip` adds between one edge and
  the next. Nor do they say that a polygon out of view comes back empty, unless it's wholly behind.
- The proofs that a polygon or a shared edge isn't thrown away assume that measuring the vertices
  gives no NaN. The limit of 1e100 is there to ensure that. That it does, and that "out of range"
  means beyond it or not finite, is only tested.
- The proofs about `clip` are checked for attributes of Int, F64 and Text, and the one that compares
  two neighbors for Int alone. Identical positions and attributes are proved for a `blend` that
  edits nothing and uses no ports.

## What's checked on every call

- `framing` tests that its new camera sees every point, and fails if it can't make one that does.
  So does `frame_for_orbiting`, which also tests that the pivot is centered.
- Orbit, pan, zoom and switch test that the point you give them ends up in its place, to a
  ten-thousandth of the viewport's height, and fail if it doesn't. They don't test a point that
  belongs out of view. It's proved that they can't skip the test for a point that was visible: it's
  still visible and where it was, or after a pan to a position in the viewport, at that position.
- `clip` tests that each cut's `position` isn't behind the eye. One that is gets moved forward by
  its rounding error, or to the eye if that isn't enough. So it's proved that no vertex's `position`
  is behind, but that the move is tiny is only tested.

## What's only tested

- That the axes, planes and screen positions are those that the setup describes. They're compared
  with another library's projection matrices.
- Which setups are refused, and that measuring a vertex can't overflow, at the limits of 1e100.
- That `clip` keeps all of the visible part and no more, in the same winding. That's tried on
  convex, concave and self-crossing polygons of 3 to 300 vertices, on closed meshes, and on polygons
  whose arms go around the view.
- That a flat polygon that's clear of the view comes back empty. That's tried on bands that go
  around the view, in planes through its faces, edges and corners.
- That a backdrop covers the screen when it's as far inside near or far as this page advises.
- That cuts have the right attributes, screen points within the viewport, and positions that are
  within rounding of the right place.
- That a box which touches the view in exact geometry isn't culled by the planes' rounding, however
  the camera is turned.
- That a box's rectangle holds the screen position of each visible point, and that a partly visible
  box has one when it has to be cut. That's tried with no allowance for rounding, on boxes' faces,
  edges and corners, at scales from 1e-323 to 1e100.
- That a rectangle's sides are in order and no farther out than they should be, even with a corner
  level with the eye, that what's behind the camera adds nothing to it, and that there's none if it
  misses the viewport.
- That rays and `unproject` undo `project`.
- That framing succeeds, keeps its margin, centers the points, fits tightly, shows what lies between
  the points, and moves the far plane no more than it has to.
- That the moves succeed, and put the eye, the lens and the far plane where this page says. Orbits
  are compared with another library's rotations.
- That near and far don't cut framed points during pans and parallel zooms. That's tried over
  100,000 pans, up to 1e9 from the origin, and with views that are zoomed out by 100,000.
- That no orbit takes a framed point out of view. That's tried over 100,000 orbits, at the origin
  and 1e12 from it, and with margins and near planes that are smaller than rounding.
- That a parallel camera frames close points for orbiting, whichever way it faces, and keeps its
  height for just those that count as coinciding.
- That the horizon stays level, and the picture never flips.
