# frustum

This package works out what a 3D camera puts on the screen, for viewers that are written in Stet.
You describe a perspective or parallel camera and its viewport. It then projects points, turns
screen positions into rays, culls bounding boxes, and clips polygons along with their vertices'
data. It can also frame a model, and orbit, pan and zoom about it. It draws nothing itself.

Add it to your program with `stet add PATH_TO_THIS_FOLDER local/frustum`.

## Putting a scene on the screen

Make a camera, skip the objects whose boxes are outside its view, and clip the polygons of the rest.
Each vertex that comes back has a screen position to draw with.

```stet
import local/frustum { Camera, Setup, Vertex, Viewport }
import vectors { vec3 }

fn main() {
  camera = Camera(Setup {
    eye: vec3(0.0, 0.0, 5.0),
    direction: vec3(0.0, 0.0, -1.0),
    lens: :perspective(90.0.to_radians()),  // Or :parallel(height)
    near: 1.0,
    far: 100.0,
    viewport: Viewport { width: 800.0, height: 600.0 },
  })

  // Each vertex has a brightness, and the last one is behind the camera.
  triangle = [
    Vertex { position: vec3(-1.0, -1.0, 2.0), attributes: 0.0 },
    Vertex { position: vec3(1.0, -1.0, 2.0), attributes: 0.0 },
    Vertex { position: vec3(0.0, -1.0, 10.0), attributes: 1.0 },
  ]

  // These are two opposite corners of the triangle's bounding box.
  if camera.classify(vec3(-1.0, -1.0, 2.0), vec3(1.0, -1.0, 10.0)) == :outside { return }

  for vertex in camera.clip(triangle, (a, b, t) => a + (b - a) * t) {
    Console.print("{vertex.screen.x.round()}, {vertex.screen.y.round()}: {vertex.attributes}")
  }
}
```

The triangle is cut where it leaves the view, so this prints four vertices:

```
300, 400: 0
500, 400: 0
625, 600: 0.25
175, 600: 0.25
```

The world is right-handed. The screen's y grows downward, and the middle of the first pixel is at
0.5, 0.5. A depth is the distance in front of the eye, along its direction, in world units.

| Call | What it does |
|-|-|
| `Camera(setup)` | Makes a camera, or fails and names the bad setting. `up` is +y unless you set it. `near` must be over 0, though it may be 0 with a parallel lens. To change a setting, write `Camera(Setup { ..camera.setup, viewport })`. |
| `sees(point)` | Says whether a point is in view. |
| `project(point)` | Returns the screen position and depth, or none if the point is out of view. |
| `unproject(screen)` | Returns the world point at a screen position and depth, which needn't be in view. |
| `ray(x, y)` | Returns the ray through a screen position, from the near plane to the far one. The position may be outside the viewport. |
| `classify(corner, opposite)` | Says whether an axis-aligned box is `:inside`, `:outside` or `:partial`. One that's out of view is `:partial` too, if no one plane has all of it outside. |
| `screen_rectangle(corner, opposite)` | Returns the smallest rectangle that holds such a box's corners, trimmed to the viewport, for drawing a frame or a label. A box that reaches behind the camera gets the rectangle of its part in front. It's none if the box is `:outside` or the rectangle misses the viewport, but a box that's out of view can have one. |
| `clip(polygon, blend)` | Returns the visible part, with each vertex's position, attributes and screen point. It's empty if there's none. |

When you clip, keep these in mind:

- `blend(a, b, t)` returns the attributes at the fraction `t` of the way from a to b. Neighbors get
  identical attributes at a cut if it always gives the same answer for the same arguments.
- Attributes can be of any type that can be copied and holds no borrows, so use Text and not Str.
- With perspective, it's `1 / depth` and `attribute / depth` that change evenly across the screen.
- Draw with each vertex's `screen`, and don't project its `position` again.
- **A quad that isn't flat can lose part of its picture at the near plane,** so split it into
  triangles first.
- A concave polygon that's cut into pieces comes back as one outline, whose joins show if you stroke
  it.

## Moving the camera

A camera never changes, so each move returns a new one. They all work with both lenses.

```stet
import local/frustum { Camera, Setup, Viewport }
import vectors { vec3 }

fn main() {
  start = Camera(Setup {
    eye: vec3(0.0, 0.0, 10.0),
    direction: vec3(0.0, 0.0, -1.0),
    lens: :perspective(90.0.to_radians()),
    near: 1.0,
    far: 100.0,
    viewport: Viewport { width: 800.0, height: 600.0 },
  })

  model = [vec3(1.0, 0.0, 0.0), vec3(7.0, 8.0, 0.0), vec3(2.0, 2.0, 0.0)]
  (framed, pivot) = start.frame_for_orbiting(model)

  // A drag turns the camera, and tilts it to look down on the model.
  var camera = framed.orbit(pivot, 30.0.to_radians(), 20.0.to_radians())
  Console.print("{model.all(point => camera.sees(point))}")  // true

  // Another takes a point to the pointer, and the wheel zooms in on it.
  grabbed = model[2]
  camera = camera.pan(grabbed, 460.0, 270.0)
  camera = camera.zoom(grabbed, 2.0)
  camera = camera.switch_lens(grabbed, :parallel)  // Or :perspective(angle)

  // A user can go further than an F64 can follow. If a move fails, keep the camera that you had.
  camera = camera.zoom(grabbed, 1e30) catch _ { camera }
  if camera.project(grabbed) is some(screen) {
    Console.print("{screen.x.round()}, {screen.y.round()}")  // 460, 270
  }
}
```

| Call | What it does |
|-|-|
| `framing(points, margin)` | Returns a camera that faces the same way and shows all of the points, as large as its near plane allows. It moves the eye, and may change a parallel lens's height and push `far` back. The margin is the share of the viewport that's left empty at each edge, and is 0.05 unless you set it. |
| `frame_for_orbiting(points, margin)` | Frames the smallest ball about the middle of the points' axis-aligned box that holds them, so that they stay in view as you orbit. It returns the camera, and that middle as the pivot. |
| `orbit(pivot, turn, tilt)` | Swings the camera about any point, by angles in radians. The turn is about the setup's up, counterclockwise seen from above. A positive tilt looks further down, and tilting stops just short of straight down or up. |
| `pan(point, x, y)` | Slides the eye across the view until the point lines up with a screen position, at the same depth. The position may be outside the viewport. |
| `zoom(point, factor)` | Makes things at the point's depth look that many times as large. A parallel camera changes its height and slides. A perspective one moves along the line to the point, and stops coming closer when the point's depth is twice `near`. |
| `switch_lens(point, choice)` | Keeps everything at the point's depth where it is on the screen. With `:parallel`, the eye stays. With `:perspective(angle)`, it moves along the direction. |

Both kinds of framing fail with a `FramingError` for no points, a point out of range, a margin that
isn't from 0 to under 0.5, or points that no view can fit. The other moves fail with a `MoveError`:

| Case | Why |
|-|-|
| `:bad_point`, `:bad_angle`, `:bad_position`, `:bad_factor` | A number is out of range, or the factor isn't over 0. |
| `:not_in_front` | The point of a pan, zoom or switch is behind the camera, or level with a perspective eye. |
| `:too_close` | A switch to a field of view would leave the point's depth at `near` or less. |
| `:bad_camera(reason)` | The new camera would be refused, as for a bad field of view, or perspective with a `near` of 0. |
| `:imprecise` | The point should be in view, and rounding would leave it out of view, or over a ten-thousandth of the viewport's height from its place. |

NOTES.md has the finer rules, such as exactly where framing puts the eye and the far plane.

## Limits on precision

Numbers are F64s. A size or a coordinate is out of range if it isn't finite or is beyond 1e100. Then
a camera is refused, `screen_rectangle` fails with `BadBox`, and `clip` with a `PolygonError`. Of
the limits below, an ordinary scene is only likely to meet the first three.

- **A point that's exactly on a plane can go either way,** since the planes are rounded. That's why
  `sees` and `project` often refuse a cut's `position`. It can be a little closer than `near`, but
  is never behind the eye.
- **A polygon that's exactly on the near or far plane can vanish,** in part or in whole. Put a
  backdrop inside by at least 1e-14 of the largest coordinate of the eye and its corners. Depths of
  `near * 1.000001` and `far * 0.999999` are enough, unless those coordinates are over 1e8 times the
  depth.
- **A huge floor is drawn wrongly, with no failure.** A cut is accurate to about 14 digits of its
  polygon's or the view's size. From 2 units up, a floor that's 1e12 wide is right to within a
  pixel, but one that reaches 1e18 each way can lose all of its picture. So make a floor 1e6 wide.
- A cut's `position` also loses digits if the eye is far from the origin, or the viewport is far
  from the screen's corner for its size.
- A box's rectangle gives each corner room of about 2e-15 of its distance from the eye. That's
  usually far less than a pixel, but a turned camera can give the whole viewport to a floor that's
  over 1e15 times as wide as the eye is high.
- That room shows most where a turned perspective camera cuts a box, as when the eye is at a floor's
  very height. With 90 degrees, it's under a ten-thousandth of the viewport's height if the box
  reaches no more than 1e7 times `near` from the eye, and beyond that it grows in proportion.
- Framing can lose its margin and its centering if the points' spacing, or `near`, is less than
  about 1e-13 of their coordinates. It doesn't fail for that, and they're still all in view.
- Once you've framed points with a margin, near and far don't cut them however long you pan, or zoom
  a parallel camera. That holds while the eye, the points and the one that you move about stay
  within 1e6 view sizes of each other and 1e10 of the origin, in a viewport that's at most 1,000
  times as wide as it's high. A view's size is the framed height of a parallel lens, or the nearest
  point's depth with perspective. Farther out, the points may be cut until you come back.
- A camera remembers its run of orbits about exactly the same pivot, or of pans and parallel zooms,
  so that their rounding doesn't add up. One that you make anew from its `setup` forgets that.

## Speed

These times are for one core of an Intel Xeon server. `stet build` optimizes, and `stet run`
doesn't.

| A million | `stet build` | `stet run` |
|-|-:|-:|
| points projected | 4 ms | 25 ms |
| points framed, in either way | 10 ms | 30 to 60 ms |
| boxes classified | 30 ms | 140 ms |
| boxes' rectangles | 340 ms | 630 ms |
| rectangles of boxes that reach behind the camera | 530 ms | 940 ms |
| triangles that are wholly in view | 60 ms | 150 ms |
| triangles that have to be trimmed | 310 ms | 860 ms |
| pans, zooms or switches of lens | 150 ms | 420 ms |
| orbits | 380 ms | 680 ms |

## What's proved

These hold for the F64 arithmetic that really runs, with all of its rounding. "Visible" means what
`sees` says, and "behind" means a negative depth along `camera.forward`.

- **Nothing behind the camera gets a screen position.** `project` answers for exactly the visible
  points, and never for one that's behind or isn't finite. Every vertex from `clip` has a screen
  depth between `near` and `far`, which are never negative. A polygon that's wholly behind comes
  back empty, and a box that's wholly behind has no rectangle.
- **A box with any visible point is never `:outside`,** and every point of an `:inside` box is
  visible. A box is `:inside` if its eight corners are all visible, unless measuring them overflows.
  It's `:outside` if they all miss the same plane by over 1e-14 of the size of the numbers involved,
  and `:partial` if a corner isn't finite.
- **A box's rectangle never reaches outside the viewport,** and an `:outside` box has none. A box
  that's wholly in front of the camera, by over a thousandth of `near` with perspective, has one if
  any of its points is visible.
- **A polygon whose vertices are all visible comes back unchanged,** with the screen points that
  `project` gives.
- **A polygon isn't thrown away** if one of its vertices is in view and on none of the planes, or
  one of its edges passes through the view. It keeps what cutting leaves of each of its edges.
- **Polygons that share an edge get identical cut points on it.** If it passes through the view,
  both come back with the same two screen points for it, whichever way it runs in each. If they give
  its ends the same attributes, the positions and attributes are identical too. For an edge that
  lies in one of the planes, that's all so unless one of the polygons comes back empty.
- `screen_rectangle` fails just for a coordinate out of range, and `clip` just for that or for fewer
  than three vertices.
- **No move or framing changes the viewport, `near` or the setup's up, or pulls `far` in.** Only an
  orbit changes the direction. A pan changes only the eye, an orbit only the eye and the direction,
  and `framing` keeps the kind of lens and any field of view.
- Pan, zoom and switch fail for a point that's behind the camera, or level with a perspective eye.

The proofs about `clip` have limits. They follow a polygon's edges and go by `clip`'s own cuts, so
an edge "passes through the view" if those leave a part of it that does more than touch the planes.
That a polygon or a shared edge isn't thrown away assumes that measuring a vertex gives no NaN. The
proofs are checked for attributes of Int, F64 and Text, and the one that compares two neighbors for
Int alone. Identical positions and attributes need a `blend` that edits nothing and uses no ports.

## What's checked on every call

- Both kinds of framing check that their camera sees every point, and fail if it doesn't.
  `frame_for_orbiting` also checks that the pivot is centered.
- Orbit, pan, zoom and switch check that a point which belongs in view ends up in its place, and
  fail with `:imprecise` if it doesn't. It's proved that they can't skip this for a point that was
  visible, unless it's panned out of the viewport.
- `clip` checks that no cut's `position` is behind the eye, and moves one forward if it is.

## What's only tested

- The axes, planes and screen positions are those that the setup describes, as another library's
  matrices confirm. Rays and `unproject` undo `project`.
- Bad setups are refused, "out of range" means what this page says, and measuring a vertex that's in
  range can't overflow or give a NaN.
- A box that touches the view in exact geometry isn't culled by the planes' rounding.
- A box's rectangle holds each of its visible points, even if the box has to be cut. Its sides are
  in order and no farther out than they should be, and there's none if it misses the viewport.
- Cuts are in the right places, with the right attributes and screen points within the viewport.
  One that's moved forward only moves by a rounding error.
- `clip` keeps all of the visible part and no more, in the same winding. That includes what lies
  between one edge and the next, a wall or a backdrop that fills the screen with no edge in view,
  and a flat polygon that's clear of the view, which comes back empty.
- Framing succeeds, keeps its margin, centers the points, fits tightly and shows what lies between
  them. No orbit then loses a point that was framed for orbiting, and near and far cut none during
  pans and parallel zooms.
- The moves succeed, and put the eye, the lens and the far plane where this page and NOTES.md say.
  Orbits match another library's rotations, keep the horizon level and never flip the picture.

## Where things are

| Path | What's there |
|-|-|
| frustum.stet | It's the module that you import, and lists its parts by topic. |
| src/ | This is the code, with each function's claims at its top. The few tests that need private names are beside their code. |
| proofs/ | These are the lemmas, and most of the terms that the claims use. proved.stet has `clip` proved for more types of attributes. |
| tests/ | These tests use only what you can. Those in `*_rules.tests` try the main rules where rounding is most likely to break them, and fixtures.tests has the helpers that they all share. |
| demo/ | This small viewer prints a picture of a town. Run `stet run demo/main.stet > town.svg`. |
| bench/ | This measures the times above. |

To check a change, run `stet prove --thorough` and `stet test --thorough --scripts`.
