# Reviews

## 2027-01-07, at 3eb98fd

I called the library from a separate program, and compared its answers with plain geometry. Most
inputs were small whole numbers, so that there were many ties. Cameras were turned and straight, with
both lenses.

- About 450,000 flat polygons (convex, concave and self-crossing), for coverage, attributes and
  stray vertices, and several million more concave ones for stray vertices alone. Polygons of up to
  800,000 vertices took time in proportion to their size.
- 150,000 boxes' rectangles, many of them flat, level with the eye or reaching behind it. Every
  visible point that I tried was in its box's rectangle.
- 30,000 framings of both kinds, some 5e6 from the origin, and 136,000 moves after them. I found
  nothing wrong there, and nothing panicked.

### Bugs

Both cameras have their eye at the origin, up +y, a field of view of 90 degrees, near 1 and a
viewport of 800 by 600.

**1. A box's rectangle can take in half of the screen that the box isn't on.** It happens for some
boxes that have a corner level with a turned perspective eye.

- Input: direction (3, 0, 1), far 100, and `screen_rectangle` of (1, 0, -3) and (10, -1, 6).
- Right answer: 0, 300, 800, 600. The camera is level and none of the box is above the eye, so none
  of it lands above the middle of the screen. TICKET.md asks for the smallest rectangle, and lets
  rounding add only "a hair". With that corner's x at 1.000001 or 0.999999, the top is 300.
- What it did: 0, 0, 800, 600. With x at 1.00000000000001, the top is 194.
- The same goes sideways. With direction (0, -3, -4), the box from (0, -12, 9) to (2, -20, -20) is
  wholly to the right of the eye, so its left is 400. It got 0.

**2. A concave polygon that never touches the view can come back with an outline.** It's rare, and I
only saw it where the polygon's plane runs along an edge or through a corner of the view, as a floor
1 below this eye does.

- Input: direction (0, 0, -1), far 10, and `clip` of (-45, -1, -15), (55, -1, 40), (50, -1, -20),
  (50, -1, 35). That's flat, doesn't cross itself, and has an arm on each side of the view.
- Right answer: an empty list. README.md says "It's empty if there's none", and NOTES.md that an arm
  that never enters the view adds nothing. Each of its two triangles comes back empty, and so does
  the polygon at 1e-6 higher or lower.
- What it did: four vertices, from (0, 600) to (800, 600) on the screen, at positions about 8 units
  from the polygon. They enclose next to no area, but stroking them draws a line along the bottom of
  the screen, and a caller that tests for an empty list takes the polygon to be visible.

### Known gaps, for the owner to decide

README.md or NOTES.md names each of these. I tried them, and they could hurt a user.

- **A polygon on the near or far plane can vanish.** With the eye at (6, 0, 8) looking at the origin,
  90 degrees, near 1 and far 100, make a backdrop by `unproject` of the viewport's corners. At depth
  100 it's clipped to nothing, and at depth 1 to 40% of the screen.
- **A parallel camera leaves a box's corners behind it out of the rectangle,** which is NOTES.md's
  open question. With that eye and a height of 20, the box from (0, -1, 0) to (2, 1, 20) has its left
  at 175. Counting all eight corners, as the ticket says, gives 40.
- **A parallel `frame_for_orbiting` can refuse points that almost coincide.** With direction
  (-6, -3, -8), it fails with `:cannot_fit` for (0.3, 0, 0) and (0.1 + 0.2, 0, 0). `framing` accepts
  them, and a single point works.
- **A huge floor is drawn wrongly with no failure.** From 2 units up, one that reaches 1e18 each way
  lost 41% of its picture. One that reaches 1e16 got the whole viewport as its rectangle.
- **A concave polygon's pieces are joined.** The joins show if it's stroked, and one that goes around
  a corner of the view has a vertex that isn't on the polygon.
- **A box that only touches the view's edge may have no rectangle,** though NOTES.md gives it one.
  With the eye at (-1, 3, -3), direction (-1, 1, 0) and 90 degrees, the point (-1, 13, -3) is on the
  top plane. It's `:partial` and has none. I don't count this as a bug, since the planes are rounded.

## 2027-01-07, at 8030a5a

I added the library to a separate program by `stet add`, and looked where the review above didn't.

- What happens to the rest of a framed scene during a run of moves, and not just to the move's own
  point. That found the bug below.
- 200,000 cameras with any up, offset and very thin viewports, fields of view from 0.1 to 179
  degrees, a far of up to 1e100, and eyes up to 5e6 from the origin. Each was tried with a ray, a box
  about a visible point, each move and both framings, and 33,000 with a sky box. No answer was wrong.
- Runs of 1,250,000 mixed zooms, orbits and switches about one point. It crept by under 0.0001 of a
  pixel, and the horizon stayed level.
- 280,000 polygons with a hole, as many with repeated vertices, and 600,000 quads that aren't flat.
  They met only known gaps. Attributes of `()`, and of a record that holds Text and a List, work.
- README.md's three examples print what it says, the demo runs, and a caller can be released. Calls
  took up to about twice README.md's times on this machine, but a million rectangles took 370 ms,
  where it says 100.

### Bugs

The two bugs above are still open, since the code hasn't changed.

**3. A flat surface that's framed from straight in front can vanish once the user pans or zooms.** I
only saw it with a turned camera. Unlike the known gap about a polygon on the near or far plane, the
caller puts nothing on a plane here, and uses only the camera that `framing` chose.

Both cameras start with their eye at the origin, up +y, near 1, far 100 and a viewport of 800 by 600,
and are framed on the wall's four corners with the default margin.

- Input, parallel: direction (-5, 0, -3), height 20, and the wall (-3, -3, 5), (3, -3, -5),
  (3, 3, -5), (-3, 3, 5). Frame it, `zoom` at its first corner by 0.01, `zoom` there by 100, and
  `clip` the wall.
- Right answer: the whole wall, which covers 266,715 square pixels as it did when it was framed. The
  second zoom undoes the first, and a parallel zoom only changes the height and slides across the
  view.
- What it did: an empty list, and `sees` refuses two of the corners. Neither zoom failed.
- Input, perspective: direction (-3, 0, -5), 90 degrees, and the wall (-500, -300, 300),
  (500, -300, -300), (500, 300, -300), (-500, 300, 300). Frame it. Then for i from 1 to 300, `pan` the
  origin to 400 + i % 20, 300, and `clip` the wall. That's a few seconds of dragging.
- Right answer: the whole wall each time. It never comes near the viewport's edge, and a pan keeps
  the depth.
- What it did: from the 52nd pan on, the wall flickers. It came back empty after 63 of the 300 pans.
  After the 52nd, `sees` refuses all four corners, though it accepts the wall's middle.
- Of 110 such walls, each facing a different way, 600 of those pans lost some or all of 18 with the
  parallel lens, and 20 with the perspective one.

### Known gaps, for the owner to decide

- **A quad that isn't flat can lose part of its picture where the near plane cuts it.** NOTES.md
  allows that, but terrain is often made of such quads. With the eye at the origin, direction
  (0, -1, -1), 90 degrees, near 1 and 800 by 600, the quad (-10, -4, -9), (0, -1, -9), (0, -1, 1),
  (-10, -1, 1) covers 119,503 square pixels. Its two triangles add up to 148,601, or to 152,973 if
  it's split the other way. README.md doesn't tell a caller to split such a quad first.
