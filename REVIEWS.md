# Reviews

## 2027-01-07, at 3eb98fd

I called the library from a separate program, and compared its answers with plain geometry. Most
inputs were small whole numbers, so that there were many ties. Cameras were turned and straight, with
both lenses.

- About 450,000 flat polygons (convex, concave and self-crossing), for coverage, attributes and
  stray vertices, and several million more concave ones for stray vertices alone. Polygons of up to
  800,000 vertices took time in proportion to their size.
- 150,000 boxes' rectangles, many of them flat, level with the eye or reaching behind it. Every
  visible point that I tried was in its box's rectangle.
- 30,000 framings of both kinds, some 5e6 from the origin, and 136,000 moves after them. I found
  nothing wrong there, and nothing panicked.

### Bugs

Both cameras have their eye at the origin, up +y, a field of view of 90 degrees, near 1 and a
viewport of 800 by 600.

**1. A box's rectangle can take in half of the screen that the box isn't on.** It happens for some
boxes that have a corner level with a turned perspective eye.

- Input: direction (3, 0, 1), far 100, and `screen_rectangle` of (1, 0, -3) and (10, -1, 6).
- Right answer: 0, 300, 800, 600. The camera is level and none of the box is above the eye, so none
  of it lands above the middle of the screen. TICKET.md asks for the smallest rectangle, and lets
  rounding add only "a hair". With that corner's x at 1.000001 or 0.999999, the top is 300.
- What it did: 0, 0, 800, 600. With x at 1.00000000000001, the top is 194.
- The same goes sideways. With direction (0, -3, -4), the box from (0, -12, 9) to (2, -20, -20) is
  wholly to the right of the eye, so its left is 400. It got 0.

**2. A concave polygon that never touches the view can come back with an outline.** It's rare, and I
only saw it where the polygon's plane runs along an edge or through a corner of the view, as a floor
1 below this eye does.

- Input: direction (0, 0, -1), far 10, and `clip` of (-45, -1, -15), (55, -1, 40), (50, -1, -20),
  (50, -1, 35). That's flat, doesn't cross itself, and has an arm on each side of the view.
- Right answer: an empty list. README.md says "It's empty if there's none", and NOTES.md that an arm
  that never enters the view adds nothing. Each of its two triangles comes back empty, and so does
  the polygon at 1e-6 higher or lower.
- What it did: four vertices, from (0, 600) to (800, 600) on the screen, at positions about 8 units
  from the polygon. They enclose next to no area, but stroking them draws a line along the bottom of
  the screen, and a caller that tests for an empty list takes the polygon to be visible.

### Known gaps, for the owner to decide

README.md or NOTES.md names each of these. I tried them, and they could hurt a user.

- **A polygon on the near or far plane can vanish.** With the eye at (6, 0, 8) looking at the origin,
  90 degrees, near 1 and far 100, make a backdrop by `unproject` of the viewport's corners. At depth
  100 it's clipped to nothing, and at depth 1 to 40% of the screen.
- **A parallel camera leaves a box's corners behind it out of the rectangle,** which is NOTES.md's
  open question. With that eye and a height of 20, the box from (0, -1, 0) to (2, 1, 20) has its left
  at 175. Counting all eight corners, as the ticket says, gives 40.
- **A parallel `frame_for_orbiting` can refuse points that almost coincide.** With direction
  (-6, -3, -8), it fails with `:cannot_fit` for (0.3, 0, 0) and (0.1 + 0.2, 0, 0). `framing` accepts
  them, and a single point works.
- **A huge floor is drawn wrongly with no failure.** From 2 units up, one that reaches 1e18 each way
  lost 41% of its picture. One that reaches 1e16 got the whole viewport as its rectangle.
- **A concave polygon's pieces are joined.** The joins show if it's stroked, and one that goes around
  a corner of the view has a vertex that isn't on the polygon.
- **A box that only touches the view's edge may have no rectangle,** though NOTES.md gives it one.
  With the eye at (-1, 3, -3), direction (-1, 1, 0) and 90 degrees, the point (-1, 13, -3) is on the
  top plane. It's `:partial` and has none. I don't count this as a bug, since the planes are rounded.
