# Notes

## Open questions about the spec
None.

## Rules that must always hold
README.md gives the limits on precision for these.

1. Nothing behind the camera is ever given a screen position, not even a cut that's been rounded.
2. A box that is even partly visible is never classified as outside.
3. If I can see a point of a box, the box has a rectangle, and that point's screen position is
   within it. It's at most a hair larger than the box's part in front needs, and never reaches
   outside the viewport.
4. What comes back from clipping is the visible part of the polygon, with the data that belongs at
   each vertex. A polygon wholly in view comes back unchanged. One that's clear of the view by more
   than rounding comes back empty, if it doesn't cross itself and is flat to a millionth of its
   size.
5. Polygons that share an edge get identical cut points on it, so a mesh shows no cracks.
6. The ray through a point's screen position passes through that point.
7. After I frame some points, I can see all of them. With a margin, I can see all that lies between
   them too, and near and far cut none of that while I pan or while I zoom a parallel camera. If I
   framed them for orbiting with a margin, no orbit about that pivot takes any of them out of view.
8. A visible point that I orbit, zoom or switch lens about stays where it is on the screen, and one
   that I pan lands under my pointer.
9. However long I orbit, the horizon stays level and the picture never turns upside down.

## Other rules that a user would notice
- An `up` within 1e-12 radians of the direction's line is refused, and no other is guessed.
- The planes count as in view, but rounding puts about half of all cuts' positions and rays' origins
  just outside. So clipping a polygon again often adds vertices.
- `ray` and `unproject` fail on a number that isn't finite.
- A box is only `:outside` if it misses a plane by more than rounding could explain.
- A box's corner that's in front of the camera but out of view counts toward its rectangle, where it
  would land if the view had no bounds. The box is first cut level with a parallel eye, or a
  thousandth of near in front of a perspective one.
- A rectangle's sides aren't rounded to pixels, and it may have no width or height. A box that only
  touches the viewport's edge has such a rectangle, or none if rounding puts it just outside.
- A polygon that only touches the view comes back empty, or as an outline with no area.
- A concave polygon's pieces are joined along the planes that cut it, and a join around a corner of
  the view has a vertex that isn't on the polygon. An arm that never enters the view adds nothing,
  unless the polygon's plane holds an edge or a corner of the view. Then it can add a join.
- A polygon that isn't flat keeps its visible edges, but the outline between them is only one of
  the ways to close it, and can change as the camera moves.
- `blend` is called from the end of the edge that's nearer the cut, so `t` is at most 0.5. It may be
  called for points that a later plane trims away.
- `framing` centers the points, with as much room in the world on one side as on the other. It puts
  a parallel camera's near plane just before the nearest of them, and pushes far back only to just
  beyond the farthest. Points that are all in line with a parallel camera leave its height as it
  was, unless they need a larger one.
- The room that framing leaves at near and far grows with the points' coordinates, from 1e-8 to 1e-5
  of the view's size, and is never less than a depth's rounding. It moves a perspective picture by
  under a ten-thousandth of the viewport's height, and a parallel one not at all.
- Framing for orbiting centers its ball, as large as the margin allows. A perspective eye keeps
  twice near from the ball. A parallel one puts the pivot at twice the sum of near and the radius,
  or farther if that leaves points that coincide less room at near than framing would.
- Framing for orbiting leaves a parallel camera's height as it was for points that coincide, unless
  they need a larger one. They count as coinciding if their ball's radius is at most
  `2e-12 * (c + 5 * near)`, where `c` is the size of the pivot's largest coordinate.
- If the margin or near is too small to cover an orbit's rounding, framing for orbiting leaves that
  much room instead. It fails with `:cannot_fit` if the pivot can't be centered, or if the field of
  view is under about 1.4e-14 radians and the points aren't all the same.
- Far goes back to twice a point's depth, if it's less, when a zoom or a switch makes that point
  deeper, or when it's the pivot of framing for orbiting.
- A tilt is about the camera's right. It stops 1e-6 radians from straight down or up, and the turn
  still applies in full. A camera that's already closer can only tilt away.
- An orbit leaves the setup's direction with a length of 1.
- A perspective zoom in does nothing if the point's depth is already under twice near.
- A move's point that belongs on one of the planes stays in view. The eye shifts by a rounding error
  if it has to, or in a switch to parallel, the height does.
