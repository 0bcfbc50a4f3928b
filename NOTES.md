# Notes

## Open questions about the spec
- **Does a point that's in front of the camera, but out of view, get a screen position?** The spec
  says that what lies outside the six planes is rejected, so it doesn't.
- **Which depth is returned?** The spec doesn't say. It's the distance in front of the eye, along
  the camera's direction and in world units, and not a depth buffer's value from 0 to 1.
- **May framing change more than the camera's position?** It has to, or some sets of points could
  never be shown. It also pushes the far plane back, and sets a parallel camera's height.
- **Must `sees` accept a point that's on a plane?** The spec doesn't say, and it needn't. Rounding
  puts about half of all cuts' positions and rays' origins just outside, so clipping a polygon again
  often adds vertices. A cut is never behind the eye. The alternative is to nudge them inward.
- **Should a concave polygon that's cut into pieces come back as several?** `clip` returns one
  outline, which fills correctly. But stroking it shows the joins, and those at the near or the far
  plane run across the screen. Returning pieces would change `clip`'s result type.
- **Should `clip` refuse a polygon that's too large to cut accurately?** It doesn't. Seen from 2
  units up, a floor that's 1e12 wide is right to well within a pixel, but one that's 1e18 wide can
  lose 40% of its picture with no warning.
- **Should framing fail if it can't keep its margin?** It doesn't, as long as every point is in
  view. That only comes up at the limits of an F64, as for a scene 0.001 wide that's 1e12 out.

## Rules that must always hold
1. Nothing behind the camera is ever given a screen position, not even a cut that's been rounded.
2. A box that is even partly visible is never classified as outside.
3. A polygon wholly in view comes back unchanged.
4. Polygons that share an edge get identical cut points on it, so a mesh shows no cracks.
5. What comes back from clipping is the visible part of the polygon, with the data that belongs at
   each vertex.
6. The ray through a point's screen position passes through that point.
7. After I frame some points, I can see all of them. With a margin, I can see all that lies between
   them too.

## Other rules that a user would notice
- `near` must be over 0 for a perspective lens. It may be 0 for a parallel one, but never negative.
- An `up` within 1e-12 radians of the direction's line is refused, and no other is guessed.
- `project` and `sees` treat a point that isn't finite as out of view. `classify` calls a box with
  such a corner `:partial`. `clip`, `framing`, `ray` and `unproject` fail on such a number.
- A box is only `:outside` if it misses a plane by more than rounding could explain.
- `clip` refuses fewer than three vertices. A polygon that only touches the view comes back empty,
  or as an outline with no area.
- A concave polygon that's cut into pieces comes back as one outline, joined along the planes that
  cut it. An arm of it that never enters the view adds nothing to the outline.
- A polygon that isn't flat keeps its visible edges, but the outline between them is only one of
  the ways to close it, and can change as the camera moves.
- `blend` is called from the end of the edge that's nearer the cut, so `t` is at most 0.5. It may be
  called for points that a later plane trims away.
- `ray` and `unproject` accept positions outside the viewport.
- Framing centers the points, with as much room in the world on one side as on the other. It puts a
  parallel camera's near plane just before the nearest of them.
- Framing never pulls the far plane in, and pushes it back only to just beyond the farthest point.
  Points that are all in line with a parallel camera leave its height as it was.
