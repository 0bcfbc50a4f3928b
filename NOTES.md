# Notes

## Open questions about the spec
None.

## Rules that must always hold
1. Nothing behind the camera is ever given a screen position, not even a cut that's been rounded.
2. A box that is even partly visible is never classified as outside.
3. A polygon wholly in view comes back unchanged.
4. Polygons that share an edge get identical cut points on it, so a mesh shows no cracks.
5. What comes back from clipping is the visible part of the polygon, with the data that belongs at
   each vertex.
6. The ray through a point's screen position passes through that point.
7. After I frame some points, I can see all of them. With a margin, I can see all that lies between
   them too.
8. A visible point that I orbit, zoom or switch lens about stays where it is on the screen, and one
   that I pan lands under my pointer.
9. Once I've framed points for orbiting with a margin, no orbit about that pivot takes any of them
   out of view.
10. However long I orbit, the horizon stays level and the picture never turns upside down.
11. If I can see a point of a box, the box has a rectangle, and that point's screen position is
    within it. Within README.md's limit on size, it's at most a hair larger than the box's part in
    front needs.
12. A rectangle never reaches outside the viewport.
13. Once I've framed points with a margin, near and far don't cut them, or what lies between them,
    while I pan or while I zoom a parallel camera. README.md gives the limit.
14. A flat polygon that doesn't cross itself, and is clear of the view by more than rounding, comes
    back empty.

## Other rules that a user would notice
- `near` must be over 0 for a perspective lens. It may be 0 for a parallel one, but never negative.
- An `up` within 1e-12 radians of the direction's line is refused, and no other is guessed.
- A point that's in front of the camera, but out of view, gets no screen position. It still counts
  toward a box's rectangle, where it would land if the view had no bounds.
- A depth is the distance in front of the eye, along the camera's direction and in world units.
- `sees` needn't accept a point that's on a plane. Rounding puts about half of all cuts' positions
  and rays' origins just outside, so clipping a polygon again often adds vertices.
- `project` and `sees` treat a point that isn't finite as out of view. `classify` calls a box with
  such a corner `:partial`. `clip`, `framing`, `ray` and `unproject` fail on such a number.
- A box is only `:outside` if it misses a plane by more than rounding could explain.
- A box's rectangle is the smallest that holds its corners, trimmed to the viewport. A box that's
  `:outside`, or whose rectangle misses the viewport, has none. One that only touches the viewport's
  edge has one with no width or height. A coordinate that isn't finite or is beyond 1e100 fails.
- A box's corners behind the camera don't count toward its rectangle, with either lens. Nor do those
  less than a thousandth of near in front of a perspective eye. The box is cut there first, and gets
  the rectangle of what's left.
- `clip` refuses fewer than three vertices. A polygon that only touches the view comes back empty,
  or as an outline with no area.
- A concave polygon that's cut into pieces comes back as one outline, joined along the planes that
  cut it, so stroking it shows the joins. An arm that never enters the view adds nothing to it,
  unless the polygon's plane holds an edge or a corner of the view. Then it can add a join.
- For rule 14, a polygon is flat if it's within a millionth of its size from one plane.
- `clip` doesn't refuse a polygon that's too large to cut accurately. Seen from 2 units up, a floor
  that's 1e12 wide is right to within a pixel, but one that reaches 1e18 each way can lose all of
  its picture.
- A polygon that isn't flat keeps its visible edges, but the outline between them is only one of
  the ways to close it, and can change as the camera moves. So it can lose part of its picture at
  the near plane.
- `blend` is called from the end of the edge that's nearer the cut, so `t` is at most 0.5. It may be
  called for points that a later plane trims away.
- `ray` and `unproject` accept positions outside the viewport.
- Framing centers the points, with as much room in the world on one side as on the other. It puts a
  parallel camera's near plane just before the nearest of them.
- Framing never pulls the far plane in, and pushes it back only to just beyond the farthest point.
  Points that are all in line with a parallel camera leave its height as it was.
- The room that framing leaves at near and far grows with the points' coordinates, from 1e-8 to 1e-5
  of the view's size, and is never less than a depth's rounding. It moves a perspective picture by
  under a ten-thousandth of the viewport's height, and a parallel one not at all.
- Framing may change a parallel camera's height and the far plane, as well as the eye.
- Framing doesn't fail when it can't keep its margin, as long as every point is in view. That only
  comes up at the limits of an F64, as for a scene 0.001 wide that's 1e12 out.
- No move (orbit, pan, zoom, switch lens, frame for orbiting) changes the viewport, near or the
  setup's up, or pulls far in.
- Tilting stops 1e-6 radians from straight down or up, and the turn still applies in full. A camera
  that's already closer can only tilt away.
- A perspective zoom in stops when the point's depth is twice near, and from closer does nothing.
- Switching to parallel leaves the eye where it is. Switching to a field of view fails if the
  point's depth would be near or less.
- A zoom or a switch that makes its point deeper pushes far back to twice that depth, if it's less.
- Framing for orbiting fits the smallest ball about the middle of the points' box. A perspective eye
  keeps twice near from the ball, and a parallel one puts the pivot at twice the sum of near and the
  radius, or farther if that's less room at near than framing leaves. Far goes back to twice the
  pivot's depth, if it's less.
- Pan, zoom and switch refuse a point behind the camera, or level with a perspective eye.
- A move fails for a number that isn't finite or is beyond 1e100, or a camera that would be refused.
  It also fails if its point should be in view, and rounding would leave it over a ten-thousandth of
  the viewport's height from its place.
- A move's point that belongs on one of the planes stays in view. The eye shifts by a rounding error
  if it has to, or in a switch to parallel, the height does.
- If the margin or near is too small to cover an orbit's rounding, framing for orbiting leaves that
  much room instead. No room is enough for a field of view under about 1.4e-14 radians, so that's
  refused unless the points coincide. Its refusals are all `FramingError`s.
- An orbit leaves the setup's direction with a length of 1.
