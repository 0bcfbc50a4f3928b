// Perspective and parallel cameras, and what they can see.
//
// The world is right-handed. On the screen, x grows to the right and y grows downward. A depth is
// a distance in front of the eye, measured along the camera's direction in world units.

pub module

must only panic explicitly

// What the rest is built on.
part src/vector_math
part src/ranges
part src/viewport
part src/lenses
part src/cameras
part src/volume
part src/bearings

// Points and rays.
part src/points
part src/rays

// Boxes.
part src/boxes
part src/rectangles
part proofs/box_proofs
part proofs/culling_proofs
part proofs/rectangle_proofs

// Clipping polygons.
part src/polygons
part src/trimming
part src/cuts
part src/spurs
part src/winding
part proofs/edge_proofs
part proofs/vertex_proofs
part proofs/coverage_proofs
part proofs/spur_proofs

// Framing points, and moving the camera.
part src/framing
part src/orbit_framing
part src/moves
part src/orbits
part src/pans
part src/zooms
part src/lens_switches
part proofs/move_proofs

import math { pi }
import vectors { Axis, Vec2, Vec3, vec2, vec3 }

pub type Vector = Vec3<F64>

// The largest coordinate or size that's accepted. Clipping multiplies two such numbers and adds up
// the products, and this keeps those sums from overflowing.
pub const max_magnitude = 1e100

// This is false for a NaN too.
fn is_in_range(v: Vector) -> Bool {
  v.x.abs() <= max_magnitude and v.y.abs() <= max_magnitude and v.z.abs() <= max_magnitude
}
