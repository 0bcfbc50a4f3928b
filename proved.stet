// This file is only here for its proofs. A generic function's claims are checked for the types and
// closures that it's called with.
import ./frustum { Camera, ScreenVertex, Vertex }

pub fn clip_numbers(camera: Camera, polygon: [Vertex<F64>]) -> List<ScreenVertex<F64>> {
  camera.clip(polygon, (a, b, t) => a + (b - a) * t)
}

pub fn clip_labels(camera: Camera, polygon: [Vertex<Text>]) -> List<ScreenVertex<Text>> {
  camera.clip(polygon, (a, _, _) => a)
}
