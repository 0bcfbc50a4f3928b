// Why removing spurs loses none of a polygon's own edges. A corner only goes if it has a seam on
// each side.
part of frustum

spec fn is_drawn_from<T: Owned>(after: [Corner<T>], before: [Corner<T>]) -> Bool {
  every corner in after {
    any original in before { identical(corner, original) }
  }
}

// Whether each two corners of `before` that no seam divides are still neighbors in `after`.
spec fn keeps_own_edges<T: Owned>(before: [Corner<T>], after: [Corner<T>]) -> Bool {
  every i in 0..before.size {
    if before[i].seam is none {
      any k in 0..after.size {
        identical(after[k], before[i])
          and identical(after[following(k, after.size)], before[following(i, before.size)])
      }
    }
  }
}

// The same for the first `count` corners, but without the edge from the last back to the first.
spec fn keeps_inner_edges<T: Owned>(before: [Corner<T>], count: Int, after: [Corner<T>]) -> Bool {
  require count <= before.size

  every i in 1..count {
    if before[i - 1].seam is none {
      any k in 1..after.size {
        identical(after[k - 1], before[i - 1]) and identical(after[k], before[i])
      }
    }
  }
}

proof fn edges_outlast_spurs<T: Owned>(
  camera: Camera,
  untrimmed: [Corner<T>],
  trimmed: [Corner<T>],
  outline: [Corner<T>],
) {
  require camera.keeps_edges(6, untrimmed, trimmed), keeps_own_edges(trimmed, outline)

  claim camera.keeps_edges(6, untrimmed, outline)
  claim if has_no_nan(untrimmed) and camera.enters_view(untrimmed) { outline.size > 0 }

  entering_edge_is_kept(camera, untrimmed, outline)
}

proof fn segments_outlast_spurs<T: Owned + Copy>(
  camera: Camera,
  untrimmed: [Corner<T>],
  trimmed: [Corner<T>],
  outline: [Corner<T>],
  blend: fn(T, T, F64) -> T,
) {
  require camera.keeps_segments(6, untrimmed, trimmed, blend), keeps_own_edges(trimmed, outline)

  claim camera.keeps_segments(6, untrimmed, outline, blend)
}
