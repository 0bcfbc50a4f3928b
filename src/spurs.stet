// Removing the parts of a trimmed outline that enclose nothing.
//
// Where a polygon is outside a plane, trimming closes its outline with a seam along that plane. An
// arm of a concave polygon that goes around the view is flattened into seams that run along the
// view's edge and back again. That spur has no area, and its corners aren't on the polygon.
part of frustum

// Whether `corner` is between two seams, and in one plane with both of its neighbors. This goes by
// the planes that made the seams, so rounding can't affect it.
fn is_spur<T: Owned>(before: Corner<T>, corner: Corner<T>, after: Corner<T>) -> Bool {
  before.seam is not none
    and corner.seam is not none
    and (corner.seam == before.seam or after.seam == before.seam)
}

fn has_spur<T: Owned>(corners: [Corner<T>]) -> Bool {
  for i, before in corners {
    at = following(i, corners.size)
    if is_spur(before, corners[at], corners[following(at, corners.size)]) { return true }
  }

  false
}

fn without_spurs<T: Owned + Copy>(corners: [Corner<T>]) -> List<Corner<T>> {
  proved require corners.size >= 3

  claim result.size == 0 or result.size >= 3
  claim is_drawn_from(result, corners)
  claim keeps_own_edges(corners, result)

  // The list can start partway along a spur, which is then left at its two ends.
  kept = without_inner_spurs(corners)
  var start = 0, end = kept.size
  while end - start >= 3 {
    // At least two corners are left,
    invariant 0 <= start and start + 2 <= end <= kept.size

    // and so are both ends of each of the polygon's own edges.
    invariant every i, corner in kept {
      if corner.seam is none { start <= i < end and start <= following(i, kept.size) < end }
    }

    if is_spur(kept[end - 2], kept[end - 1], kept[start]) {
      end -= 1
    } else if is_spur(kept[end - 1], kept[start], kept[start + 1]) {
      start += 1
    } else {
      return kept[start..end]
    }
  }

  [a, b] = kept[start..end] else panic("a corner is only removed from between two others")
  if a.seam is not none and b.seam is not none { return [] }

  // All that's in view is one of the polygon's own edges, which lies in a plane.
  [a, b, b]
}

// Removes the spurs between the first corner and the last.
fn without_inner_spurs<T: Owned + Copy>(corners: [Corner<T>]) -> List<Corner<T>> {
  proved require corners.size >= 3

  claim result.size >= 2
  claim is_drawn_from(result, corners)
  claim keeps_own_edges(corners, result)

  var kept = List<Corner<T>>()
  kept.reserve(corners.size)
  for i, corner in corners {
    invariant kept.size >= min(i, 2)
      and (if i == 0 { kept.size == 0 })
      and is_drawn_from(kept, corners)
    invariant if i > 0 {
      identical(kept[0], corners[0]) and identical(kept[kept.size - 1], corners[i - 1])
    }

    invariant keeps_inner_edges(corners, i, kept)

    // Removing one corner can make a spur of the one before it.
    while kept.size >= 2 and is_spur(kept[kept.size - 2], kept[kept.size - 1], corner) {
      _ = kept.pop()
    }

    kept.push(corner)
  }

  kept
}
