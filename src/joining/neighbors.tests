import ../testing/drawing { SmallTolerance, drawn, squared, tangle }

// Compares the end with every other one.
fn plain_neighbors(segments: [Segment], end: Int, tolerance: Int) -> Neighbors {
  rays = segments.flat_map(segment => [(segment.from, segment.to), (segment.to, segment.from)])
  (near, far) = rays[end]
  var found = Neighbors { corner: u32(end) }
  var twins = List<(Int, End)>()
  var others = List<(Int, End)>()
  for other, ray in rays {
    shorter = min(squared(near, far), squared(ray.0, ray.1))
    limit = min(tolerance, shorter.isqrt() / 2).pow(2)
    if other == end or shorter == 0 or squared(near, ray.0) > limit { continue }
    if ray.0 == near { found.corner = min(found.corner, u32(other)) }
    if ray == rays[end] and other < end { found.is_repeat = true }
    if squared(far, ray.1) <= limit {
      twins.push((squared(near, ray.0) + squared(far, ray.1), u32(other)))
    } else {
      others.push((squared(near, ray.0), u32(other)))
    }
  }

  Neighbors {
    ..found,
    twin_count: u16(twins.size),
    farthest_twin: twins.max()?.1,
    next: others.min()?.1,
  }
}

test "the neighbors are those of comparing every pair" (seed: u64, tolerance: SmallTolerance) {
  segments = tangle(seed)
  for end, near in find(segments, tolerance) {
    expect near == plain_neighbors(segments, end, tolerance)
  }
}

test "a crowd still has its corners and its repeats" (seed: u64, tolerance: SmallTolerance) {
  segments = tangle(seed)
  for end, near in find(segments, tolerance, crowd: 3) {
    plain = plain_neighbors(segments, end, tolerance)
    expect near == plain
      or near == Neighbors { corner: plain.corner, is_repeat: plain.is_repeat, is_crowded: true }
  }
}

test "a crowd doesn't affect ends that are far from it" {
  strokes = List.filled_by(500, n => [1000 * n + 1000, 0, 1000 * n + 1000, 100])
  found = find(drawn(List.filled(20, [0, 0, 0, 100]) + strokes), 5, crowd: 10)
  expect found.count(near => near.is_crowded) == 40
}

// Counts the ends in each cell that a search reaches, with no hashing. Each size of slack has its
// own cells.
fn plain_is_crowded(segments: [Segment], point: Point, tolerance: Int, crowd: Int) -> Bool {
  var counts = Map<(Int, Int, Int), Int>()
  for segment in segments {
    if segment.from == segment.to { continue }
    bits = min(tolerance, squared(segment.from, segment.to).isqrt() / 2).bit_width()
    radius = min(2.pow(bits) - 1, tolerance)
    side = 2.pow((4 * radius).bit_width())
    for end in [segment.from, segment.to] {
      (left, top) = (end.x - end.x.floor_mod(side), end.y - end.y.floor_mod(side))
      if -radius <= point.x - left < side + radius and -radius <= point.y - top < side + radius {
        counts.increment((bits, left, top))
      }
    }
  }

  counts.any((_, count) => count > crowd)
}

test "a crowd is counted by its cell, whatever shares its bucket" (
  seed: u64,
  tolerance: SmallTolerance,
) {
  segments = tangle(seed).filter(segment => segment.from != segment.to)
  for end, near in find(segments, tolerance, crowd: 3) {
    expect near.is_crowded == plain_is_crowded(segments, point_of(segments, u32(end)), tolerance, 3)
  }
}
