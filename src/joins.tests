import ./drawing { SmallTolerance, drawn, squared, tangle }
import ./geometry { Point }

// The pairs of lines that are joined.
fn joined_lines(rows: [[Int; 4]], tolerance: Tolerance) -> List<(Int, Int)> {
  var pairs = List<(Int, Int)>()
  for end, partner in join(drawn(rows), tolerance) {
    if partner is some(other) and end < other { pairs.push((end / 2 + 1, Int(other) / 2 + 1)) }
  }

  pairs.sorted()
}

test "a gap of exactly the tolerance is joined, and a wider one isn't" {
  rows = [[-100, 0, -1, -1], [2, 3, 100, 0]]
  expect joined_lines(rows, 5) == [(1, 2)]
  expect joined_lines(rows, 4) == []
}

test "a crossing is cut straight through" {
  rows = [[0, 0, 100, 0], [0, 0, 0, 100], [-100, 10, 0, 0], [0, 0, 10, -100]]
  expect joined_lines(rows, 0) == [(1, 3), (2, 4)]
}

test "a straighter end beats a nearer one" {
  expect joined_lines([[-100, 0, 0, 0], [0, 0, 0, 100], [4, 0, 100, 0]], 5) == [(1, 3)]
}

test "of two ends that are as straight, the nearer wins" {
  expect joined_lines([[-100, 0, 0, 0], [0, 3, 100, 3], [0, -2, 100, -2]], 4) == [(1, 3)]
}

test "a row of near misses doesn't join its outer ends" {
  expect joined_lines([[-100, 0, 0, 0], [4, 0, 4, 100], [8, 0, 100, 0]], 5) == [(1, 2)]
}

test "a segment isn't joined to itself" { expect joined_lines([[0, 0, 1, 0]], 5) == [] }

test "a tiny scrap isn't jumped over, though that would be straighter" {
  expect joined_lines([[-100, 0, 0, 0], [0, 0, 2, 2], [2, 2, 100, 2]], 5) == [(1, 2), (2, 3)]

  // This one is longer than the tolerance, but its neighbors overlap it.
  expect joined_lines([[-100, 0, 1, 0], [0, 0, 7, 1], [6, 0, 100, 0]], 5) == [(1, 2), (2, 3)]
}

test "a zigzag far finer than the tolerance is joined in order" {
  rows = List.filled_by(60, n => [10 * n, 10 * (n % 2), 10 * n + 11, 10 * ((n + 1) % 2)])
  expect joined_lines(rows, 500) == List.filled_by(59, n => (n + 1, n + 2))
}

test "tiny scraps that cross at one point are still cut straight through" {
  rows = [[0, 0, 9, 0], [0, 0, 0, 9], [-9, 0, 0, 0], [0, -9, 0, 0]]
  expect joined_lines(rows, 5) == [(1, 3), (2, 4)]
}

test "the knife doesn't jump between two sides, though that would be straighter" {
  // Both sides bend the same way, and each one's first piece points along the other's second.
  rows = drawn([[-100, 0, 0, 0], [0, 0, 100, 4], [-100, -1, 0, 3], [0, 3, 100, 3]])
  expect join(rows, 5)[1] == 6
  expect join(rows, 5, sides: [0, 2])[1] == 2
}

// Each end's own point, and the far end of its segment.
fn rays(segments: [Segment]) -> List<(Point, Point)> {
  segments.flat_map(segment => [(segment.from, segment.to), (segment.to, segment.from)])
}

fn plain_turn(a: (Point, Point), b: (Point, Point)) -> Int {
  [first, second] = [a, b].map(((near, far)) => {
    angle = F64(far.y - near.y).atan2(F64(far.x - near.x))
    (angle / tau * 4294967296.0).round().to_int() else panic("an angle is finite")
  }) else panic("two rays have two headings")

  ((first - second).abs() - 2147483648).abs()
}

// Lists every pair of ends that's in reach, and joins them best first.
fn plain_join(segments: [Segment], tolerance: Int) -> List<End?> {
  all = rays(segments)
  tiny = all.filter(((near, far)) => squared(near, far) <= 4 * tolerance * tolerance)
  is_fine = all.map(ray => tiny.any(other => squared(ray.0, other.0) <= tolerance * tolerance))
  var pairs = List<(Int, Int, Int, Int, Int)>()
  for b in 0..all.size {
    for a in 0..b {
      gap = squared(all[a].0, all[b].0)
      if a / 2 == b / 2 or gap > tolerance * tolerance { continue }
      angle = plain_turn(all[a], all[b])
      pairs.push(
        if is_fine[a] and is_fine[b] { (0, gap, angle, a, b) } else { (1, angle, gap, a, b) }
      )
    }
  }

  var partners = List<End?>.filled(all.size, none)
  for (_, _, _, a, b) in pairs.sorted() {
    if partners[a] is none and partners[b] is none {
      partners[a] = u32(b)
      partners[b] = u32(a)
    }
  }

  partners
}

test "the joins are those of sorting every pair" (seed: u64, tolerance: SmallTolerance) {
  segments = tangle(seed)
  expect join(segments, tolerance) == plain_join(segments, tolerance)
}
