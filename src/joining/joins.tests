import random
import ../testing/drawing { SmallTolerance, drawn, tangle }
import ../testing/plain_joins { plain_join }

// The pairs of lines that are joined.
fn joined_lines(rows: [[Int; 4]], tolerance: Tolerance) -> List<(Int, Int)> {
  var pairs = List<(Int, Int)>()
  for end, partner in join(drawn(rows), tolerance) {
    if partner is some(other) and end < other { pairs.push((end / 2 + 1, Int(other) / 2 + 1)) }
  }

  pairs.sorted()
}

test "a gap of exactly the tolerance is joined, and a wider one isn't" {
  rows = [[-100, 0, -1, -1], [2, 3, 100, 0]]
  expect joined_lines(rows, 5) == [(1, 2)]
  expect joined_lines(rows, 4) == []
}

test "a crossing is cut straight through" {
  rows = [[0, 0, 100, 0], [0, 0, 0, 100], [-100, 10, 0, 0], [0, 0, 10, -100]]
  expect joined_lines(rows, 0) == [(1, 3), (2, 4)]
}

test "a straighter end beats a nearer one" {
  expect joined_lines([[-100, 0, 0, 0], [0, 0, 0, 100], [4, 0, 100, 0]], 5) == [(1, 3)]
}

test "of two ends that are as straight, the nearer wins" {
  expect joined_lines([[-100, 0, 0, 0], [0, 3, 100, 3], [0, -2, 100, -2]], 4) == [(1, 3)]
}

test "a row of near misses doesn't join its outer ends" {
  expect joined_lines([[-100, 0, 0, 0], [4, 0, 4, 100], [8, 0, 100, 0]], 5) == [(1, 2)]
}

test "a segment isn't joined to itself" { expect joined_lines([[0, 0, 1, 0]], 5) == [] }

test "a tiny scrap isn't jumped over, though that would be straighter" {
  expect joined_lines([[-100, 0, 0, 0], [0, 0, 2, 2], [2, 2, 100, 2]], 5) == [(1, 2), (2, 3)]

  // This one is longer than the tolerance, but its neighbors overlap it.
  expect joined_lines([[-100, 0, 1, 0], [0, 0, 7, 1], [6, 0, 100, 0]], 5) == [(1, 2), (2, 3)]
}

test "a zigzag far finer than the tolerance is joined in order" {
  rows = List.filled_by(60, n => [10 * n, 10 * (n % 2), 10 * n + 11, 10 * ((n + 1) % 2)])
  expect joined_lines(rows, 500) == List.filled_by(59, n => (n + 1, n + 2))
}

test "tiny scraps that cross at one point are still cut straight through" {
  rows = [[0, 0, 9, 0], [0, 0, 0, 9], [-9, 0, 0, 0], [0, -9, 0, 0]]
  expect joined_lines(rows, 5) == [(1, 3), (2, 4)]
}

test "tiny scraps that cross with near misses are cut straight through" {
  rows = [[1, 1, 80, 0], [2, 2, 0, 80], [-80, 0, -1, -1], [0, -80, -2, -2]]
  expect joined_lines(rows, 50) == [(1, 3), (2, 4)]
}

// From just over the jitter to far over the scraps' lengths.
type AnyTolerance = Int where 60 <= it <= 5000

test "lines that meet at a point go straight on, whatever the tolerance" (
  seed: u64,
  tolerance: AnyTolerance,
) {
  var rng = random.new(seed), rows = List<[Int; 4]>(), continued = List<Size>()
  var directions: List<(Int, Int)> = [(300, 0), (200, 200), (0, 300), (-200, 200)]
  rng.shuffle(edit directions)
  for index, (dx, dy) in directions[..rng.between(2, 4)] {
    // The second line may stop there, like the stem of a T.
    (scale, last) = (rng.between(1, 4), if index == 1 and rng.chance(0.5) { 0 } else { 3 })
    for step in -3..last {
      (x, y) = (dx * scale, dy * scale)
      rows.push([step * x, step * y, (step + 1) * x, (step + 1) * y])
      if step > -3 { continued.push(rows.size - 1) }
    }
  }

  // Each end misses by an amount of its own, since ends that meet exactly were drawn to be joined.
  var misses = List.filled_by(31 * 31, n => (n % 31 - 15, n / 31 - 15))
  rng.shuffle(edit misses)
  for n, edit row in rows {
    (from, to) = (misses[2 * n], misses[2 * n + 1])
    row = [row[0] + from.0, row[1] + from.1, row[2] + to.0, row[3] + to.1]
  }

  // A wide tolerance may also join the lines' outer ends to each other.
  partners = join(drawn(rows), tolerance)
  for n in continued { expect partners[2 * n] == u32(2 * n - 1) }
}

test "the knife doesn't jump between two sides, though that would be straighter" {
  // Both sides bend the same way, and each one's first piece points along the other's second.
  rows = drawn([[-100, 0, 0, 0], [0, 0, 100, 4], [-100, -1, 0, 3], [0, 3, 100, 3]])
  expect join(rows, 5)[1] == 6
  expect join(rows, 5, sides: [0, 2])[1] == 2
}

test "the joins are those of sorting every pair" (seed: u64, tolerance: SmallTolerance) {
  segments = tangle(seed)
  expect join(segments, tolerance) == plain_join(segments, tolerance, [])
  sides = List.filled_by(segments.size / 5, n => 5 * n)
  expect join(segments, tolerance, sides) == plain_join(segments, tolerance, sides)
}
