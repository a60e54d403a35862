import random
import ../testing/plain_cover { plain_area, plain_scanned_length }
import ./geometry { max_coordinate }

fn outline_of(corners: [(Int, Int)]) -> List<Point> { corners.map(((x, y)) => Point { x, y }) }

fn has_doubled_area(corners: [(Int, Int)], expected: Fraction) -> Bool {
  found = doubled_area(outline_of(corners))
  not found.is_below(expected) and not expected.is_below(found)
}

test "both lobes of a figure eight count, exactly" {
  expect has_doubled_area([(0, 0), (1, 2), (1, 0), (0, 1)], Fraction(5, 3))
}

test "what's wound around twice counts once, and a hole doesn't count" {
  frame = [(0, 0), (9, 0), (9, 9), (0, 9), (0, 0)]
  expect has_doubled_area(frame[..] + [(5, 1), (1, 5)], Fraction(162))
  expect has_doubled_area(frame[..] + [(1, 5), (5, 1)], Fraction(162 - 24))
}

test "the largest figure eight doesn't overflow" {
  far = max_coordinate
  expect has_doubled_area(
    [(-far, -far), (far, far), (far, -far), (-far, far)],
    Fraction(4 * i128(far) * far),
  )
}

expect has_doubled_area([], Fraction(0))

// On a small lattice, edges often overlap, and several cross at one point.
test "both measures are the plain version's, for any scribble" (seed: u64) {
  var rng = random.new(seed)
  reach = rng.between(1, 1 << rng.below(8))
  outline = List.filled_by(rng.between(1, 12), _ => Point {
    x: rng.between(-reach, reach),
    y: rng.between(-reach, reach),
  })

  heights = outline.map(point => point.y).sorted()
  span = Span { low: heights[0], high: heights[heights.size - 1] }
  expect F64(scanned_length(outline, span)) == plain_scanned_length(outline)

  millionths = (2e6 * plain_area(outline)).round().to_int() else panic("an area is finite")
  found = doubled_area(outline)
  expect Fraction(millionths - 1, 1_000_000).is_below(found)
  expect found.is_below(Fraction(millionths + 1, 1_000_000))
}

// Splitting its sides, or drawing it the other way, mustn't make an outline's area be worked out.
test "an outline is known again however it's split, and only if it covers as much" (seed: u64) {
  var rng = random.new(seed)
  [a, b] = List.filled_by(2, _ => {
    List.filled_by(rng.between(1, 6), _ => Point { x: 6 * rng.below(3), y: 6 * rng.below(3) })
  }) else panic("there are two")

  var split = List<Point>()
  for n, from in a {
    (to, parts) = (a[(n + 1) % a.size], rng.between(1, 3))
    for k in 0..parts {
      split.push(Point {
        x: from.x + (to.x - from.x) * k / parts,
        y: from.y + (to.y - from.y) * k / parts,
      })
    }
  }

  if rng.chance(0.5) { split[1..].reverse() }
  expect are_one_outline(a, split)
  expect not are_one_outline(a, b) or (plain_area(a) - plain_area(b)).abs() < 1e-6
}
