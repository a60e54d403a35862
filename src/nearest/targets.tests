import random
import ../geometry/geometry { max_coordinate }
import ../testing/drawing { squared }

fn random_point(reach: Int, edit rng: random.Rng) -> Point {
  Point { x: rng.between(-reach, reach), y: rng.between(-reach, reach) }
}

test "the nearest point is the one that trying them all finds, as they come and go" (seed: u64) {
  var rng = random.new(seed), present = List<Size>()

  // A short reach makes many ties.
  reach = 1 << rng.below(12)
  points = List.filled_by(rng.below(100), _ => random_point(reach, edit rng))
  var targets = Targets.new(points)
  for _ in 0..3 * points.size {
    if rng.chance(0.7) {
      number = rng.below(points.size)
      targets.add(number)
      present.push_unique(number)
    } else {
      from = random_point(2 * reach, edit rng)
      nearest = present.min_by(number => (squared(from, points[number]), number))
      expect targets.take_nearest(from) == nearest
      present.retain(number => number != nearest)
    }
  }
}

test "a nanometer counts, even across the largest sheet" {
  far = max_coordinate
  points = [Point { x: far, y: far }, Point { x: far, y: far - 1 }]
  var targets = Targets.new(points)
  for number in 0..2 { targets.add(number) }
  taken = List.filled_by(3, _ => targets.take_nearest(Point { x: -far, y: far - 1 }))
  expect taken == [1, 0, none]
}
