import random

fn pairs_in(points: [Point], tolerance: Tolerance) -> List<(u32, u32)> {
  var found = List<(u32, u32)>()
  each_pair(points, n => n % 7 != 3, tolerance, (a, b) => found.push((min(a, b), max(a, b))))
  found.sorted()
}

fn plain_pairs(points: [Point], tolerance: Int) -> List<(u32, u32)> {
  var found = List<(u32, u32)>()
  for a in 0..points.size {
    for b in a + 1..points.size {
      (dx, dy) = (i128(points[a].x - points[b].x), i128(points[a].y - points[b].y))
      is_near = dx * dx + dy * dy <= i128(tolerance) * tolerance
      if is_near and a % 7 != 3 and b % 7 != 3 { found.push((u32(a), u32(b))) }
    }
  }

  found
}

test "the sweep finds what comparing every pair does, at any scale" (seed: u64) {
  var rng = random.new(seed)
  tolerance = rng.below(1 << rng.below(37))
  reach = tolerance * rng.between(1, 6) + 1
  center = rng.between(-500_000_000_000, 500_000_000_000)
  points = List.filled_by(rng.below(100), _ => {
    Point { x: center + rng.between(-reach, reach), y: rng.between(-reach, reach) }
  })

  expect pairs_in(points, tolerance) == plain_pairs(points, tolerance)
}

test "a gap of exactly the tolerance is found, in any direction" (x: i32, y: i32, step: u16) {
  for (dx, dy) in [(25, 0), (0, 25), (7, 24), (-7, 24), (24, 7), (24, -7), (15, 20), (20, -15)] {
    points = [Point { x, y }, Point { x: x + dx * Int(step), y: y + dy * Int(step) }]
    expect pairs_in(points, 25 * Int(step)) == [(0, 1)]
  }
}

test "pairs are found across batches" {
  points = List.filled_by(1400, n => Point { x: n * n % 997, y: n % 41 })
  expect pairs_in(points, 5) == plain_pairs(points, 5)
}

test "the sweep gives up on a row of points along one strip" {
  points = List.filled_by(6000, n => Point { x: 96 * n, y: -28 * n })
  expect pairs_in(points, 63) fails TooDense {}
}
