import ../testing/drawing { SmallTolerance, squared }

test "the labels are those of trying every pair" (
  spots: List<(i8, i8, SmallTolerance)>,
  tolerance: SmallTolerance,
) {
  ends = List.filled_by(spots.size, n => {
    (x, y, slack) = spots[n]
    StopEnd { point: Point { x: x / 2, y: y / 2 }, slack: min(slack, tolerance), stop: u32(n / 2) }
  })

  var sets = graph.UnionFind.new()
  for a in ends {
    for b in ends {
      if squared(a.point, b.point) <= max(a.slack, b.slack).pow(2) {
        _ = sets.union(a.stop, b.stop)
      }
    }
  }

  expect label_stops(ends, ends.size, tolerance) == sets.labels(ends.size)
}
