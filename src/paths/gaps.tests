import ../geometry/ends { point_of }
import ../geometry/geometry { max_coordinate }
import ../testing/drawing { SmallTolerance, drawn, squared, tangle }
import ../testing/flat

fn nearest_ends(rows: [[Int; 4]]) -> List<End?> {
  flat.make(drawn(rows), 0).open_ends.map(open => open.nearest)
}

test "an outline with one gap points across it" {
  expect nearest_ends([[0, 0, 100, 0], [100, 0, 50, 80], [50, 80, 1, 2]]) == [5, 0]
}

test "a lone segment has no gap to point across" {
  expect nearest_ends([[0, 0, 100, 0]]) == [none, none]
}

test "a neighbor is found across the largest sheet" {
  far = max_coordinate
  expect nearest_ends([[-far, -far, 1 - far, -far], [far - 1, far, far, far]]) == [2, 2, 1, 1]
}

test "each open end gets the nearest of the others" (seed: u64, tolerance: SmallTolerance) {
  job = flat.make(tangle(seed), tolerance)
  for open in job.open_ends {
    here = point_of(job.segments, open.end)
    others = job.open_ends.map(other => other.end).filter(end => end / 2 != open.end / 2)
    expect open.nearest == others.min_by(end => (squared(here, point_of(job.segments, end)), end))
  }
}
