// Finds the network's nodes: the ends that meet, whether or not they were joined to each other.
import graph
import parallel
import ../geometry/geometry { Point, Tolerance, is_within }
import ../geometry/grid { Entry, Grid, Levels }

// An end, and the stop on a path that it belongs to. The two ends of a join share a stop.
pub data StopEnd { point: Point, slack: Size, stop: u32 }

// Labels each stop with the first of those that it meets, directly or through others. Two ends meet
// if they're within the slack of either, so a wide tolerance doesn't run tiny scraps together.
pub fn label_stops(ends: [StopEnd], stop_count: Size, tolerance: Tolerance) -> List<Size> {
  var levels = Levels.new<Reach>(tolerance)
  for StopEnd { point, slack, stop } in ends { levels.add(point, slack, Reach { stop, slack }) }
  grids = levels.into_grids()
  var sets = graph.UnionFind.new(), searching = grids.flat_map(grid => grid.entries)

  // Each round links every end to one more set, so a crowd's many pairs are only tried in parallel.
  loop {
    found = sets.labels(stop_count)
    others = parallel.map(searching, entry => first_met(entry, grids, found))
    var count = 0
    for n, other in others {
      _ = sets.union(searching[n].value.stop, other else continue)
      searching[count] = searching[n]
      count += 1
    }

    if count == 0 { return found }
    searching.truncate(count)
  }
}

data Reach { stop: u32, slack: Size }

// The lowest label, apart from its own, of the stops that have this end within their slack.
fn first_met(own: Entry<Reach>, grids: [Grid<Reach>], known: [Size]) -> Size? {
  var first = known.size
  for grid in grids {
    grid.each_near(own.point, slot => {
      Entry { point, value: other } = grid.entries[slot]
      label = known[other.stop]
      if label >= first or label == known[own.value.stop] { return }
      if is_within(own.point, point, other.slack) { first = label }
    })
  }

  if first < known.size { first } else { none }
}
