// Lists the open ends, each with the nearest other one, which is where its gap probably leads.
import parallel
import ../geometry/ends { End, segment_of }
import ../geometry/geometry { squared_distance }
import ../geometry/grid { Entry, Grid }
import ../sheet/sheet { Sheet }
import ./cuts { Cut }

// `cut` is a position in the list of cuts. `nearest` is never the other end of the same segment, so
// it's none if all that's open is one segment.
pub data OpenEnd { end: End, cut: Int, nearest: End? = none }

pub fn open_ends(sheet: Sheet, cuts: [Cut]) -> List<OpenEnd> {
  var found = List<OpenEnd>()
  for index, cut in cuts {
    if cut.is_closed { continue }
    found.push(OpenEnd { end: cut.start(), cut: index })
    found.push(OpenEnd { end: cut.finish(), cut: index })
  }

  if found.any(open => segment_of(open.end) != segment_of(found[0].end)) {
    find_nearest(sheet, edit found)
  }

  found
}

// Widens the search until every end has a neighbor. Ends that are still searching are far from all
// the others, so few of them ever look through the same cell.
fn find_nearest(sheet: Sheet, edit found: [OpenEnd]) {
  var entries = parallel.filled_by(found.size, index => {
    end = found[index].end
    Entry {
      point: sheet.point(end),
      value: Searcher { end, index: u32(index), rank: sheet.rank(end) },
    }
  })

  // There's nothing within the tolerance, or it would have been joined.
  var radius = sheet.tiles.tolerance + 1
  while found.any(open => open.nearest is none) {
    radius *= 4
    grid = Grid.new(entries, radius)

    // In the grid's own order, most searches find their cells in the cache.
    nearest = parallel.map(grid.entries, entry => {
      if found[entry.value.index].nearest is none { nearest_to(entry, grid) } else { none }
    })

    for slot, entry in grid.entries {
      if nearest[slot] is some(end) { found[entry.value.index].nearest = end }
    }

    entries = grid.into_entries()
  }
}

// `index` is its position among the open ends. A tie goes to the lower rank.
data Searcher { end: End, index: u32, rank: Int }

fn nearest_to(from: Entry<Searcher>, grid: Grid<Searcher>) -> End? {
  var best: End? = none, least = (i128.max_value(), 0)
  grid.each_near(from.point, slot => {
    other = grid.entries[slot]
    if segment_of(other.value.end) == segment_of(from.value.end) { return }
    rank = (squared_distance(from.point, other.point), other.value.rank)
    if rank < least { (best, least) = (other.value.end, rank) }
  })

  best
}
