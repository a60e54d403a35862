// Lists the open ends, each with the nearest other one, which is where its gap probably leads.
import parallel
import ./cuts { Cut }
import ./ends { End, segment_of }
import ./geometry { squared_distance }
import ./grid { Entry, Grid }
import ./sheet { Sheet }

// `cut` is a position in the list of cuts. `nearest` is never the other end of the same segment, so
// it's none if all that's open is one segment.
pub data OpenEnd { end: End, cut: Int, nearest: End? = none }

pub fn open_ends(sheet: Sheet, cuts: [Cut]) -> List<OpenEnd> {
  var found = List<OpenEnd>()
  for index, cut in cuts {
    if cut.is_closed { continue }
    found.push(OpenEnd { end: cut.start(), cut: index })
    found.push(OpenEnd { end: cut.finish(), cut: index })
  }

  if found.any(open => segment_of(open.end) != segment_of(found[0].end)) {
    find_nearest(sheet, edit found)
  }

  found
}

// Widens the search until every end has a neighbor. Ends that are still searching are far from all
// the others, so few of them ever look through the same cell.
fn find_nearest(sheet: Sheet, edit found: [OpenEnd]) {
  entries = parallel.map(found, open => Entry { point: sheet.point(open.end), value: open.end })

  // There's nothing within the tolerance, or it would have been joined.
  var radius = sheet.tiles.tolerance + 1
  while found.any(open => open.nearest is none) {
    radius *= 4
    grid = Grid.new(copy entries, radius)
    found.parallel_each((index, edit open) => {
      if open.nearest is none { open.nearest = nearest_to(sheet, entries[index], grid) }
    })
  }
}

// A tie goes to the earlier line.
fn nearest_to(sheet: Sheet, from: Entry<End>, grid: Grid<End>) -> End? {
  var best: (i128, End)? = none
  grid.each_near(from.point, slot => {
    other = grid.entries[slot]
    if segment_of(other.value) == segment_of(from.value) { return }
    gap = squared_distance(from.point, other.point)
    if best is some((least, end))
        and (gap > least or (gap == least and sheet.rank(other.value) > sheet.rank(end))) {
      return
    }

    best = (gap, other.value)
  })

  best?.1
}
