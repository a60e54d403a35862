// Finds what each end meets, while the artwork still has its doubles.
//
// Two segments are twins if both their ends match, within the slack of both. They're either a
// stroke and its copy, or two parts of an outline that run close together.
import parallel
import ../geometry/cells { Cell }
import ../geometry/ends { End, opposite, point_of, segment_of }
import ../geometry/geometry { Point, Segment, Tolerance, is_within, squared_distance }
import ../geometry/grid { Entry, Grid, Levels }

// Where more ends than this share a cell, comparing them all would take quadratic time.
pub const max_in_cell = 200

// How many ends ahead to start loading segments, which are nearly always cache misses.
const look_ahead = 16

pub data Neighbors {
  // The first end that's at exactly this point. It may be this one.
  corner: End,
  // Whether an earlier segment has exactly the same two ends.
  is_repeat: Bool = false,
  // The rest isn't looked for in a crowd.
  is_crowded: Bool = false,
  // Whether what it meets was left out of the segments that were searched.
  is_cut_off: Bool = false,
  twin_count: u16 = 0,
  // The matching end of the twin that fits worst.
  farthest_twin: End? = none,
  // Where the stroke goes on: the nearest end, within the slack of both segments, that isn't a
  // twin's.
  next: End? = none,
}

// Whether two segments are twins, with these as their matching ends.
pub fn are_twins(segments: [Segment], a: End, b: End, tolerance: Tolerance) -> Bool {
  slack = min(segments[segment_of(a)].slack(tolerance), segments[segment_of(b)].slack(tolerance))
  is_within(point_of(segments, a), point_of(segments, b), slack)
    and is_within(point_of(segments, opposite(a)), point_of(segments, opposite(b)), slack)
}

// How far apart twins are, with these as their matching ends. It's 0 for an exact copy.
pub fn misfit(segments: [Segment], a: End, b: End) -> i128 {
  squared_distance(point_of(segments, a), point_of(segments, b))
    + squared_distance(point_of(segments, opposite(a)), point_of(segments, opposite(b)))
}

// Returns the neighbors of each end. A segment with no length has none, and is nobody's.
pub fn find(
  segments: [Segment],
  tolerance: Tolerance,
  crowd: Size = max_in_cell,
) -> List<Neighbors> {
  grids = grids_of_ends(segments, tolerance)
  crowds = grids.map(grid => grid.crowded_cells(crowd))
  var found = parallel.filled_by(2 * segments.size, end => Neighbors { corner: u32(end) })
  var crowded = List<End>()
  for grid in grids {
    searched = parallel.filled_by(grid.entries.size, slot => {
      if grid.entries.get(slot + look_ahead) is some(coming) {
        segments.prefetch(segment_of(coming.value.end))
      }

      search(segments, grids, grid.entries[slot], crowds)
    })

    for slot, entry in grid.entries {
      if searched[slot] is some(near) {
        found[entry.value.end] = near
      } else {
        crowded.push(entry.value.end)
      }
    }
  }

  match_exactly(segments, crowded, edit found)
  found
}

data Reach { end: End, slack: Size }

fn grids_of_ends(segments: [Segment], tolerance: Tolerance) -> List<Grid<Reach>> {
  var levels = Levels.new<Reach>(tolerance)
  for index, segment in segments {
    if segment.from == segment.to { continue }
    slack = segment.slack(tolerance)
    levels.add(segment.from, slack, Reach { end: u32(2 * index), slack })
    levels.add(segment.to, slack, Reach { end: u32(2 * index + 1), slack })
  }

  levels.into_grids()
}

// Returns none if the end is in a crowd. `crowds` has each grid's crowded cells.
fn search(
  segments: [Segment],
  grids: [Grid<Reach>],
  own: Entry<Reach>,
  crowds: [Set<Cell>],
) -> Neighbors? {
  for level, grid in grids {
    if grid.reaches_any(own.point, crowds[level]) { return none }
  }

  end = own.value.end
  far = point_of(segments, opposite(end))
  var found = Neighbors { corner: end }
  var nearest = (i128.max_value(), End.max_value()), worst_fit = (i128(-1), End.max_value())
  for grid in grids {
    grid.each_near(own.point, slot => {
      entry = grid.entries[slot]
      other = entry.value.end
      slack = min(own.value.slack, entry.value.slack)
      if other == end or not is_within(own.point, entry.point, slack) { return }
      other_far = point_of(segments, opposite(other))
      if entry.point == own.point and other < end {
        found.corner = min(found.corner, other)
        if other_far == far { found.is_repeat = true }
      }

      rank = (squared_distance(own.point, entry.point), other)
      if is_within(far, other_far, slack) {
        found.twin_count += 1
        fit = (misfit(segments, end, other), other)
        if fit > worst_fit { (found.farthest_twin, worst_fit) = (other, fit) }
      } else if rank < nearest {
        (found.next, nearest) = (other, rank)
      }
    })
  }

  found
}

// If an end is in a crowd, so are all the others at its point, so these only have to find each
// other.
fn match_exactly(segments: [Segment], take crowded: List<End>, edit found: [Neighbors]) {
  parallel.sort_by_int(edit crowded, end => Int(end))
  var corners = Map<Point, End>(), strokes = Set<(End, Point)>()
  for end in crowded {
    corner = corners.get_or_insert(point_of(segments, end), end)
    is_repeat = not strokes.add((corner, point_of(segments, opposite(end))))
    found[end] = Neighbors { corner, is_repeat, is_crowded: true }
  }
}
