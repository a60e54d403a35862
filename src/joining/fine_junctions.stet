// Finds the junctions among fine detail. Their ends are so close together, for the lengths of their
// scraps, that which is nearest is only a matter of jitter.
import parallel
import ../geometry/ends { End, point_of, segment_of }
import ../geometry/geometry { Segment, Tolerance, is_within, squared_distance }
import ../geometry/grid { Entry, Grid, Levels }

// An end, and how far from it the others at its junction may be.
data FineEnd { end: End, reach: Size, is_side: Bool }

// Returns the ends at each junction, out of those that are given. `sides` is as for `joins.join`.
pub fn find(
  segments: [Segment],
  ends: [End],
  sides: [Int],
  tolerance: Tolerance,
) -> List<List<End>> {
  var is_side = List.filled(segments.size, false), levels = Levels.new<FineEnd>(tolerance)
  for side in sides { is_side[side] = true }
  for end in ends {
    reach = min(tolerance, segments[segment_of(end)].length() / 4)
    levels.add(point_of(segments, end), reach, FineEnd {
      end,
      reach,
      is_side: is_side[segment_of(end)],
    })
  }

  grids = levels.into_grids()
  var junctions = Map<End, List<End>>()
  for grid in grids {
    for slot, first in parallel.map(grid.entries, fine => junction_of(fine, grids)) {
      if first is some(name) {
        junctions.get_or_insert(name, []).push(grid.entries[slot].value.end)
      }
    }
  }

  junctions.values()
}

// If this end is at a junction, returns the first end there. One that meets another exactly was
// drawn to be joined to it, and one that's near a side mustn't jump to the other side.
fn junction_of(own: Entry<FineEnd>, grids: [Grid<FineEnd>]) -> End? {
  var first = own.value.end, others = 0, least_reach = own.value.reach, widest: i128 = 0
  var is_ruled_out = own.value.is_side
  for grid in grids {
    grid.each_near(own.point, slot => {
      Entry { point, value: fine } = grid.entries[slot]
      if fine.end == own.value.end
          or not is_within(own.point, point, min(own.value.reach, fine.reach)) {
        return
      }

      (first, others, least_reach) =
        (min(first, fine.end), others + 1, min(least_reach, fine.reach))
      widest = max(widest, squared_distance(own.point, point))
      if fine.is_side or point == own.point { is_ruled_out = true }
    })
  }

  if others < 2 or is_ruled_out or widest > i128(least_reach) * least_reach { return none }
  first
}
