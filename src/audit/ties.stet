// The part of the audit for paths that are due together, which no octagon can put in order. Of two
// such paths, the later mustn't cover less.
//
// Unlike the rest of the audit, none of this is proved, and it measures with the planner's code.
import parallel
import splitmix
import ../geometry/cover
import ../geometry/extents { Extent }
import ../overtaking/contours { Contour }
import ../paths/cuts { Cut }
import ../plan { Order }
import ../sheet/sheet { Sheet }
import ./enclosed { is_enclosed }

// The positions of two cuts. The earlier is closed, since an open one covers nothing.
data Tie { earlier: Size, later: Size }

pub fn are_settled(
  cuts: [Cut],
  octagons: [Extent],
  may_wait: [Bool],
  order: Order,
  sheet: Sheet,
) -> Bool {
  ties = match order {
    :usual => in_usual_order(cuts, octagons, may_wait) else return false
    :nearest => in_nearest_order(cuts, octagons, may_wait, sheet)
  }

  covers_less = parallel.map(ties, tie => {
    (earlier, later) = (cuts[tie.earlier].outline(sheet), cuts[tie.later].outline(sheet))
    cover.is_less(later, earlier, octagons[tie.later].y)
  })

  not covers_less.has(true)
}

// Cuts that are due together have to be in order of their heights, or this returns none. So any two
// with the same octagon are linked by neighbors, and only those need comparing.
fn in_usual_order(cuts: [Cut], octagons: [Extent], may_wait: [Bool]) -> List<Tie>? {
  var ties = List<Tie>(), last: Size? = none
  for later in 0..cuts.size {
    if may_wait[later] { continue }
    earlier = replace(edit last, later) else continue
    (a, b) = (octagons[earlier], octagons[later])
    if a.due() != b.due() { continue }
    if (a.y.low, a.y.high) > (b.y.low, b.y.high) { return none }
    if a.y == b.y and cuts[earlier].is_closed { ties.push(Tie { earlier, later }) }
  }

  ties
}

// Here the rule is only for two with the same octagon, of which the earlier encloses the later.
fn in_nearest_order(cuts: [Cut], octagons: [Extent], may_wait: [Bool], sheet: Sheet) -> List<Tie> {
  var hashed = List<(Int, Size)>(), ties = List<Tie>()
  for time, octagon in octagons {
    if not may_wait[time] { hashed.push((hash_of(octagon), time)) }
  }

  // The sort is stable, so those with the same octagon end up together and in order.
  hashed.sort_by_int(((hash, _)) => hash)
  for group in hashed.chunks_by(((hash, _)) => hash) {
    for n, (_, earlier) in group[..group.size - 1] {
      if not cuts[earlier].is_closed { continue }
      alike = group[n + 1..].filter(((_, later)) => octagons[later] == octagons[earlier])
      if alike.is_empty() { continue }
      outline = Contour.new(cuts[earlier], sheet)
      for (_, later) in alike {
        if is_enclosed(cuts[later], outline, sheet) { ties.push(Tie { earlier, later }) }
      }
    }
  }

  ties
}

// It's short, so that the sort takes few passes.
fn hash_of(octagon: Extent) -> Int {
  var hash: u64 = 0
  for span in [octagon.x, octagon.y, octagon.sum, octagon.difference] {
    hash = (hash +% u64.wrap(span.low)) *% splitmix.increment +% u64.wrap(span.high)
  }

  Int(splitmix.mix(hash) >> 32)
}
