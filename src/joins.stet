// Decides which ends are joined. Each end gets at most one partner, which is within the tolerance.
import math { tau }
import parallel
import ./ends { End, opposite, point_of, segment_of }
import ./geometry { Segment, Tolerance, squared_distance }
import ./grid { Entry, Grid }

// An end, and the direction in which its segment leaves it. A full circle is 2^32.
data Tip { end: End, heading: u32 }

const half_circle: u32 = 1 << 31

// Returns each end's partner. The straightest pair is joined first, then the straightest of those
// that are left, and so on.
pub fn join(segments: [Segment], tolerance: Tolerance) -> List<End?> {
  var partners = List<End?>.filled(2 * segments.size, none)
  tips = parallel.filled_by(partners.size, end => tip(segments, u32(end)))
  pair_up(Grid.new(tips, tolerance), edit partners)
  partners
}

fn tip(segments: [Segment], end: End) -> Entry<Tip> {
  point = point_of(segments, end)
  far = point_of(segments, opposite(end))
  circles = F64(far.y - point.y).atan2(F64(far.x - point.x)) / tau
  steps = (circles * F64(1 << 32)).round().to_int() else panic("an angle is finite")
  Entry { point, value: Tip { end, heading: u32.wrap(steps) } }
}

// How far the knife turns when it arrives at one tip and leaves by the other.
fn turn(a: Tip, b: Tip) -> Int { Int(i32.wrap(a.heading -% b.heading -% half_circle)).abs() }

// Lower is better. The end's number settles ties, so no two partners rank the same.
fn rank(tip: Entry<Tip>, partner: Entry<Tip>) -> (Int, i128, End) {
  (turn(tip.value, partner.value), squared_distance(tip.point, partner.point), partner.value.end)
}

// Returns the slot of the best tip that isn't taken. A segment is never joined to itself.
fn best_partner(grid: Grid<Tip>, is_taken: [Bool], slot: Int) -> u32? {
  tip = grid.entries[slot]
  var best: u32? = none
  grid.each_near(tip.point, other => {
    candidate = grid.entries[other]
    if is_taken[other] or segment_of(candidate.value.end) == segment_of(tip.value.end) { return }
    if best is some(rival) and rank(tip, grid.entries[rival]) <= rank(tip, candidate) { return }
    best = u32(other)
  })

  best
}

// Joins the tips best pair first, without listing the pairs, which a crowded junction has too many
// of. Following each tip to its favorite leads to ever better pairs, and so to two tips that favor
// each other. No better pair could claim either of those, so they can be joined at once.
fn pair_up(grid: Grid<Tip>, edit partners: [End?]) {
  var is_taken = List.filled(grid.entries.size, false)
  var favorites = parallel.filled_by(is_taken.size, slot => best_partner(grid, is_taken, slot))
  var chain = List<u32>()
  for start in 0..is_taken.size {
    chain.push(u32(start))
    while chain.pop() is some(slot) {
      if is_taken[slot] { continue }
      if favorites[slot] is some(stale) and is_taken[stale] {
        favorites[slot] = best_partner(grid, is_taken, slot)
      }

      favorite = favorites[slot] else continue
      if favorites[favorite] == slot {
        is_taken[slot] = true
        is_taken[favorite] = true
        a = grid.entries[slot].value.end
        b = grid.entries[favorite].value.end
        partners[a] = b
        partners[b] = a
      } else {
        chain.push(slot)
        chain.push(favorite)
      }
    }
  }
}
