// Decides which ends are joined. Each end gets at most one partner, which is within the tolerance.
import math { tau }
import parallel
import ../geometry/ends { End, opposite, point_of, segment_of }
import ../geometry/geometry { Segment, Tolerance, is_within, squared_distance }
import ../geometry/grid { Entry, Grid }
import ./fine_junctions

// An end, and the direction in which its segment leaves it. A full circle is 2^32.
data Ray { end: End, heading: u32 }

const half_circle: u32 = 1 << 31

// Which pair of ends is joined first. The other quality settles ties.
type Preference = nearest | straightest

// Returns each end's partner. The straightest pair is joined first, then the straightest of those
// that are left, and so on. But the straightest join could jump right over a tiny scrap, so the
// ends around those are joined beforehand, nearest first. So are the ends around `sides`, the
// positions of segments that run close together, where it could jump from one to the other. A
// junction among those is still joined straightest first, before any of them.
pub fn join(segments: [Segment], tolerance: Tolerance, sides: [Int] = []) -> List<End?> {
  var partners = List<End?>.filled(2 * segments.size, none)
  join_rest(segments, tolerance, sides, edit partners)
  partners
}

// The same, for the ends that have no partner yet.
pub fn join_rest(segments: [Segment], tolerance: Tolerance, sides: [Int], edit partners: [End?]) {
  var rays = parallel.filled_by(partners.size, end => ray(segments, u32(end)))
  join_fine_detail(segments, sides, rays, tolerance, edit partners)
  rays.retain(each => partners[each.value.end] is none)
  pair_up(Grid.new(rays, tolerance), :straightest, edit partners)
}

// Twice the tolerance, because a scrap's own gaps can bring its two neighbors closer together.
fn is_tiny(segment: Segment, tolerance: Tolerance) -> Bool {
  is_within(segment.from, segment.to, 2 * tolerance)
}

// Joins the rays that are within the tolerance of a fine segment's end. Thousands of them may be
// within the tolerance of each other, so the search starts small, and widens for those that are
// left.
fn join_fine_detail(
  segments: [Segment],
  sides: [Int],
  rays: [Entry<Ray>],
  tolerance: Tolerance,
  edit partners: [End?],
) {
  var is_fine = parallel.map(segments, segment => is_tiny(segment, tolerance))
  for side in sides { is_fine[side] = true }
  var radius = tolerance, fine_rays = List<Entry<Ray>>()
  for index, segment in segments {
    if not is_fine[index] { continue }
    fine_rays.extend(rays[2 * index..2 * index + 2])
    radius = min(radius, segment.length() / 2)
  }

  if fine_rays.is_empty() { return }
  fine = Grid.new(fine_rays, tolerance)
  var free = parallel.filter(rays, each => {
    partners[each.value.end] is none
      and (is_fine[segment_of(each.value.end)] or fine.has_near(each.point))
  })

  for junction in fine_junctions.find(
    segments,
    free.map(each => each.value.end),
    sides,
    tolerance,
  ) {
    pair_up(Grid.new(junction.map(end => rays[end]), tolerance), :straightest, edit partners)
  }

  free.retain(each => partners[each.value.end] is none)
  loop {
    grid = Grid.new(free, radius)
    pair_up(grid, :nearest, edit partners)
    if radius == tolerance { return }
    free = grid.entries.filter(each => partners[each.value.end] is none)
    radius = min(4 * radius + 1, tolerance)
  }
}

fn ray(segments: [Segment], end: End) -> Entry<Ray> {
  point = point_of(segments, end)
  far = point_of(segments, opposite(end))
  circles = F64(far.y - point.y).atan2(F64(far.x - point.x)) / tau
  steps = (circles * F64(1 << 32)).round().to_int() else panic("an angle is finite")
  Entry { point, value: Ray { end, heading: u32.wrap(steps) } }
}

// How far the knife turns when it arrives at one ray and leaves by the other.
fn turn(a: Ray, b: Ray) -> Int { Int(i32.wrap(a.heading -% b.heading -% half_circle)).abs() }

// Lower is better. The end's number settles ties, so no two partners rank the same.
fn Preference.rank(self, ray: Entry<Ray>, partner: Entry<Ray>) -> (i128, i128, End) {
  angle = i128(turn(ray.value, partner.value))
  gap = squared_distance(ray.point, partner.point)
  match self {
    :nearest => (gap, angle, partner.value.end)
    :straightest => (angle, gap, partner.value.end)
  }
}

// Returns the slot of the best ray that isn't taken. A segment is never joined to itself.
fn best_partner(grid: Grid<Ray>, preference: Preference, is_taken: [Bool], slot: Int) -> u32? {
  ray = grid.entries[slot]
  var best: u32? = none, best_rank = (i128.max_value(), i128.max_value(), End.max_value())
  grid.each_near(ray.point, other => {
    candidate = grid.entries[other]
    if is_taken[other] or segment_of(candidate.value.end) == segment_of(ray.value.end) { return }
    rank = preference.rank(ray, candidate)
    if rank < best_rank { (best, best_rank) = (u32(other), rank) }
  })

  best
}

// Joins the rays best pair first, without listing the pairs, which a crowded junction has too many
// of. Following each ray to its favorite leads to ever better pairs, and so to two rays that favor
// each other. No better pair could claim either of those, so they can be joined at once.
fn pair_up(grid: Grid<Ray>, preference: Preference, edit partners: [End?]) {
  var is_taken = List.filled(grid.entries.size, false)
  var favorites =
    parallel.filled_by(is_taken.size, slot => best_partner(grid, preference, is_taken, slot))
  var chain = List<u32>()
  for start in 0..is_taken.size {
    chain.push(u32(start))
    while chain.pop() is some(slot) {
      if is_taken[slot] { continue }
      if favorites[slot] is some(stale) and is_taken[stale] {
        favorites[slot] = best_partner(grid, preference, is_taken, slot)
      }

      favorite = favorites[slot] else continue
      if favorites[favorite] == slot {
        is_taken[slot] = true
        is_taken[favorite] = true
        a = grid.entries[slot].value.end
        b = grid.entries[favorite].value.end
        partners[a] = b
        partners[b] = a
      } else {
        chain.push(slot)
        chain.push(favorite)
      }
    }
  }
}
