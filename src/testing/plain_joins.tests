// The rules for joins, applied by sorting every pair. It calls none of the program's code.
import math { tau }
import ../geometry/ends { End }
import ../geometry/geometry { Point, Segment }
import ./drawing { squared }

// Each end's own point, and the far end of its segment.
fn rays(segments: [Segment]) -> List<(Point, Point)> {
  segments.flat_map(segment => [(segment.from, segment.to), (segment.to, segment.from)])
}

fn plain_turn(a: (Point, Point), b: (Point, Point)) -> Int {
  [first, second] = [a, b].map(((near, far)) => {
    angle = F64(far.y - near.y).atan2(F64(far.x - near.x))
    (angle / tau * 4294967296.0).round().to_int() else panic("an angle is finite")
  }) else panic("two rays have two headings")

  ((first - second).abs() - 2147483648).abs()
}

// If this end is at a junction of fine ends, returns the first of them.
fn plain_junction(
  all: [(Point, Point)],
  is_fine: [Bool],
  end: Int,
  tolerance: Int,
  sides: [Int],
) -> Int? {
  limits = all.map(((near, far)) => min(tolerance, squared(near, far).isqrt() / 4).pow(2))
  gaps = all.map(ray => squared(all[end].0, ray.0))
  there = List
    .filled_by(all.size, n => n)
    .filter(n => is_fine[end] and is_fine[n] and gaps[n] <= min(limits[end], limits[n]))
  is_junction = there.size >= 3
    and there.all(n => not sides.has(n / 2) and (n == end or gaps[n] > 0))
    and there.all(n => there.all(other => gaps[n] <= limits[other]))
  if is_junction { there[0] } else { none }
}

// Lists every pair of ends that's in reach, and joins them best first.
pub fn plain_join(segments: [Segment], tolerance: Int, sides: [Int]) -> List<End?> {
  all = rays(segments)
  tiny = all.filter(((near, far)) => squared(near, far) <= 4 * tolerance * tolerance)
  fine = tiny + rays(sides.map(side => segments[side]))
  is_fine = all.map(ray => fine.any(other => squared(ray.0, other.0) <= tolerance * tolerance))
  junctions = List.filled_by(all.size, end => plain_junction(all, is_fine, end, tolerance, sides))
  var pairs = List<(Int, Int, Int, Int, Int)>()
  for b in 0..all.size {
    for a in 0..b {
      gap = squared(all[a].0, all[b].0)
      if a / 2 == b / 2 or gap > tolerance * tolerance { continue }
      angle = plain_turn(all[a], all[b])
      if junctions[a] is not none and junctions[a] == junctions[b] {
        pairs.push((0, angle, gap, a, b))
      } else if is_fine[a] and is_fine[b] {
        pairs.push((1, gap, angle, a, b))
      } else {
        pairs.push((2, angle, gap, a, b))
      }
    }
  }

  var partners = List<End?>.filled(all.size, none)
  for (_, _, _, a, b) in pairs.sorted() {
    if partners[a] is none and partners[b] is none {
      partners[a] = u32(b)
      partners[b] = u32(a)
    }
  }

  partners
}
