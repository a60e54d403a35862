// The rules for joins, applied by sorting every pair. It calls none of the program's code.
import math { tau }
import ./drawing { squared }
import ./ends { End }
import ./geometry { Point, Segment }

// Each end's own point, and the far end of its segment.
fn rays(segments: [Segment]) -> List<(Point, Point)> {
  segments.flat_map(segment => [(segment.from, segment.to), (segment.to, segment.from)])
}

fn plain_turn(a: (Point, Point), b: (Point, Point)) -> Int {
  [first, second] = [a, b].map(((near, far)) => {
    angle = F64(far.y - near.y).atan2(F64(far.x - near.x))
    (angle / tau * 4294967296.0).round().to_int() else panic("an angle is finite")
  }) else panic("two rays have two headings")

  ((first - second).abs() - 2147483648).abs()
}

// Lists every pair of ends that's in reach, and joins them best first.
pub fn plain_join(segments: [Segment], tolerance: Int, sides: [Int]) -> List<End?> {
  all = rays(segments)
  tiny = all.filter(((near, far)) => squared(near, far) <= 4 * tolerance * tolerance)
  fine = tiny + rays(sides.map(side => segments[side]))
  is_fine = all.map(ray => fine.any(other => squared(ray.0, other.0) <= tolerance * tolerance))
  var pairs = List<(Int, Int, Int, Int, Int)>()
  for b in 0..all.size {
    for a in 0..b {
      gap = squared(all[a].0, all[b].0)
      if a / 2 == b / 2 or gap > tolerance * tolerance { continue }
      angle = plain_turn(all[a], all[b])
      pairs.push(
        if is_fine[a] and is_fine[b] { (0, gap, angle, a, b) } else { (1, angle, gap, a, b) }
      )
    }
  }

  var partners = List<End?>.filled(all.size, none)
  for (_, _, _, a, b) in pairs.sorted() {
    if partners[a] is none and partners[b] is none {
      partners[a] = u32(b)
      partners[b] = u32(a)
    }
  }

  partners
}
