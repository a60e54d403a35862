// Numbers the ends of a list of segments: segment n has ends 2n (`from`) and 2n + 1 (`to`).
import ./geometry { Point, Segment }

pub type End = u32

pub fn segment_of(end: End) -> Int { Int(end / 2) }

// The other end of the same segment.
pub fn opposite(end: End) -> End { end ^ 1 }

pub fn point_of(segments: [Segment], end: End) -> Point {
  segment = segments[segment_of(end)]
  if end % 2 == 0 { segment.from } else { segment.to }
}

// Follows the joins between `count` things that each have two ends. For each chain, passes on the
// ends at which its things are entered, and whether it's a loop. Open chains come first.
pub inline fn each_chain(count: Size, partner: fn(End) -> End?, visit: fn([End], Bool)) {
  var is_traced = List.filled(count, false), entries = List<End>()
  for is_loop in [false, true] {
    // Whatever couldn't be reached from an open end is part of a loop.
    for start in 0..2 * count by if is_loop { 2 } else { 1 } {
      if (not is_loop and partner(u32(start)) is not none) or is_traced[start / 2] { continue }
      entries.clear()
      var entry = u32(start)
      while not is_traced[segment_of(entry)] {
        is_traced[segment_of(entry)] = true
        entries.push(entry)
        entry = partner(opposite(entry)) else break
      }

      visit(entries, is_loop)
    }
  }
}
