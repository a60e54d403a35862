// Numbers the ends of a list of segments: segment n has ends 2n (`from`) and 2n + 1 (`to`).
import ./geometry { Point, Segment }

pub type End = u32

pub fn segment_of(end: End) -> Int { Int(end / 2) }

// The other end of the same segment.
pub fn opposite(end: End) -> End { end ^ 1 }

pub fn point_of(segments: [Segment], end: End) -> Point {
  segment = segments[segment_of(end)]
  if end % 2 == 0 { segment.from } else { segment.to }
}

// `entries` has the end at which each segment is entered.
pub fn reverse_chain(edit entries: [End]) {
  entries.reverse()
  for edit entry in entries { entry = opposite(entry) }
}

// Stands for no partner, where a list of partners has to be small.
pub const no_end: End = End.max_value()

// Follows the joins between things that each have two ends. For each chain, passes on the ends at
// which its things are entered, and whether it's a loop. Open chains come first, and a loop starts
// with its first thing. Those that are `skipped` mustn't be joined to any other.
pub inline fn each_chain(partners: [End], skipped: [u32], visit: fn([End], Bool)) {
  var is_traced = List.filled(partners.size / 2, u8(0))
  var entries = List.filled(is_traced.size, u32(0))
  for index in skipped { is_traced[index] = 1 }
  for is_loop in [false, true] {
    step = if is_loop { 2 } else { 1 }
    var start = 0
    loop {
      // Whatever couldn't be reached from an open end is part of a loop.
      skip = if is_loop { is_traced[start / 2..].find(0) } else { partners[start..].find(no_end) }
      start += step * (skip else break)
      if is_traced[start / 2] == 0 {
        visit(entries[..follow(partners, u32(start), edit is_traced, edit entries)], is_loop)
      }

      start += step
    }
  }
}

// Returns how many entries the chain has.
fn follow(partners: [End], start: End, edit is_traced: [u8], edit entries: [End]) -> Size {
  var entry = start, count = 0
  loop {
    is_traced[segment_of(entry)] = 1
    entries[count] = entry
    count += 1
    entry = partners[opposite(entry)]
    if entry == no_end or entry == start { return count }
  }
}
