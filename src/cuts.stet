// Follows the joins from segment to segment, to make continuous cuts.
import ./ends { End, opposite, point_of, segment_of }
import ./geometry { Point, Segment }

// One pass of the knife. `entries` has the end at which it enters each segment, in order. In a
// closed cut, the last segment is joined back to the first.
pub data Cut { entries: List<End>, is_closed: Bool }

pub fn Cut.start(self) -> End { @entries[0] }

pub fn Cut.finish(self) -> End { opposite(@entries[@entries.size - 1]) }

// Where the knife is just before the entry at `index`.
pub fn Cut.end_before(self, index: Int) -> End {
  if index == 0 { @start() } else { opposite(@entries[index - 1]) }
}

// Passes on both ends of each segment, in the order that the knife meets them.
pub inline fn Cut.each_point(self, segments: [Segment], visit: fn(Point)) {
  for entry in @entries {
    visit(point_of(segments, entry))
    visit(point_of(segments, opposite(entry)))
  }
}

// Every segment is in exactly one of the cuts.
pub fn trace(segments: [Segment], partners: [End?]) -> List<Cut> {
  var cuts = List<Cut>(), is_traced = List.filled(segments.size, false)
  for end, partner in partners {
    if partner is none and not is_traced[segment_of(u32(end))] {
      cuts.push(follow(u32(end), partners, edit is_traced))
    }
  }

  // Whatever couldn't be reached from an open end is part of a loop.
  for index in 0..segments.size {
    if not is_traced[index] { cuts.push(follow(u32(2 * index), partners, edit is_traced)) }
  }

  cuts.parallel_each((_, edit cut) => cut.start_at_left(segments))
  cuts
}

fn follow(start: End, partners: [End?], edit is_traced: [Bool]) -> Cut {
  var entries = List<End>(), entry = start
  loop {
    entries.push(entry)
    is_traced[segment_of(entry)] = true
    entry = partners[opposite(entry)] else return Cut { entries, is_closed: false }
    if entry == start { return Cut { entries, is_closed: true } }
  }
}

// A closed cut's leftmost point is on its outer edge. So if it curls inside itself, starting there
// finishes the inner loop before the outer one.
fn Cut.start_at_left(edit self, segments: [Segment]) {
  if @is_closed {
    leftmost = @entries.find_min_by(entry => left_to_right(point_of(segments, entry)))
    @entries.rotate_left(leftmost else panic("a cut has a segment"))
  } else if left_to_right(point_of(segments, @finish()))
      < left_to_right(point_of(segments, @start())) {
    @entries.reverse()
    for edit entry in @entries { entry = opposite(entry) }
  }
}

fn left_to_right(point: Point) -> (Int, Int) { (point.x, point.y) }
