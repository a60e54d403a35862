// Checks a finished plan against the input, so that a bug in the fast code can't spoil a sheet of
// vinyl.
import parallel
import ./cuts { Cut }
import ./doubles { Reason }
import ./ends { End, opposite, point_of, segment_of }
import ./geometry { Segment, Tolerance, is_within }
import ./plan { Plan }

// No join spans more than the tolerance, including the one that closes a cut.
pub fn joins_are_close(plan: Plan, tolerance: Tolerance) -> Bool {
  parallel.find_where(plan.cuts, cut => has_wide_join(plan.segments, cut, tolerance)) is none
}

fn has_wide_join(segments: [Segment], cut: Cut, tolerance: Tolerance) -> Bool {
  for index in 1..cut.entries.size {
    if is_wide(segments, opposite(cut.entries[index - 1]), cut.entries[index], tolerance) {
      return true
    }
  }

  cut.is_closed and is_wide(segments, cut.finish(), cut.start(), tolerance)
}

fn is_wide(segments: [Segment], a: End, b: End, tolerance: Tolerance) -> Bool {
  not is_within(point_of(segments, a), point_of(segments, b), tolerance)
}

// Each segment of the input is cut once, unchanged, or is discarded once, for a reason that fits
// it. The input has to be in the order of its lines.
pub fn accounts_for(plan: Plan, input: [Segment], tolerance: Tolerance) -> Bool {
  var is_cut = List.filled(plan.segments.size, false)
  for cut in plan.cuts {
    for entry in cut.entries {
      if replace(edit is_cut[segment_of(entry)], true) { return false }
    }
  }

  // The input is then a merge of the segments that are cut and the discards.
  var next = 0, discarded = 0
  for segment in input {
    is_kept = plan.segments.get(next) is some(kept) and kept == segment
    if is_kept { next += 1 }
    if is_kept and is_cut[next - 1] { continue }
    discard = plan.discards.get(discarded) else return false
    if discard.line != segment.line or not fits(discard.reason, segment, plan, tolerance) {
      return false
    }

    discarded += 1
  }

  next == plan.segments.size and discarded == plan.discards.size
}

fn fits(reason: Reason, segment: Segment, plan: Plan, tolerance: Tolerance) -> Bool {
  match reason {
    :zero_length => segment.from == segment.to
    :speck => is_within(segment.from, segment.to, tolerance)
    :double_of(line) => {
      position = plan.segments.partition_point(kept => kept.line < line)
      original = plan.segments.get(position) else return false
      original.line == line and line < segment.line and has_same_ends(segment, original, tolerance)
    }
  }
}

fn has_same_ends(a: Segment, b: Segment, tolerance: Tolerance) -> Bool {
  (is_within(a.from, b.from, tolerance) and is_within(a.to, b.to, tolerance))
    or (is_within(a.from, b.to, tolerance) and is_within(a.to, b.from, tolerance))
}
