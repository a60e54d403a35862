// Turns loose segments into a plan for the cutter.
import ./audit
import ./cuts { Cut }
import ./doubles { Discard }
import ./ends { segment_of }
import ./gaps { OpenEnd }
import ./geometry { Segment, Tolerance, is_within }
import ./joins
import ./order

pub data Plan {
  // What the ends in `cuts` refer to: the input, without its doubles and its zero-length segments.
  segments: List<Segment>,
  // In the order that they're to be cut.
  cuts: List<Cut>,
  // In the order of their cuts.
  open_ends: List<OpenEnd>,
  // In the order of the input.
  discards: List<Discard>,
}

// The input has to be in the order of its lines.
pub fn make(input: [Segment], tolerance: Tolerance) -> Plan {
  claim audit.accounts_for(result, input, tolerance)
  claim audit.joins_are_close(result, tolerance)

  plan = draft(input, tolerance)
  if not audit.accounts_for(plan, input, tolerance) { panic("the plan loses or repeats a segment") }
  if not audit.joins_are_close(plan, tolerance) {
    panic("the plan joins ends that are too far apart")
  }

  plan
}

fn draft(input: [Segment], tolerance: Tolerance) -> Plan {
  var sifted = doubles.sift(input, tolerance)
  segments = take sifted.kept
  var discards = take sifted.discards, kept_cuts = List<Cut>()
  for cut in take cuts.trace(segments, joins.join(segments, tolerance, sifted.sides)) {
    if is_speck(cut, segments, tolerance) {
      discards.push(Discard { line: segments[segment_of(cut.start())].line, reason: :speck })
    } else {
      kept_cuts.push(cut)
    }
  }

  discards.sort_by_int(discard => discard.line)
  ordered = order.arrange(segments, kept_cuts)
  open_ends = gaps.open_ends(segments, ordered, tolerance)
  Plan { segments, cuts: ordered, open_ends, discards }
}

// A scrap that's joined to nothing, and no longer than the tolerance, would only nick the vinyl.
fn is_speck(cut: Cut, segments: [Segment], tolerance: Tolerance) -> Bool {
  if cut.entries.size > 1 { return false }
  segment = segments[segment_of(cut.start())]
  is_within(segment.from, segment.to, tolerance)
}
