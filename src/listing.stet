// Writes a plan as text. README.md describes the format.
import ./buffer { Pen }
import ./doubles { Discard }
import ./ends { opposite, point_of, segment_of }
import ./gaps { OpenEnd }
import ./geometry { Point, Segment, distance }
import ./output { Printer, Stretch, stretches }
import ./plan { Plan }

pub fn print(plan: Plan) {
  var printer = Printer.new()
  printer.print_each(
    stretches(plan.cuts),
    stretch => stretch.max_lines(),
    (edit pen, stretch) => write_stretch(edit pen, plan, stretch),
  )
  printer.print_each(
    plan.open_ends,
    _ => 1,
    (edit pen, open) => write_open_end(edit pen, plan.segments, open),
  )
  printer.print_each(plan.discards, _ => 1, (edit pen, discard) => write_discard(edit pen, discard))
  printer.finish()
}

fn write_stretch(edit pen: Pen, plan: Plan, stretch: Stretch) {
  segments = plan.segments
  cut = plan.cuts[stretch.cut]
  start = point_of(segments, cut.start())
  if stretch.start == 0 {
    pen.put("path ")
    pen.put_count(stretch.cut + 1)
    pen.put(if cut.is_closed { " closed\n" } else { " open\n" })
    write_move(edit pen, "move ", start)
  }

  var knife = point_of(segments, cut.end_before(stretch.start))
  for entry in cut.entries[stretch.start..stretch.end] {
    from = point_of(segments, entry)
    if from != knife { write_move(edit pen, "bridge ", from) }
    knife = point_of(segments, opposite(entry))
    pen.put("cut ")
    pen.put_point(knife)
    pen.put(" line ")
    pen.put_count(segments[segment_of(entry)].line)
    pen.put("\n")
  }

  if stretch.end == cut.entries.size and cut.is_closed and knife != start {
    write_move(edit pen, "bridge ", start)
  }
}

inline fn write_move(edit pen: Pen, command: Str, to: Point) {
  pen.put(command)
  pen.put_point(to)
  pen.put("\n")
}

fn write_open_end(edit pen: Pen, segments: [Segment], open: OpenEnd) {
  here = point_of(segments, open.end)
  pen.put("open ")
  pen.put_point(here)
  pen.put(" path ")
  pen.put_count(open.cut + 1)
  pen.put(" line ")
  pen.put_count(segments[segment_of(open.end)].line)
  if open.nearest is some(end) {
    there = point_of(segments, end)
    pen.put(" gap ")
    pen.put_length(distance(here, there))
    pen.put(" to ")
    pen.put_point(there)
  }

  pen.put("\n")
}

fn write_discard(edit pen: Pen, discard: Discard) {
  pen.put("discard line ")
  pen.put_count(discard.line)
  match discard.reason {
    :zero_length => pen.put(" zero-length")
    :speck => pen.put(" speck")
    :double_of(line) => {
      pen.put(" double of line ")
      pen.put_count(line)
    }
  }

  pen.put("\n")
}

// One line for the operator.
pub fn summary(plan: Plan) -> Text {
  closed = plan.cuts.count(cut => cut.is_closed)
  used = plan.cuts.sum(cut => cut.entries.size)
  [
    "{used.with_noun("segment", "segments")} cut",
    "{plan.discards.size.with_commas()} discarded",
    closed.with_noun("closed path", "closed paths"),
    (plan.cuts.size - closed).with_noun("open path", "open paths"),
  ].join(", ")
}
