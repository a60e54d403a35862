// Writes a plan as text. README.md describes the format.
import io
import ./doubles { Discard }
import ./ends { opposite, point_of, segment_of }
import ./gaps { OpenEnd }
import ./geometry { Point, Segment, distance }
import ./millimeters
import ./output { Stretch, stretches, write_each }
import ./plan { Plan }

pub fn write(plan: Plan, add: fn([u8]) fails io.Error) {
  write_each(
    stretches(plan.cuts),
    add,
    (edit out, stretch) => write_stretch(edit out, plan, stretch),
  )
  write_each(plan.open_ends, add, (edit out, open) => write_open_end(edit out, plan.segments, open))
  write_each(plan.discards, add, (edit out, discard) => write_discard(edit out, discard))
}

fn write_stretch(edit out: List<u8>, plan: Plan, stretch: Stretch) {
  segments = plan.segments
  cut = plan.cuts[stretch.cut]
  start = point_of(segments, cut.start())
  if stretch.start == 0 {
    out.extend("path ")
    out.extend_number(stretch.cut + 1, 10)
    out.extend(if cut.is_closed { " closed\n" } else { " open\n" })
    write_move(edit out, "move ", start)
  }

  var knife = point_of(segments, cut.end_before(stretch.start))
  for entry in cut.entries[stretch.start..stretch.end] {
    from = point_of(segments, entry)
    if from != knife { write_move(edit out, "bridge ", from) }
    knife = point_of(segments, opposite(entry))
    out.extend("cut ")
    millimeters.write_point(edit out, knife)
    out.extend(" line ")
    out.extend_number(segments[segment_of(entry)].line, 10)
    out.push('\n')
  }

  if stretch.end == cut.entries.size and cut.is_closed and knife != start {
    write_move(edit out, "bridge ", start)
  }
}

fn write_move(edit out: List<u8>, command: Str, to: Point) {
  out.extend(command)
  millimeters.write_point(edit out, to)
  out.push('\n')
}

fn write_open_end(edit out: List<u8>, segments: [Segment], open: OpenEnd) {
  here = point_of(segments, open.end)
  out.extend("open ")
  millimeters.write_point(edit out, here)
  out.extend(" path ")
  out.extend_number(open.cut + 1, 10)
  out.extend(" line ")
  out.extend_number(segments[segment_of(open.end)].line, 10)
  if open.nearest is some(end) {
    there = point_of(segments, end)
    out.extend(" gap ")
    millimeters.write(edit out, distance(here, there))
    out.extend(" to ")
    millimeters.write_point(edit out, there)
  }

  out.push('\n')
}

fn write_discard(edit out: List<u8>, discard: Discard) {
  out.extend("discard line ")
  out.extend_number(discard.line, 10)
  match discard.reason {
    :zero_length => out.extend(" zero-length")
    :speck => out.extend(" speck")
    :double_of(line) => {
      out.extend(" double of line ")
      out.extend_number(line, 10)
    }
  }

  out.push('\n')
}

// One line for the operator.
pub fn summary(plan: Plan) -> Text {
  closed = plan.cuts.count(cut => cut.is_closed)
  used = plan.cuts.sum(cut => cut.entries.size)
  [
    "{used.with_noun("segment", "segments")} cut",
    "{plan.discards.size.with_commas()} discarded",
    closed.with_noun("closed path", "closed paths"),
    (plan.cuts.size - closed).with_noun("open path", "open paths"),
  ].join(", ")
}
