// Writes a plan as text. README.md describes the format.
import ../geometry/geometry { Point, distance }
import ../input/dxf/skips { Skip }
import ../input/origins { Origin }
import ../joining/discards { Discard }
import ../paths/gaps { OpenEnd }
import ../plan { Plan }
import ../rules
import ../sheet/sheet { Sheet }
import ./buffer { Buffer, max_step }
import ./output { Printer, Stretch, stretches }

pub fn print(plan: Plan, sheet: Sheet, origin: Origin) {
  proved require rules.are_kept(plan, sheet)

  var printer = Printer.new()
  printer.print_each(
    stretches(plan.cuts),
    stretch => stretch.lines(),
    (edit out, stretch) => write_stretch(edit out, plan, sheet, origin, stretch),
  )
  printer.print_each(
    plan.open_ends,
    _ => 1,
    (edit out, open) => write_open_end(edit out, sheet, origin, open),
  )
  printer.print_each(
    plan.discards.chunks(discards.batch_size).list(),
    batch => batch.size,
    (edit out, batch) => {
      discards.each_loaded(batch, sheet, discard => write_discard(edit out, sheet, origin, discard))
    },
  )
  printer.print_each(origin.skips(), _ => 1, (edit out, skip) => write_skip(edit out, skip))

  printer.finish()
}

simd fn write_stretch(
  edit out: Buffer,
  plan: Plan,
  sheet: Sheet,
  origin: Origin,
  stretch: Stretch,
) {
  cut = plan.cuts[stretch.cut]
  var knife = sheet.point(cut.end_before(stretch.run, stretch.start))
  if stretch.is_first() {
    out.put("path ")
    out.put_count(stretch.cut + 1)
    out.put(if cut.is_closed { " closed\n" } else { " open\n" })
    write_move(edit out, "move ", knife)
  }

  sheet.each_entered(stretch.entries(cut), segment => {
    out.make_room()
    if segment.from != knife { write_move(edit out, "bridge ", segment.from) }
    knife = segment.to
    out.put("cut ")
    out.put_point(knife)
    out.put(" line ")
    out.put_count(origin.line(segment.line))
    out.put("\n")
  })

  if cut.is_closed and stretch.is_last {
    start = sheet.point(cut.start())
    if knife != start { write_move(edit out, "bridge ", start) }
  }
}

inline fn write_move(edit out: Buffer, command: Str, to: Point) {
  out.put(command)
  out.put_point(to)
  out.put("\n")
}

fn write_open_end(edit out: Buffer, sheet: Sheet, origin: Origin, open: OpenEnd) {
  here = sheet.point(open.end)
  out.put("open ")
  out.put_point(here)
  out.put(" path ")
  out.put_count(open.cut + 1)
  out.put(" line ")
  out.put_count(origin.line(sheet.line(open.end / 2)))
  if open.nearest is some(end) {
    there = sheet.point(end)
    out.put(" gap ")
    out.put_length(distance(here, there))
    out.put(" to ")
    out.put_point(there)
  }

  out.put("\n")
}

fn write_discard(edit out: Buffer, sheet: Sheet, origin: Origin, discard: Discard) {
  out.make_room()
  out.put("discard line ")
  out.put_count(origin.line(sheet.line(discard.scrap)))
  match discard.why {
    :zero_length => out.put(" zero-length")
    :speck => out.put(" speck")
    :double_of(original) => {
      out.put(" double of line ")
      out.put_count(origin.line(sheet.line(original)))
    }
  }

  out.put("\n")
}

fn write_skip(edit out: Buffer, skip: Skip) {
  // A type's name may be of any length.
  for part in "skip line {skip.line} {skip.kind} {skip.reason.name}\n".bytes.chunks(max_step) {
    out.make_room()
    out.put(part)
  }
}

// One line for the operator.
pub fn summary(plan: Plan, origin: Origin) -> Text {
  closed = plan.cuts.count(cut => cut.is_closed)
  used = plan.cuts.sum(cut => cut.size())
  skipped = origin.skips().size
  [
    "{used.with_noun("segment", "segments")} cut",
    "{plan.discards.size.with_commas()} discarded",
    closed.with_noun("closed path", "closed paths"),
    (plan.cuts.size - closed).with_noun("open path", "open paths"),
  ].join(", ") + if skipped > 0 { ", {skipped.with_commas()} skipped" } else { "" }
}
