// Writes a plan as text. README.md describes the format.
import ./buffer { Pen }
import ./discards { Dropped }
import ./gaps { OpenEnd }
import ./geometry { Point, distance }
import ./output { Printer, Stretch, stretches }
import ./plan { Plan }
import ./sheet { Sheet }

pub fn print(plan: Plan, sheet: Sheet) {
  var printer = Printer.new()
  printer.print_each(
    stretches(plan.cuts),
    stretch => stretch.max_lines(),
    (edit pen, stretch) => write_stretch(edit pen, plan, sheet, stretch),
  )
  printer.print_each(
    plan.open_ends,
    _ => 1,
    (edit pen, open) => write_open_end(edit pen, sheet, open),
  )
  printer.print_each(
    plan.discards.chunks(discards.batch_size).list(),
    batch => batch.size,
    (edit pen, batch) => {
      discards.each_loaded(batch, sheet, dropped => write_discard(edit pen, sheet, dropped))
    },
  )

  printer.finish()
}

simd fn write_stretch(edit pen: Pen, plan: Plan, sheet: Sheet, stretch: Stretch) {
  cut = plan.cuts[stretch.cut]
  var knife = sheet.point(cut.end_before(stretch.run, stretch.start))
  if stretch.is_first() {
    pen.put("path ")
    pen.put_count(stretch.cut + 1)
    pen.put(if cut.is_closed { " closed\n" } else { " open\n" })
    write_move(edit pen, "move ", knife)
  }

  sheet.each_entered(stretch.entries(cut), segment => {
    if segment.from != knife { write_move(edit pen, "bridge ", segment.from) }
    knife = segment.to
    pen.put("cut ")
    pen.put_point(knife)
    pen.put(" line ")
    pen.put_count(segment.line)
    pen.put("\n")
  })

  if cut.is_closed and stretch.is_last(cut) {
    start = sheet.point(cut.start())
    if knife != start { write_move(edit pen, "bridge ", start) }
  }
}

inline fn write_move(edit pen: Pen, command: Str, to: Point) {
  pen.put(command)
  pen.put_point(to)
  pen.put("\n")
}

fn write_open_end(edit pen: Pen, sheet: Sheet, open: OpenEnd) {
  here = sheet.point(open.end)
  pen.put("open ")
  pen.put_point(here)
  pen.put(" path ")
  pen.put_count(open.cut + 1)
  pen.put(" line ")
  pen.put_count(sheet.line(open.end / 2))
  if open.nearest is some(end) {
    there = sheet.point(end)
    pen.put(" gap ")
    pen.put_length(distance(here, there))
    pen.put(" to ")
    pen.put_point(there)
  }

  pen.put("\n")
}

fn write_discard(edit pen: Pen, sheet: Sheet, discard: Dropped) {
  pen.put("discard line ")
  pen.put_count(sheet.line(discard.scrap))
  match discard.why {
    :zero_length => pen.put(" zero-length")
    :speck => pen.put(" speck")
    :double_of(original) => {
      pen.put(" double of line ")
      pen.put_count(sheet.line(original))
    }
  }

  pen.put("\n")
}

// One line for the operator.
pub fn summary(plan: Plan) -> Text {
  closed = plan.cuts.count(cut => cut.is_closed)
  used = plan.cuts.sum(cut => cut.size())
  [
    "{used.with_noun("segment", "segments")} cut",
    "{plan.discards.size.with_commas()} discarded",
    closed.with_noun("closed path", "closed paths"),
    (plan.cuts.size - closed).with_noun("open path", "open paths"),
  ].join(", ")
}
