// Writes the cuts as an SVG at true size, in cutting order. Open cuts are red. Nothing else is
// drawn, because a cutter would cut it.
import io
import ../geometry/extents { Extent }
import ../geometry/geometry { Point }
import ../geometry/millimeters
import ../input/origins { Origin }
import ../plan { Plan }
import ../rules
import ../sheet/sheet { Sheet }
import ./buffer { Buffer }
import ./output { Stretch, stretches, write_each }

// A millimeter, which keeps strokes on the edge visible, and the page from being empty.
const margin = 1_000_000

pub fn write(plan: Plan, sheet: Sheet, origin: Origin, add: fn([u8]) fails io.Error) {
  proved require rules.are_kept(plan, sheet)

  add(header(plan, sheet, origin))
  write_each(
    stretches(plan.cuts),
    add,
    stretch => stretch.lines(),
    (edit out, stretch) => write_stretch(edit out, plan, sheet, origin, stretch),
  )
  add("</svg>\n")
}

fn header(plan: Plan, sheet: Sheet, origin: Origin) -> Text {
  page = page_extent(plan, sheet, origin)
  left = millimeters.text(page.x.low - margin)
  top = millimeters.text(page.y.low - margin)
  width = millimeters.text(page.x.width() + 2 * margin)
  height = millimeters.text(page.y.width() + 2 * margin)
  """
    <svg xmlns="http://www.w3.org/2000/svg" width="{width}mm" height="{height}mm"
      viewBox="{left} {top} {width} {height}" fill="none" stroke="black" stroke-width="0.2">

    """
}

fn page_extent(plan: Plan, sheet: Sheet, origin: Origin) -> Extent {
  first = plan.cuts.first() else return Extent.of(Point { x: 0, y: 0 })
  var extent = Extent.of(origin.on_page(sheet.point(first.start())))
  for cut in plan.cuts {
    cut.each_point(sheet, point => extent.include(origin.on_page(point)))
  }

  extent
}

fn write_stretch(edit out: Buffer, plan: Plan, sheet: Sheet, origin: Origin, stretch: Stretch) {
  cut = plan.cuts[stretch.cut]
  var knife = sheet.point(cut.end_before(stretch.run, stretch.start))
  if stretch.is_first() {
    out.put(if cut.is_closed { `<path d="M` } else { `<path stroke="red" d="M` })
    out.put_point(origin.on_page(knife))
  }

  sheet.each_entered(stretch.entries(cut), segment => {
    out.make_room()
    for point in [segment.from, segment.to] {
      if point == knife { continue }
      out.put(" L")
      out.put_point(origin.on_page(point))
      knife = point
    }
  })

  if not stretch.is_last { return }
  out.put(if cut.is_closed { " Z\"/>\n" } else { "\"/>\n" })
}
