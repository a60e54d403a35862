// Writes the cuts as an SVG at true size, in cutting order. Open cuts are red. Nothing else is
// drawn, because a cutter would cut it.
import io
import ./buffer { Pen }
import ./ends { opposite, point_of }
import ./extents { Extent }
import ./geometry { Point }
import ./millimeters
import ./output { Stretch, stretches, write_each }
import ./plan { Plan }

// A millimeter, which keeps strokes on the edge visible, and the page from being empty.
const margin = 1_000_000

pub fn write(plan: Plan, add: fn([u8]) fails io.Error) {
  add(header(plan))
  write_each(
    stretches(plan.cuts),
    add,
    stretch => stretch.max_lines(),
    (edit pen, stretch) => write_stretch(edit pen, plan, stretch),
  )
  add("</svg>\n")
}

fn header(plan: Plan) -> Text {
  page = page_extent(plan)
  left = millimeters.text(page.x.low - margin)
  top = millimeters.text(page.y.low - margin)
  width = millimeters.text(page.x.width() + 2 * margin)
  height = millimeters.text(page.y.width() + 2 * margin)
  """
    <svg xmlns="http://www.w3.org/2000/svg" width="{width}mm" height="{height}mm"
      viewBox="{left} {top} {width} {height}" fill="none" stroke="black" stroke-width="0.2">

    """
}

fn page_extent(plan: Plan) -> Extent {
  first = plan.cuts.first() else return Extent.of(Point { x: 0, y: 0 })
  var extent = Extent.of(point_of(plan.segments, first.start()))
  for cut in plan.cuts {
    cut.each_point(plan.segments, point => extent.include(point))
  }

  extent
}

fn write_stretch(edit pen: Pen, plan: Plan, stretch: Stretch) {
  cut = plan.cuts[stretch.cut]
  var knife = point_of(plan.segments, cut.end_before(stretch.start))
  if stretch.start == 0 {
    pen.put(if cut.is_closed { `<path d="M` } else { `<path stroke="red" d="M` })
    pen.put_point(knife)
  }

  for entry in cut.entries[stretch.start..stretch.end] {
    for end in [entry, opposite(entry)] {
      point = point_of(plan.segments, end)
      if point == knife { continue }
      pen.put(" L")
      pen.put_point(point)
      knife = point
    }
  }

  if stretch.end < cut.entries.size { return }
  pen.put(if cut.is_closed { " Z\"/>\n" } else { "\"/>\n" })
}
