// What the output has to know about the input, besides its segments.
//
// The planner tells segments apart by their lines, but a drawing's pieces share theirs. So it gets
// them as a plain list would have them, one to a line, and the true lines are put back here.
import parallel
import ../geometry/geometry { Point }
import ../sheet/pages { Page }
import ../sheet/records { Rows }
import ../sheet/sheet { Sheet }
import ../sheet/tiles { Tiles }
import ./dxf/dxf { Drawing }
import ./dxf/skips { Skip }

// About as many as a block of a plain list has.
const page_size = 16_384

pub type Origin = list | drawing(lines: List<Size>, skips: List<Skip>)

pub fn lay_out(take drawing: Drawing, tiles: Tiles) -> (Sheet, Origin) {
  claim result.0.tiles == tiles

  pages = parallel.filled_by(drawing.pieces.size.ceil_div(page_size), number => {
    first = number * page_size
    ends = copy drawing.pieces[first..].first_items(page_size)
    Page.new(Rows { lines: List.filled_by(ends.size, n => first + n + 1), ends }, tiles)
  })

  (Sheet.new(pages, tiles), :drawing(take drawing.lines, take drawing.skips))
}

// The line of the input that a segment came from, given its line on the sheet.
pub inline fn Origin.line(self, on_sheet: Int) -> Int {
  if self is :drawing(lines, _) { lines[on_sheet - 1] } else { on_sheet }
}

pub fn Origin.skips(self) -> [Skip] {
  if self is :drawing(_, skips) { skips } else { [] }
}

// Where a point is in the SVG, whose y points down. A drawing's points up.
pub inline fn Origin.on_page(self, point: Point) -> Point {
  if self is :list { point } else { Point { x: point.x, y: -point.y } }
}
