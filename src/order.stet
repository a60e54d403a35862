// Orders the cuts along the roll, with each one before any shape that it lies inside.
//
// No pair of shapes is ever compared. Each gets measures that can only grow from a shape to one
// around it, and they're sorted by those.
import parallel
import ./cuts { Cut, Shape }
import ./extents { Span }
import ./geometry { Point }
import ./sheet { Sheet }

const scan_lines = 256

// Where the cut at `index` belongs.
data Place { due: Int, y: Span, index: Int }

fn Place.key(self) -> (Int, Int, Int) { (@due, @y.low, @y.high) }

pub fn arrange(sheet: Sheet, take shapes: List<Shape>) -> List<Cut> {
  var places = parallel.filled_by(shapes.size, index => {
    Place { due: shapes[index].extent.due(), y: shapes[index].extent.y, index }
  })

  parallel.sort_by(edit places, place => place.key())
  var start = 0
  for end in 1..=places.size {
    if end < places.size and places[end].key() == places[start].key() { continue }
    if end - start > 1 { settle_tie(sheet, shapes, edit places[start..end]) }
    start = end
  }

  places.map(place => Cut {
    runs: shapes[place.index].cut.runs.take(),
    is_closed: shapes[place.index].cut.is_closed,
  })
}

// A shape can touch the one around it on all eight sides, as a star does a frame through its tips.
// Then the one that covers less goes first. An open cut covers nothing.
fn settle_tie(sheet: Sheet, shapes: [Shape], edit tied: [Place]) {
  var measured = parallel.map(tied, place => {
    shape = shapes[place.index]
    if not shape.cut.is_closed { return (((0, i128(0)), false, shape.rank), place) }
    var outline = List<Point>()
    shape.cut.each_point(sheet, point => outline.push(point))
    ((cover(outline, place.y), true, shape.rank), place)
  })

  measured.sort_by(((key, _)) => key)
  for index, (_, place) in measured { tied[index] = place }
}

// Two measures of how much a closed outline covers. The second only settles ties.
pub fn cover(outline: [Point], heights: Span) -> (Int, i128) {
  (covered_length(outline, heights), doubled_area(outline))
}

fn each_edge(outline: [Point], visit: fn(Point, Point)) {
  for index in 1..outline.size { visit(outline[index - 1], outline[index]) }
  visit(outline[outline.size - 1], outline[0])
}

// This is exact for an outline that doesn't cross itself. In one that does, the lobes of a figure
// eight cancel out, and the middle of a star counts twice.
fn doubled_area(outline: [Point]) -> i128 {
  var total: i128 = 0
  each_edge(outline, (a, b) => { total += i128(a.x) * b.y - i128(b.x) * a.y })
  total.abs()
}

// How much of some evenly spaced level lines is inside the outline. Unlike `doubled_area`, it can't
// put an outline that crosses itself on the wrong side of another, though it may call them equal.
fn covered_length(outline: [Point], heights: Span) -> Int {
  var total = 0, crossings = List<(Int, Int)>()
  for line in 0..scan_lines {
    y = heights.low + heights.width() * (2 * line + 1) / (2 * scan_lines)
    crossings.clear()
    each_edge(outline, (a, b) => {
      if a.y <= y < b.y { crossings.push((x_at(a, b, y), 1)) }
      if b.y <= y < a.y { crossings.push((x_at(b, a, y), -1)) }
    })

    crossings.sort()
    var winding = 0
    for index, (x, direction) in crossings {
      if winding != 0 { total += x - crossings[index - 1].0 }
      winding += direction
    }
  }

  total
}

fn x_at(lower: Point, upper: Point, y: Int) -> Int {
  lower.x + Int((i128(upper.x - lower.x) * (y - lower.y)).floor_div(upper.y - lower.y))
}
