// How much an outline covers, measured a level line at a time. It calls none of the program's code.
import ../geometry/geometry { Point }

// Each edge, from its start to its end.
fn edges(outline: [Point]) -> List<(Point, Point)> {
  List.filled_by(outline.size, n => (outline[n], outline[(n + 1) % outline.size]))
}

// How much of the line at this height is covered. `x_at` is given each edge from its lower end.
fn width_at(outline: [Point], y: F64, x_at: fn(Point, Point) -> F64) -> F64 {
  var ups = List<F64>(), downs = List<F64>(), width = 0.0
  for (a, b) in edges(outline) {
    if F64(a.y) <= y < F64(b.y) { ups.push(x_at(a, b)) }
    if F64(b.y) <= y < F64(a.y) { downs.push(x_at(b, a)) }
  }

  xs = (ups + downs).sorted_by(x => x)
  for n in 1..xs.size {
    if ups.count(x => x < xs[n]) != downs.count(x => x < xs[n]) { width += xs[n] - xs[n - 1] }
  }

  width
}

pub fn plain_scanned_length(outline: [Point]) -> F64 {
  heights = outline.map(point => point.y).sorted()
  var total = 0.0
  for odd in 1..512 by 2 {
    y = heights[0] + (heights[heights.size - 1] - heights[0]) * odd / 512
    total += width_at(
      outline,
      F64(y),
      (a, b) => F64(a.x + ((b.x - a.x) * (y - a.y)).floor_div(b.y - a.y)),
    )
  }

  total
}

// The width changes evenly between the heights where any two edges' lines meet.
pub fn plain_area(outline: [Point]) -> F64 {
  var heights = outline.map(point => F64(point.y)), area = 0.0
  for (a, b) in edges(outline) {
    for (c, d) in edges(outline) {
      turn = (b.x - a.x) * (d.y - c.y) - (b.y - a.y) * (d.x - c.x)
      reach = (c.x - a.x) * (d.y - c.y) - (c.y - a.y) * (d.x - c.x)
      if turn > 0 {
        heights.push(F64(a.y) + F64(b.y - a.y) * F64(reach) / F64(turn))
      }
    }
  }

  heights.sort_by(y => y)
  for n in 1..heights.size {
    y = (heights[n - 1] + heights[n]) / 2.0
    width =
      width_at(outline, y, (a, b) => F64(a.x) + F64(b.x - a.x) * (y - F64(a.y)) / F64(b.y - a.y))
    area += width * (heights[n] - heights[n - 1])
  }

  area
}
