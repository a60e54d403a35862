// Measures how much a closed outline covers, which is all that it winds around. So both lobes of a
// figure eight count, and the middle of a star counts once.
import ./extents { Span }
import ./fractions { Fraction }
import ./geometry { Point }

const scan_lines = 256

// Whether `a` covers less than `b`, on the scan lines or, if those can't tell, by its area.
pub fn is_less(a: [Point], b: [Point], heights: Span) -> Bool {
  (a_length, b_length) = (scanned_length(a, heights), scanned_length(b, heights))
  if a_length != b_length { return a_length < b_length }
  not are_one_outline(a, b) and doubled_area(a).is_below(doubled_area(b))
}

// Whether they start at one point and only differ in direction, or in where their sides are split.
// Then they cover just as much, and exact areas, which can take very long, needn't be worked out.
pub fn are_one_outline(a: [Point], b: [Point]) -> Bool {
  (ours, theirs) = (corners_of(a), corners_of(b))
  ours == theirs or ours == theirs.reversed()
}

// Goes round to the start again, and leaves out each point that's in line with its neighbors.
fn corners_of(outline: [Point]) -> List<Point> {
  var corners = List<Point>()
  for c in outline + outline.first_items(1) {
    while corners is [.., a, b] and i128(b.x - a.x) * (c.y - a.y) == i128(b.y - a.y) * (c.x - a.x) {
      _ = corners.pop()
    }

    if corners.last() != c { corners.push(c) }
  }

  corners
}

// An edge that isn't level. `direction` is 1 if the outline goes up it, and -1 if down.
data Edge { lower: Point, upper: Point, direction: Int }

fn edges_of(outline: [Point]) -> List<Edge> {
  var edges = List<Edge>()
  for index, a in outline {
    b = outline[(index + 1) % outline.size]
    if a.y < b.y { edges.push(Edge { lower: a, upper: b, direction: 1 }) }
    if b.y < a.y { edges.push(Edge { lower: b, upper: a, direction: -1 }) }
  }

  edges
}

fn Edge.run(self) -> i128 { @upper.x - @lower.x }

fn Edge.rise(self) -> i128 { @upper.y - @lower.y }

// Its x at this height, times its rise.
fn Edge.scaled_x(self, y: Int) -> i128 { @rise() * @lower.x + @run() * (y - @lower.y) }

fn Edge.is_left_of(self, other: Edge, y: Int) -> Bool {
  @scaled_x(y) * other.rise() < other.scaled_x(y) * @rise()
}

// How far along this edge the other one crosses it, from 0 to 1.
fn Edge.crossing(self, other: Edge) -> Fraction {
  Fraction(
    other.rise() * (other.lower.x - @lower.x) - other.run() * (other.lower.y - @lower.y),
    other.rise() * @run() - other.run() * @rise(),
  )
}

// How much of some evenly spaced level lines the outline covers. It's quick however often the
// outline crosses itself. It never gives a shape more than one around it, but may call them equal.
pub fn scanned_length(outline: [Point], heights: Span) -> Int {
  edges = edges_of(outline)
  var total = 0, crossings = List<(Int, Int)>()
  for line in 0..scan_lines {
    y = heights.low + heights.width() * (2 * line + 1) / (2 * scan_lines)
    crossings.clear()
    for edge in edges {
      if edge.lower.y <= y < edge.upper.y {
        crossings.push((Int(edge.scaled_x(y).floor_div(edge.rise())), edge.direction))
      }
    }

    crossings.sort()
    var winding = 0
    for index, (x, direction) in crossings {
      if winding != 0 { total += x - crossings[index - 1].0 }
      winding += direction
    }
  }

  total
}

// Twice the area that the outline covers, exactly. It's swept in bands, from each corner's height
// to the next.
pub fn doubled_area(outline: [Point]) -> Fraction {
  var waiting = edges_of(outline).sorted_by(edge => -edge.lower.y)
  var heights = outline.map(point => point.y).sorted()
  heights.dedup()
  var band = List<Swept>(), total = Total { whole: 0, rest: Fraction(0) }
  for index in 1..heights.size {
    (bottom, top) = (heights[index - 1], heights[index])
    while waiting.last() is some(edge) and edge.lower.y == bottom {
      band.push(Swept { edge })
      _ = waiting.pop()
    }

    enter_band(edit band, bottom, edit total)
    cross_band(edit band, top, edit total)
    for swept in band {
      if swept.edge.upper.y == top { total.finish(swept) }
    }

    band.retain(swept => swept.edge.upper.y > top)
  }

  total.rest.plus(Fraction(total.whole))
}

// An edge, and how many times the outline winds around the points just to its left.
data Swept { edge: Edge, winding: Int = 0 }

// 1 if the covered part ends at this edge, -1 if it starts there, and otherwise 0.
fn Swept.sign(self) -> Int { Int(@winding != 0) - Int(@winding + @edge.direction != 0) }

// Adds up twice the area between each edge and the y axis, times the edge's sign. An edge is
// counted whole with the sign that it ends with, and `rest` corrects for where it had another.
data Total { whole: i128, rest: Fraction }

fn Total.finish(edit self, swept: Swept) {
  @whole += swept.edge.rise() * (swept.edge.lower.x + swept.edge.upper.x) * swept.sign()
}

// Changes an edge's winding, from some fraction of the way along it.
fn Total.rewind(edit self, edit swept: Swept, winding: Int, along: Fraction) {
  (edge, sign_before) = (swept.edge, swept.sign())
  swept.winding = winding
  if swept.sign() == sign_before { return }
  doubled_width = Fraction(edge.run()).times(along).plus(Fraction(2 * edge.lower.x))
  height = Fraction(edge.rise() * (sign_before - swept.sign())).times(along)
  @rest = @rest.plus(doubled_width.times(height))
}

// Puts the edges in their order at the bottom of a band, and gives them their windings there.
fn enter_band(edit band: [Swept], bottom: Int, edit total: Total) {
  band.sort_with((a, b) => a.edge.is_left_of(b.edge, bottom))
  var winding = 0
  for edit swept in band {
    if swept.winding != winding {
      total.rewind(edit swept, winding, Fraction(bottom - swept.edge.lower.y, swept.edge.rise()))
    }

    winding += swept.edge.direction
  }
}

// Where the edge at `position` in a band is crossed, and what that adds to its winding.
data Crossing { position: Int, along: Fraction, change: Int }

// Follows the windings up to the top of a band. The pairs that cross on the way are those that an
// insertion sort swaps.
fn cross_band(edit band: [Swept], top: Int, edit total: Total) {
  var order = List.filled_by(band.size, position => position), crossings = List<Crossing>()
  for right in 1..band.size {
    for slot in reverse 0..right {
      left = order[slot]
      (a, b) = (band[left].edge, band[right].edge)
      if not b.is_left_of(a, top) { break }
      crossings.push(Crossing { position: left, along: a.crossing(b), change: b.direction })
      crossings.push(Crossing { position: right, along: b.crossing(a), change: -a.direction })
      order.swap(slot, slot + 1)
    }
  }

  crossings.sort_with((a, b) => {
    if a.position == b.position { a.along.is_below(b.along) } else { a.position < b.position }
  })

  for crossing in crossings {
    edit swept = band[crossing.position]
    total.rewind(edit swept, swept.winding + crossing.change, crossing.along)
  }
}
