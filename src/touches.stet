// Finds out whether two lots of scraps touch. The search only proposes a pair, which is then
// tested.
import ./ends { End }
import ./extents { Extent }
import ./geometry { Point, Segment, Tolerance }
import ./rules
import ./sheet { Sheet }

// Scraps, with their ends loaded so that they can be compared with several others.
pub type Stroke { pub readonly entries: List<End>, pub readonly route: List<Point>, extent: Extent }

pub fn Stroke.new(take entries: List<End>, sheet: Sheet) -> Stroke {
  require not entries.is_empty()
  claim result.entries == old entries and sheet.is_route_of(result.route, result.entries)

  var route = List.filled(2 * entries.size, Point { x: 0, y: 0 })
  sheet.load_route(entries, edit route)
  Stroke { entries, extent: Extent.around(route), route }
}

// Returns one of the others that touches it.
pub fn Stroke.find_touch(self, others: [End], sheet: Sheet) -> End? {
  claim if result is some(other) { others.has(other) and rules.touches(other, @entries, sheet) }

  tolerance = sheet.tiles.tolerance
  var near = List<(Size, Segment)>()
  for n, other in others {
    segment = sheet.segment_from(other)
    if is_near(segment, @extent, tolerance) { near.push((n, segment)) }
  }

  (own, found) = try search(@route, 0, near, tolerance)
  if are_apart(sheet.segment_from(others[found]), sheet.segment_from(@entries[own]), tolerance) {
    panic("the search only proposes scraps that touch")
  }

  others[found]
}

// Halves the route, which starts at scrap `first`, and keeps the others that are near each half.
fn search(
  route: [Point],
  first: Size,
  others: [(Size, Segment)],
  tolerance: Tolerance,
) -> (Size, Size)? {
  if others.is_empty() { return none }
  if route is [from, to] {
    own = Segment { from, to, line: 0 }
    return (first, (try others.first_where(((_, other)) => not are_apart(other, own, tolerance))).0)
  }

  extent = Extent.around(route)
  near = others.filter(((_, other)) => is_near(other, extent, tolerance))
  half = route.size / 4
  search(route[..2 * half], first, near, tolerance)
    else search(route[2 * half..], first + half, near, tolerance)
}

fn is_near(segment: Segment, extent: Extent, margin: Tolerance) -> Bool {
  Segment { from, to, .. } = segment
  max(from.x, to.x) >= extent.x.low - margin
    and min(from.x, to.x) <= extent.x.high + margin
    and max(from.y, to.y) >= extent.y.low - margin
    and min(from.y, to.y) <= extent.y.high + margin
}

fn are_apart(a: Segment, b: Segment, margin: Tolerance) -> Bool {
  claim result
    == (rules.is_beyond(a.from, a.to, b.from, b.to, margin)
      or rules.is_beyond(b.from, b.to, a.from, a.to, margin))

  is_beyond(a, b, margin) or is_beyond(b, a, margin)
}

fn is_beyond(a: Segment, b: Segment, margin: Tolerance) -> Bool {
  claim result == rules.is_beyond(a.from, a.to, b.from, b.to, margin)

  (first, second) = (leftward(b.from, b.to, a.from), leftward(b.from, b.to, a.to))
  reach = i128(margin) * ((b.to.x - b.from.x).abs() + (b.to.y - b.from.y).abs())
  min(a.from.x, a.to.x) > max(b.from.x, b.to.x) + margin
    or min(a.from.y, a.to.y) > max(b.from.y, b.to.y) + margin
    or min(first, second) > reach
    or max(first, second) < -reach
}

pub fn leftward(from: Point, to: Point, point: Point) -> i128 {
  claim result == rules.leftward(from, to, point)

  i128(to.x - from.x) * (point.y - from.y) - i128(to.y - from.y) * (point.x - from.x)
}
