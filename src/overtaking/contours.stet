// A path, loaded so that a check can ask what it winds around and what touches it. An open one is
// closed by a straight line.
import ../geometry/ends { End }
import ../geometry/extents { Extent }
import ../geometry/geometry { Point, Segment, Tolerance }
import ../paths/cuts { Cut }
import ../rules
import ../sheet/sheet { Sheet }

// A question only looks into the sections of this many scraps that it's near.
const section_size = 512

pub type Contour {
  pub readonly entries: List<End>,
  pub readonly extent: Extent,
  // Both ends of each scrap, and then the first again.
  route: List<Point>,
  // Each section's octagon, which includes the bridge to the next.
  sections: List<Extent>,
}
  claim @route.size == 2 * @entries.size + 1
    and @sections.size == @entries.size.ceil_div(section_size)
  claim every number, extent in @sections {
    every n in 2 * section_size * number..min(2 * section_size * (number + 1) + 1, @route.size) {
      extent.holds(@route[n])
    }
  }

pub spec fn Contour.is_on(self, sheet: Sheet) -> Bool {
  every n, entry in @entries {
    @route[2 * n] == sheet.position(entry)
      and @route[2 * n + 1] == sheet.far_position(entry)
      and @route[2 * n + 2] == sheet.position(@entries.get(n + 1) else @entries[0])
  }
}

pub fn Contour.new(cut: Cut, sheet: Sheet) -> Contour {
  claim result.entries == rules.entries_of(cut) and result.is_on(sheet)

  entries = cut.entries()
  var route = List.filled(2 * entries.size, Point { x: 0, y: 0 })
  sheet.load_route(entries, edit route)
  route.push(route[0])
  sections =
    List.filled_by(entries.size.ceil_div(section_size), number => section_extent(route, number))
  Contour { entries, extent: Extent.around_all(sections), route, sections }
}

fn section_extent(route: [Point], number: Size) -> Extent {
  claim every n in 2 * section_size * number..min(2 * section_size * (number + 1) + 1, route.size) {
    result.holds(route[n])
  }

  Extent.around(
    route[2 * section_size * number..min(2 * section_size * (number + 1) + 1, route.size)]
  )
}

pub fn Contour.winding(self, point: Point, sheet: Sheet) -> Int {
  proved require @is_on(sheet)
  claim result == rules.winding(point, @entries, sheet)

  var total = 0, done = 0
  for number, extent in @sections {
    invariant done == min(section_size * number, @entries.size)
    invariant total == range_list(0, done).sum(n => rules.passes_at(n, point, @entries, sheet))

    end = min(done + section_size, @entries.size)
    if point.y < extent.y.low or point.y > extent.y.high {
      proof nothing_passes(point, done, end, @entries, sheet)
    } else {
      for k in done..end {
        invariant total == range_list(0, k).sum(n => rules.passes_at(n, point, @entries, sheet))

        total += passes(point, @route[2 * k], @route[2 * k + 1])
          + passes(point, @route[2 * k + 1], @route[2 * k + 2])
      }
    }

    done = end
  }

  total
}

proof fn nothing_passes(point: Point, start: Int, end: Int, entries: [End], sheet: Sheet) {
  require 0 <= start <= end,
    every n in start..end { rules.passes_at(n, point, entries, sheet) == 0 }
  claim range_list(0, end).sum(n => rules.passes_at(n, point, entries, sheet))
    == range_list(0, start).sum(n => rules.passes_at(n, point, entries, sheet))

  if start < end { nothing_passes(point, start, end - 1, entries, sheet) }
}

fn passes(point: Point, from: Point, to: Point) -> Int {
  claim result == rules.passes(point, from, to)

  if (from.y <= point.y) == (to.y <= point.y) { return 0 }
  side = leftward(from, to, point)
  if from.y < to.y { Int(side > 0) } else { -Int(side < 0) }
}

pub fn Contour.has_outside(self, point: Point, sheet: Sheet) -> Bool {
  proved require @is_on(sheet)
  claim if result { rules.is_outside(point, @entries, sheet) }

  if @winding(point, sheet) != 0 { return false }
  (spot, margin) = (Segment { from: point, to: point, line: 0 }, sheet.tiles.tolerance / 2)
  var done = 0
  for number, extent in @sections {
    invariant done == min(section_size * number, @entries.size)

    end = min(done + section_size, @entries.size)
    if is_near(spot, extent, margin) {
      for n in done..end {
        invariant every k in 0..n { rules.is_off(point, @entries[k], sheet) }

        own = Segment { from: @route[2 * n], to: @route[2 * n + 1], line: 0 }
        if not are_apart(spot, own, margin) { return false }
      }
    }

    done = end
  }

  true
}

// Returns one of the others that touches it. The search only proposes a pair, which is then tested.
pub fn Contour.find_touch(self, others: [End], sheet: Sheet) -> End? {
  claim if result is some(other) { others.has(other) and rules.touches(other, @entries, sheet) }

  tolerance = sheet.tiles.tolerance
  (own, found) = try @propose_touch(others.map(other => sheet.segment_from(other)), tolerance)
  if are_apart(sheet.segment_from(others[found]), sheet.segment_from(@entries[own]), tolerance) {
    panic("the search only proposes scraps that touch")
  }

  others[found]
}

// Returns the positions of a scrap of its own, and of one of the others.
fn Contour.propose_touch(self, others: [Segment], tolerance: Tolerance) -> (Size, Size)? {
  for number, extent in @sections {
    var near = List<(Size, Segment)>()
    for n, other in others {
      if is_near(other, extent, tolerance) { near.push((n, other)) }
    }

    (first, end) = (section_size * number, min(section_size * (number + 1), @entries.size))
    if search(@route[2 * first..2 * end], first, near, tolerance) is some(pair) { return pair }
  }

  none
}

// Halves the route, which starts at scrap `first`, and keeps the others that are near each half.
fn search(
  route: [Point],
  first: Size,
  others: [(Size, Segment)],
  tolerance: Tolerance,
) -> (Size, Size)? {
  if others.is_empty() { return none }
  if route is [from, to] {
    own = Segment { from, to, line: 0 }
    return (first, (try others.first_where(((_, other)) => not are_apart(other, own, tolerance))).0)
  }

  extent = Extent.around(route)
  near = others.filter(((_, other)) => is_near(other, extent, tolerance))
  half = route.size / 4
  search(route[..2 * half], first, near, tolerance)
    else search(route[2 * half..], first + half, near, tolerance)
}

fn is_near(segment: Segment, extent: Extent, margin: Tolerance) -> Bool {
  Segment { from, to, .. } = segment
  max(from.x, to.x) >= extent.x.low - margin
    and min(from.x, to.x) <= extent.x.high + margin
    and max(from.y, to.y) >= extent.y.low - margin
    and min(from.y, to.y) <= extent.y.high + margin
}

fn are_apart(a: Segment, b: Segment, margin: Tolerance) -> Bool {
  claim result
    == (rules.is_beyond(a.from, a.to, b.from, b.to, margin)
      or rules.is_beyond(b.from, b.to, a.from, a.to, margin))

  is_beyond(a, b, margin) or is_beyond(b, a, margin)
}

fn is_beyond(a: Segment, b: Segment, margin: Tolerance) -> Bool {
  claim result == rules.is_beyond(a.from, a.to, b.from, b.to, margin)

  (first, second) = (leftward(b.from, b.to, a.from), leftward(b.from, b.to, a.to))
  reach = i128(margin) * ((b.to.x - b.from.x).abs() + (b.to.y - b.from.y).abs())
  min(a.from.x, a.to.x) > max(b.from.x, b.to.x) + margin
    or min(a.from.y, a.to.y) > max(b.from.y, b.to.y) + margin
    or min(first, second) > reach
    or max(first, second) < -reach
}

fn leftward(from: Point, to: Point, point: Point) -> i128 {
  claim result == rules.leftward(from, to, point)

  i128(to.x - from.x) * (point.y - from.y) - i128(to.y - from.y) * (point.x - from.x)
}
