// Points and segments. Every length is a whole number of nanometers, so comparisons are exact.

// A kilometer. It's far beyond any roll of vinyl, and products of lengths still fit in an i128.
pub const max_coordinate = 1_000_000_000_000

pub type Coordinate = Int where -max_coordinate <= it <= max_coordinate
pub type Tolerance = Int where 0 <= it <= max_coordinate

pub data Point { x: Coordinate, y: Coordinate }

// `line` is the line of the input that the segment came from, counting from 1.
pub data Segment { from: Point, to: Point, line: Int }

// What the square of a distance is, in claims.
pub spec fn squared_gap(a: Point, b: Point) -> Int {
  (a.x - b.x) * (a.x - b.x) + (a.y - b.y) * (a.y - b.y)
}

pub fn squared_distance(a: Point, b: Point) -> i128 {
  claim result == squared_gap(a, b)

  dx = i128(a.x - b.x)
  dy = i128(a.y - b.y)
  dx * dx + dy * dy
}

// What it means for two points to be no farther apart than `limit`.
pub spec fn no_farther(a: Point, b: Point, limit: Int) -> Bool {
  squared_gap(a, b) <= limit * limit
}

pub proof fn near_along_each_axis(a: Point, b: Point, limit: Size) {
  claim if no_farther(a, b, limit) { (a.x - b.x).abs() <= limit and (a.y - b.y).abs() <= limit }
}

pub fn is_within(a: Point, b: Point, limit: Size) -> Bool {
  claim result == no_farther(a, b, limit)

  squared_distance(a, b) <= i128(limit) * limit
}

// The same, for points that are usually well within the limit.
pub inline fn is_close(a: Point, b: Point, limit: Size) -> Bool {
  claim result == no_farther(a, b, limit)

  (a.x - b.x).abs() + (a.y - b.y).abs() <= limit or is_within(a, b, limit)
}

// The opposite, for points that are usually far beyond it.
pub inline fn is_far(a: Point, b: Point, limit: Size) -> Bool {
  claim result != no_farther(a, b, limit)

  max((a.x - b.x).abs(), (a.y - b.y).abs()) > limit or not is_within(a, b, limit)
}

// Rounded down to a whole nanometer.
pub fn distance(a: Point, b: Point) -> Size {
  claim result * result <= squared_gap(a, b) < (result + 1) * (result + 1)

  (dx, dy) = (F64(a.x - b.x), F64(a.y - b.y))
  var root: Size = (dx * dx + dy * dy).sqrt().to_int() else panic("coordinates are in range")

  // From about 67 mm up, that may be off by one.
  squared = squared_distance(a, b)
  while i128(root + 1) * (root + 1) <= squared { root += 1 }
  while i128(root) * root > squared { root -= 1 }

  root
}

pub fn Segment.length(self) -> Size { distance(@from, @to) }

// How far the ends of a copy may be from this segment's. It's at most half the length, or else the
// tiny scraps of a smooth curve would each pass for a copy of the one before.
pub fn Segment.slack(self, tolerance: Tolerance) -> Size { min(tolerance, @length() / 2) }

// To the nearest point of the segment, which has to have a length. Rounded to a whole nanometer.
pub fn Segment.distance_to(self, point: Point) -> Size {
  (dx, dy) = (F64(@to.x - @from.x), F64(@to.y - @from.y))
  (x, y) = (F64(point.x - @from.x), F64(point.y - @from.y))
  along = ((x * dx + y * dy) / (dx * dx + dy * dy)).clamp(0.0, 1.0)
  ((x - along * dx).powi(2) + (y - along * dy).powi(2)).sqrt().round().to_int()
    else panic("the segment has a length")
}

// Twice the area of a loop, which is negative if it runs clockwise. Unlike the one in cover.stet,
// it takes one pass however tangled the loop is.
pub fn signed_area(corners: [Point]) -> i128 {
  var total: i128 = 0, last = corners[corners.size - 1]
  for point in corners {
    total += i128(last.x) * point.y - i128(point.x) * last.y
    last = point
  }

  total
}

test "a distance is measured in a straight line, and the limit itself is within it" {
  origin = Point { x: 0, y: 0 }
  expect is_within(origin, Point { x: 3, y: -4 }, 5)
  expect not is_within(origin, Point { x: 4, y: 4 }, 5)
  expect is_within(origin, origin, 0)
}

test "opposite corners of the largest sheet don't overflow" {
  low = Point { x: -max_coordinate, y: -max_coordinate }
  high = Point { x: max_coordinate, y: max_coordinate }
  expect not is_within(low, high, 2 * max_coordinate) and is_within(low, high, 3 * max_coordinate)
}

test "a long distance is rounded down, however near it is to the next nanometer" {
  // The squares of these add up to 200,000,001² - 1, which a float can't tell from that square.
  expect distance(Point { x: 0, y: 0 }, Point { x: 200_000_000, y: 20_000 }) == 200_000_000
}

test "a whole distance is exact" (step: u32) {
  length = 100 * Int(step) + 1
  expect distance(Point { x: -length, y: -2 * length }, Point { x: 2 * length, y: 2 * length })
    == 5 * length
}
