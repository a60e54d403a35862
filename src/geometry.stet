// Points and segments. Every length is a whole number of nanometers, so comparisons are exact.

// A kilometer. It's far beyond any roll of vinyl, and products of lengths still fit in an i128.
pub const max_coordinate = 1_000_000_000_000

pub type Coordinate = Int where -max_coordinate <= it <= max_coordinate
pub type Tolerance = Int where 0 <= it <= max_coordinate

pub data Point { x: Coordinate, y: Coordinate }

// `line` is the line of the input that the segment came from, counting from 1.
pub data Segment { from: Point, to: Point, line: Int }

pub fn squared_distance(a: Point, b: Point) -> i128 {
  dx = i128(a.x - b.x)
  dy = i128(a.y - b.y)
  dx * dx + dy * dy
}

// What it means for two points to be no farther apart than `limit`.
pub spec fn no_farther(a: Point, b: Point, limit: Int) -> Bool {
  (a.x - b.x) * (a.x - b.x) + (a.y - b.y) * (a.y - b.y) <= limit * limit
}

pub fn is_within(a: Point, b: Point, limit: Size) -> Bool {
  claim result == no_farther(a, b, limit)

  squared_distance(a, b) <= i128(limit) * limit
}

// Tells whether points are within a tolerance, without multiplying unless it's a close call.
// `inner` and `outer` are powers of two: half the sides of a square inside the circle, and of one
// around it. `inner` is 0 if there's no such square.
pub type Reach { pub readonly tolerance: Tolerance, inner: Size, outer: Size }

pub fn Reach.new(tolerance: Tolerance) -> Reach {
  inner = (1 << (tolerance * 7 / 10).bit_width()) / 2
  Reach { tolerance, inner, outer: 1 << tolerance.bit_width() }
}

// It's quickest when the answer is yes.
pub inline fn Reach.spans(self, a: Point, b: Point) -> Bool {
  is_in_square(a, b, @inner) or is_within(a, b, @tolerance)
}

// It's quickest when the answer is yes.
pub inline fn Reach.falls_short(self, a: Point, b: Point) -> Bool {
  not is_in_square(a, b, @outer) or not is_within(a, b, @tolerance)
}

// A negative offset wraps to a large one.
inline fn is_in_square(a: Point, b: Point, half_side: Size) -> Bool {
  u64.wrap((a.x - b.x + half_side) | (a.y - b.y + half_side)) < u64(2 * half_side)
}

// Rounded down to a whole nanometer.
pub fn distance(a: Point, b: Point) -> Size {
  dx = F64(a.x - b.x)
  dy = F64(a.y - b.y)
  (dx * dx + dy * dy).sqrt().to_int() else panic("coordinates are in range")
}

pub fn Segment.length(self) -> Size { distance(@from, @to) }

// How far the ends of a copy may be from this segment's. It's at most half the length, or else the
// tiny scraps of a smooth curve would each pass for a copy of the one before.
pub fn Segment.slack(self, tolerance: Tolerance) -> Size { min(tolerance, @length() / 2) }

// To the nearest point of the segment, which has to have a length. Rounded to a whole nanometer.
pub fn Segment.distance_to(self, point: Point) -> Size {
  (dx, dy) = (F64(@to.x - @from.x), F64(@to.y - @from.y))
  (x, y) = (F64(point.x - @from.x), F64(point.y - @from.y))
  along = ((x * dx + y * dy) / (dx * dx + dy * dy)).clamp(0.0, 1.0)
  ((x - along * dx).powi(2) + (y - along * dy).powi(2)).sqrt().round().to_int()
    else panic("the segment has a length")
}

test "a distance is measured in a straight line, and the limit itself is within it" {
  origin = Point { x: 0, y: 0 }
  expect is_within(origin, Point { x: 3, y: -4 }, 5)
  expect not is_within(origin, Point { x: 4, y: 4 }, 5)
  expect is_within(origin, origin, 0)
}

test "opposite corners of the largest sheet don't overflow" {
  low = Point { x: -max_coordinate, y: -max_coordinate }
  high = Point { x: max_coordinate, y: max_coordinate }
  expect not is_within(low, high, 2 * max_coordinate) and is_within(low, high, 3 * max_coordinate)
}

test "a reach agrees with the exact test" (x: i8, y: i8) {
  (a, b) = (Point { x: 0, y: 0 }, Point { x, y })
  for tolerance in 0..200 {
    expect Reach.new(tolerance).spans(a, b) == is_within(a, b, tolerance)
    expect Reach.new(tolerance).falls_short(a, b) != is_within(a, b, tolerance)
  }
}
