// Measures how far a shape reaches, and from that, how early it has to be cut.
import cpu/simd512
import ./geometry { Point, max_coordinate }

pub type Offset = Int where -2 * max_coordinate <= it <= 2 * max_coordinate

pub data Span { low: Offset, high: Offset }

// The smallest octagon around a shape: its spans along both axes and both diagonals. A shape that
// lies inside another can't reach farther than it in any direction.
pub data Extent { x: Span, y: Span, sum: Span, difference: Span }

pub fn Extent.of(point: Point) -> Extent {
  claim every outer: Extent { result.fits_in(outer) == outer.holds(point) }

  Extent {
    x: Span.of(point.x),
    y: Span.of(point.y),
    sum: Span.of(point.x + point.y),
    difference: Span.of(point.x - point.y),
  }
}

pub simd fn Extent.around(points: [Point]) -> Extent {
  require not points.is_empty()
  claim every outer: Extent {
    result.fits_in(outer) == points.all(point => outer.holds(point))
  }

  simd512.enable()
  Extent {
    x: Span.around(points, point => point.x),
    y: Span.around(points, point => point.y),
    sum: Span.around(points, point => point.x + point.y),
    difference: Span.around(points, point => point.x - point.y),
  }
}

pub fn Extent.around_all(parts: [Extent]) -> Extent {
  require not parts.is_empty()
  claim every outer: Extent {
    result.fits_in(outer) == parts.all(part => part.fits_in(outer))
  }

  var whole = parts[0]
  for n in 1..parts.size { whole.include_all(parts[n]) }

  whole
}

pub fn Extent.include(edit self, point: Point) {
  // It grows as far as the point, and no farther.
  claim every outer: Extent {
    @fits_in(outer) == ((old self).fits_in(outer) and outer.holds(point))
  }

  @x.include(point.x)
  @y.include(point.y)
  @sum.include(point.x + point.y)
  @difference.include(point.x - point.y)
}

pub fn Extent.include_all(edit self, other: Extent) {
  // It grows as far as the other, and no farther.
  claim every outer: Extent {
    @fits_in(outer) == ((old self).fits_in(outer) and other.fits_in(outer))
  }

  @x.include_all(other.x)
  @y.include_all(other.y)
  @sum.include_all(other.sum)
  @difference.include_all(other.difference)
}

pub spec fn Extent.holds(self, point: Point) -> Bool {
  @x.low <= point.x <= @x.high
    and @y.low <= point.y <= @y.high
    and @sum.low <= point.x + point.y <= @sum.high
    and @difference.low <= point.x - point.y <= @difference.high
}

pub spec fn Extent.fits_in(self, outer: Extent) -> Bool {
  [(@x, outer.x), (@y, outer.y), (@sum, outer.sum), (@difference, outer.difference)].all(
    ((a, b)) => b.low <= a.low and a.high <= b.high
  )
}

// Whether it fits, if its points may be out by `margin` along each axis.
pub fn Extent.nearly_fits_in(self, outer: Extent, margin: Size) -> Bool {
  @x.nearly_fits_in(outer.x, margin)
    and @y.nearly_fits_in(outer.y, margin)
    and @sum.nearly_fits_in(outer.sum, 2 * margin)
    and @difference.nearly_fits_in(outer.difference, 2 * margin)
}

// It fits in whatever either of them does. Where they're apart, its spans run backward.
pub fn Extent.overlap(self, other: Extent) -> Extent {
  claim every outer: Extent {
    if @fits_in(outer) or other.fits_in(outer) { result.fits_in(outer) }
  }

  Extent {
    x: @x.overlap(other.x),
    y: @y.overlap(other.y),
    sum: @sum.overlap(other.sum),
    difference: @difference.overlap(other.difference),
  }
}

// Shapes are cut in order of this number. It's mostly the right edge, so the roll feeds one way.
// But a larger shape waits longer, so it still follows a small one that jitter has pushed over its
// edge.
pub fn Extent.due(self) -> Int {
  8 * @x.high + @x.width() + @y.width() + @sum.width() + @difference.width()
}

pub proof fn inner_is_due_first(inner: Extent, outer: Extent) {
  require inner.fits_in(outer), inner != outer
  claim inner.due() < outer.due()
}

fn Span.of(offset: Offset) -> Span { Span { low: offset, high: offset } }

inline fn Span.around(points: [Point], measure: pure fn(Point) -> Offset) -> Span {
  require not points.is_empty()
  claim points.all(point => result.low <= measure(point) <= result.high)
  claim points.any(point => measure(point) == result.low)
  claim points.any(point => measure(point) == result.high)

  var low = measure(points[0]), high = low
  for point in points {
    offset = measure(point)
    low = min(low, offset)
    high = max(high, offset)
  }

  Span { low, high }
}

fn Span.include(edit self, offset: Offset) {
  @low = min(@low, offset)
  @high = max(@high, offset)
}

fn Span.include_all(edit self, other: Span) {
  @low = min(@low, other.low)
  @high = max(@high, other.high)
}

fn Span.nearly_fits_in(self, outer: Span, margin: Int) -> Bool {
  outer.low - margin <= @low and @high <= outer.high + margin
}

fn Span.overlap(self, other: Span) -> Span {
  Span { low: max(@low, other.low), high: min(@high, other.high) }
}

pub fn Span.width(self) -> Int { @high - @low }
