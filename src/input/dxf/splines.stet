// Turns a spline into straight pieces. Each span between two knots is a Bézier curve, which lies
// within its control points. So it's halved until those are all close to its chord.
import ../../geometry/vectors { Placement, Vector }
import ../../sheet/records { Ends }
import ./pen { Pen }
import ./precision { end_of, is_near, max_error, max_noise }

// How far a control point may be from its chord. It leaves room for rounding, and for moving an end
// by `max_noise`.
const max_offset = max_error - 1.5 * max_noise

pub data Control { point: Vector, weight: F64 }

pub data Spline { degree: Int, knots: List<F64>, controls: List<Control>, is_closed: Bool }

pub fn Spline.is_well_formed(self) -> Bool {
  1 <= @degree < @controls.size
    and @knots.size == @controls.size + @degree + 1
    and @knots.is_sorted()
    and @knots[@degree] < @knots[@controls.size]
    and (@knots[@knots.size - 1] - @knots[0]).is_finite()
    and @controls.all(control => control.weight > 0.0)
    and not @jumps()
}

// At a knot that's repeated more often than the degree, one curve ends and another starts.
fn Spline.jumps(self) -> Bool {
  for n in 1..@controls.size {
    is_break =
      @knots[@degree] < @knots[n] < @knots[@controls.size] and @knots[n] == @knots[n + @degree]
    if is_break and not is_same(@controls[n - 1].point, @controls[n].point) { return true }
  }

  false
}

fn is_same(a: Vector, b: Vector) -> Bool { a.minus(b).length() <= 1e-12 * a.length() }

// A spline at its final size, in nanometers. If it `has_gap`, it's meant to be closed, but its ends
// are too far apart.
pub type Spans { all: List<List<Control>>, pub readonly has_gap: Bool }

// It has to be well formed.
pub fn Spline.placed(self, placement: Placement) -> Spans {
  controls = @controls.map(control => Control { ..control, point: placement.point(control.point) })
  var spans = List<List<Control>>()
  for n in @degree..controls.size {
    if @knots[n] == @knots[n + 1] { continue }
    spans.push(span_of(controls[n - @degree..n + 1], @knots[n - @degree + 1..n + @degree + 1]))
  }

  start = spans[0][0].point
  edit end = spans[spans.size - 1][@degree].point
  are_apart = end.minus(start).length() > max_noise
  if @is_closed and not are_apart { end = start }
  Spans { all: spans, has_gap: @is_closed and are_apart }
}

pub fn Spans.draw(self, edit pen: Pen) {
  pen.move_to(@all[0][0].point)
  var waiting = @all.reversed()
  while waiting.pop() is some(span) {
    if is_flat(span, max_offset) {
      pen.draw_to(span[span.size - 1].point)
      continue
    }

    // The middle is on the curve. Refusing it here keeps a vast curve from being halved forever.
    (first, second) = halves_of(span)
    _ = pen.rounded(second[0].point)
    waiting.push(second)
    waiting.push(first)
  }
}

// Whether a copy could have these pieces. It may halve a span that's only just flat, or the
// reverse.
pub fn Spans.could_be(self, pieces: [Ends]) -> Bool {
  var waiting = @all.reversed(), passed = 0
  while waiting.pop() is some(span) {
    corner = end_of(pieces.get(passed) else return false)
    if is_near(span[span.size - 1].point, corner) and is_flat(span, max_offset + 2.0 * max_noise) {
      passed += 1
      continue
    }

    if is_flat(span, max_offset - 2.0 * max_noise) { return false }
    (first, second) = halves_of(span)
    waiting.push(second)
    waiting.push(first)
  }

  passed == pieces.size
}

// The Bézier curve between the middle two knots. Each of those is inserted until it's repeated as
// often as the degree.
fn span_of(controls: [Control], knots: [F64]) -> List<Control> {
  degree = controls.size - 1
  (low, high) = (knots[degree - 1], knots[degree])
  var span = copy controls
  for round in 1..degree {
    for n in 0..degree - round {
      (before, after) = (knots[n + round - 1], knots[n + degree])
      span[n] = between(span[n], span[n + 1], (low - before) / (after - before))
    }
  }

  for round in 1..degree {
    for n in reverse round + 1..degree + 1 {
      span[n] = between(span[n - 1], span[n], (high - low) / (knots[degree + n - round] - low))
    }
  }

  span
}

fn halves_of(span: [Control]) -> (List<Control>, List<Control>) {
  var first = List<Control>(), second = copy span
  for last in reverse 0..span.size {
    first.push(second[0])
    for n in 0..last { second[n] = between(second[n], second[n + 1], 0.5) }
  }

  (first, second)
}

// No point is multiplied by its weight, which could overflow.
fn between(a: Control, b: Control, along: F64) -> Control {
  (first, second) = ((1.0 - along) * a.weight, along * b.weight)
  weight = first + second
  Control { point: a.point.times(first / weight).plus(b.point.times(second / weight)), weight }
}

fn is_flat(span: [Control], limit: F64) -> Bool {
  start = span[0].point
  chord = span[span.size - 1].point.minus(start)
  span.all(control => {
    offset = control.point.minus(start)
    along = if chord.dot(chord) > 0.0 {
      (offset.dot(chord) / chord.dot(chord)).clamp(0.0, 1.0)
    } else {
      0.0
    }

    offset.minus(chord.times(along)).length() <= limit
  })
}
