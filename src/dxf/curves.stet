// Turns curves into straight pieces, at their final size.
import math { tau }
import ./pen { Pen }
import ./splines { Spline }
import ./vectors { Placement, Vector }

// How far a piece may be from its curve, in nanometers.
const max_error = 10_000.0

// A bulge bends the side that follows. It's the tangent of a quarter of that arc's angle.
pub data Vertex { point: Vector, bulge: F64 = 0.0 }

// A part of the circle of radius 1, which `frame` may stretch into an ellipse. Its angles are in
// turns, and it goes counterclockwise.
pub data Arc { frame: Placement, start: F64 = 0.0, sweep: F64 = 1.0 }

// A closed polyline has its first vertex again at its end.
pub type Curve = polyline(List<Vertex>) | arc(Arc) | spline(Spline)

// The placement has to lead to nanometers.
pub fn Curve.draw(self, placement: Placement, edit pen: Pen) {
  match self {
    :polyline(vertices) => {
      pen.move_to(placement.point(vertices[0].point))
      for n in 1..vertices.size {
        draw_side(vertices[n - 1], vertices[n].point, placement, edit pen)
      }
    }
    :arc(arc) => draw_arc(Arc { ..arc, frame: placement.after(arc.frame) }, edit pen)
    :spline(spline) => spline.draw(placement, edit pen)
  }
}

fn draw_arc(arc: Arc, edit pen: Pen) {
  first = pen.pieces.size
  pen.move_to(arc.point(0.0))
  count = piece_count(arc.frame.stretch(), arc.sweep, pen)
  for n in 1..count { pen.draw_to(arc.point(F64(n) / F64(count))) }
  if arc.sweep == 1.0 {
    pen.draw_to(arc.point(0.0))
    pen.end_round(first, arc.frame)
  } else {
    pen.draw_to(arc.point(1.0))
    pen.end_curve(first)
  }
}

fn Arc.point(self, along: F64) -> Vector { @frame.point(Vector.toward(@start + along * @sweep)) }

// The corners are measured from the side's start, since a slight bulge's center is too far away
// for a float to find them from.
fn draw_side(from: Vertex, to: Vector, placement: Placement, edit pen: Pen) {
  first = pen.pieces.size
  (chord, bulge) = (to.minus(from.point), from.bulge.abs())
  sweep = 4.0 * bulge.atan() / tau
  is_straight = chord.length() == 0.0
    or (sweep <= 0.25 and chord.length() * bulge / 2.0 * placement.stretch() <= max_error)
  if not is_straight {
    diameter = chord.times((bulge + 1.0 / bulge) / 2.0)
    count = piece_count(diameter.length() / 2.0 * placement.stretch(), sweep, pen)
    for n in 1..count {
      passed = sweep * F64(n) / F64(count)
      reach = diameter.times(Vector.toward(passed / 2.0).y)
      pen.draw_to(
        placement.point(from.point.plus(reach.turned(from.bulge.sign() * (passed - sweep) / 2.0)))
      )
    }
  }

  pen.draw_to(placement.point(to))
  pen.end_curve(first)
}

// The fewest equal pieces that stay close enough to an arc, with none over a quarter turn. An
// ellipse is its widest circle pressed flatter, so the same pieces will do for it.
fn piece_count(radius: F64, sweep: F64, pen: Pen) -> Int {
  widest = if radius <= max_error {
    0.25
  } else {
    min(4.0 * (max_error / radius / 2.0).sqrt().asin() / tau, 0.25)
  }

  // A quarter turn that a float makes a little more is still one piece. An arc with too many to
  // count is far larger than the sheet.
  count = (sweep / widest - 1e-9).ceil().to_int() else fail pen.refusal(:too_far)
  max(count, 1)
}
