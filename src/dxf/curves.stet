// Turns curves into straight pieces, at their final size.
import math { tau }
import ../records { Ends }
import ./pen { Pen }
import ./precision { have_corners, max_error, max_noise }
import ./splines { Spline }
import ./vectors { Placement, Vector }

// A bulge bends the side that follows. It's the tangent of a quarter of that arc's angle.
pub data Vertex { point: Vector, bulge: F64 = 0.0 }

// A part of the circle of radius 1, which `frame` may stretch into an ellipse. Its angles are in
// turns, and it goes counterclockwise.
pub data Arc { frame: Placement, start: F64 = 0.0, sweep: F64 = 1.0 }

// A closed polyline has its first vertex again at its end.
pub type Curve = polyline(List<Vertex>) | arc(Arc) | spline(Spline)

// The placement has to lead to nanometers.
pub fn Curve.draw(self, placement: Placement, edit pen: Pen) {
  match self {
    :polyline(vertices) => draw_polyline(vertices, placement, edit pen)
    :arc(arc) => draw_arc(Arc { ..arc, frame: placement.after(arc.frame) }, edit pen)
    :spline(spline) => spline.draw(placement, edit pen)
  }
}

fn draw_arc(arc: Arc, edit pen: Pen) {
  (first, radius) = (pen.pieces.size, arc.frame.stretch())
  pen.move_to(arc.corner(0, 1))
  count = piece_count(radius, arc.sweep) else fail pen.refusal(:too_far)
  for n in 1..count { pen.draw_to(arc.corner(n, count)) }
  if arc.sweep == 1.0 {
    pen.draw_to(arc.corner(0, 1))
    pen.end_round(first, arc.frame)
  } else {
    pen.draw_to(arc.corner(1, 1))
    pen.end_curve(first, pieces => {
      may_have(pieces.size, radius, arc.sweep)
        and have_corners(pieces, n => arc.corner(n, pieces.size))
    })
  }
}

// Where the first n of `count` equal pieces end.
fn Arc.corner(self, n: Int, count: Int) -> Vector {
  @frame.point(Vector.toward(@start + F64(n) / F64(count) * @sweep))
}

fn draw_polyline(vertices: [Vertex], placement: Placement, edit pen: Pen) {
  first = pen.pieces.size
  pen.move_to(placement.point(vertices[0].point))
  for n in 1..vertices.size {
    (from, to) = (vertices[n - 1], vertices[n].point)
    if Bend.of(from, to, placement) is some(bend) {
      bend.draw(is_alone: vertices.size == 2, edit pen)
    } else {
      pen.draw_to(placement.point(to))
    }
  }

  if vertices.size > 2 { pen.end_curve(first, _ => false) }
}

// A side of a polyline that bulges. Its sweep is in turns, and its diameter is along its chord.
data Bend { from: Vertex, to: Vector, placement: Placement, sweep: F64, diameter: Vector }

// Returns none if it's so slight that any copy is one piece too.
fn Bend.of(from: Vertex, to: Vector, placement: Placement) -> Bend? {
  (chord, bulge) = (to.minus(from.point), from.bulge.abs())
  sweep = 4.0 * bulge.atan() / tau
  is_straight = chord.length() == 0.0
    or (sweep <= 0.25
      and chord.length() * bulge / 2.0 * placement.stretch() <= max_error - 2.0 * max_noise)
  if is_straight { return none }
  Bend { from, to, placement, sweep, diameter: chord.times((bulge + 1.0 / bulge) / 2.0) }
}

fn Bend.radius(self) -> F64 { @diameter.length() / 2.0 * @placement.stretch() }

fn Bend.draw(self, is_alone: Bool, edit pen: Pen) {
  first = pen.pieces.size
  @draw_pieces(piece_count(@radius(), @sweep) else fail pen.refusal(:too_far), edit pen)
  if is_alone {
    pen.end_curve(first, pieces => @could_be(pieces))
  } else if pen.end_side(first, pieces => @could_be(pieces)) is some(count) {
    @draw_pieces(count, edit pen)
  }
}

fn Bend.draw_pieces(self, count: Int, edit pen: Pen) {
  for n in 1..count { pen.draw_to(@corner(n, count)) }
  pen.draw_to(@placement.point(@to))
}

fn Bend.could_be(self, pieces: [Ends]) -> Bool {
  may_have(pieces.size, @radius(), @sweep) and have_corners(pieces, n => @corner(n, pieces.size))
}

// The corners are measured from the side's start, since a slight bulge's center is too far away
// for a float to find them from.
fn Bend.corner(self, n: Int, count: Int) -> Vector {
  passed = @sweep * F64(n) / F64(count)
  reach = @diameter.times(Vector.toward(passed / 2.0).y)
  @placement.point(@from.point.plus(reach.turned(@from.bulge.sign() * (passed - @sweep) / 2.0)))
}

// The fewest equal pieces that stay close enough to an arc, with none over a quarter turn. An
// ellipse is its widest circle pressed flatter, so the same pieces will do for it. An arc with too
// many to count is far larger than the sheet.
fn piece_count(radius: F64, sweep: F64) -> Int? {
  widest = if radius <= max_error {
    0.25
  } else {
    min(4.0 * (max_error / radius / 2.0).sqrt().asin() / tau, 0.25)
  }

  // A quarter turn that a float makes a little more is still one piece.
  max(try (sweep / widest - 1e-9).ceil().to_int(), 1)
}

// Whether a copy of an arc may have this many pieces. Each one's error grows with the square of its
// sweep, so this allows for twice `max_noise` more or less.
fn may_have(count: Size, radius: F64, sweep: F64) -> Bool {
  leeway = sweep * max_noise / max_error
  piece_count(radius, sweep - leeway) is some(fewest)
    and piece_count(radius, sweep + leeway) is some(most)
    and fewest <= count <= most
}
