// The curves that a drawing may have, and the straight pieces of those that are round.
import math { tau }
import ../../geometry/vectors { Placement, Vector }
import ../../sheet/records { Ends }
import ./pen { Pen }
import ./precision { have_corners, max_error, max_noise }
import ./splines { Spline }

// A bulge bends the side that follows. It's the tangent of a quarter of that arc's angle.
pub data Vertex { point: Vector, bulge: F64 = 0.0 }

// A part of the circle of radius 1, which `frame` may stretch into an ellipse. Its angles are in
// turns, and it goes counterclockwise.
pub data Arc { frame: Placement, start: F64 = 0.0, sweep: F64 = 1.0 }

// A closed polyline has its first vertex again at its end.
pub type Curve = polyline(List<Vertex>) | arc(Arc) | spline(Spline)

// An arc or a bulge at its final size, in nanometers. Its sweep is in turns.
pub type Bow { start: Vector, end: Vector, radius: F64, sweep: F64, course: Course }

type Course = arc(Arc) | bulge(Bulge)

// A side of a polyline that bends. Its diameter is along its chord.
data Bulge { from: Vertex, placement: Placement, sweep: F64, diameter: Vector }

pub fn Arc.placed(self, placement: Placement) -> Arc {
  Arc { ..self, frame: placement.after(@frame) }
}

pub fn Arc.is_whole(self) -> Bool { @sweep == 1.0 }

// The arc has to be placed already.
pub fn Bow.of_arc(arc: Arc) -> Bow {
  start = arc.corner(0, 1)
  end = if arc.is_whole() { start } else { arc.corner(1, 1) }
  Bow { start, end, radius: arc.frame.max_scale(), sweep: arc.sweep, course: :arc(arc) }
}

// Returns none if the side is so nearly straight that any copy is one piece too.
pub inline fn Bow.of_side(from: Vertex, to: Vector, placement: Placement) -> Bow? {
  (chord, bulge) = (to.minus(from.point), from.bulge.abs())
  sweep = 4.0 * bulge.atan() / tau
  is_straight = chord.length() == 0.0
    or (sweep <= 0.25
      and chord.length() * bulge / 2.0 * placement.max_scale() <= max_error - 2.0 * max_noise)
  if is_straight { return none }
  diameter = chord.times((bulge + 1.0 / bulge) / 2.0)
  Bow {
    start: placement.point(from.point),
    end: placement.point(to),
    radius: diameter.length() / 2.0 * placement.max_scale(),
    sweep,
    course: :bulge(Bulge { from, placement, sweep, diameter }),
  }
}

pub fn Bow.draw(self, edit pen: Pen) {
  @draw_in(piece_count(@radius, @sweep) else fail pen.refusal(:too_far), edit pen)
}

pub fn Bow.draw_in(self, count: Int, edit pen: Pen) {
  pen.move_to(@start)
  for n in 1..count { pen.draw_to(@corner(n, count)) }
  pen.draw_to(@end)
}

// Whether a copy could have these pieces. It may have more or fewer than this gets.
pub fn Bow.could_be(self, pieces: [Ends]) -> Bool {
  may_have(pieces.size, @radius, @sweep) and have_corners(pieces, n => @corner(n, pieces.size))
}

// Where the first n of `count` equal pieces end.
inline fn Bow.corner(self, n: Int, count: Int) -> Vector {
  match @course {
    :arc(arc) => arc.corner(n, count)
    :bulge(bulge) => bulge.corner(n, count)
  }
}

fn Arc.corner(self, n: Int, count: Int) -> Vector {
  @frame.point(Vector.toward(@start + F64(n) / F64(count) * @sweep))
}

// The corners are measured from the side's start, since a slight bulge's center is too far away
// for a float to find them from.
inline fn Bulge.corner(self, n: Int, count: Int) -> Vector {
  passed = @sweep * F64(n) / F64(count)
  reach = @diameter.times(Vector.toward(passed / 2.0).y)
  @placement.point(@from.point.plus(reach.turned(@from.bulge.sign() * (passed - @sweep) / 2.0)))
}

// The fewest equal pieces that stay close enough to an arc, with none over a quarter turn. An
// ellipse is its widest circle pressed flatter, so the same pieces will do for it. An arc with too
// many to count is far larger than the sheet.
fn piece_count(radius: F64, sweep: F64) -> Int? {
  widest = if radius <= max_error {
    0.25
  } else {
    min(4.0 * (max_error / radius / 2.0).sqrt().asin() / tau, 0.25)
  }

  // A quarter turn that a float makes a little more is still one piece.
  max(try (sweep / widest - 1e-9).ceil().to_int(), 1)
}

// Whether a copy of an arc may have this many pieces. Each one's error grows with the square of its
// sweep, so this allows for twice `max_noise` more or less.
fn may_have(count: Size, radius: F64, sweep: F64) -> Bool {
  leeway = sweep * max_noise / max_error
  piece_count(radius, sweep - leeway) is some(fewest)
    and piece_count(radius, sweep + leeway) is some(most)
    and fewest <= count <= most
}
