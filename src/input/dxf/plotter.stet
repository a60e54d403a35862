// Draws the curves, and gives one that's drawn again to within `max_noise` the pieces that it got
// the first time.
//
// The planner always drops an exact copy. But two curves with the same ends, whose corners are
// rounded differently, are a closed sliver to it. And two that start in different places, or have
// different numbers of pieces, may have no corner in common.
import ../../geometry/vectors { Placement, Vector }
import ../../sheet/records { Ends }
import ./curves { Bow, Curve, Vertex }
import ./lookalikes { Lookalikes, Measures, reach }
import ./pen { Pen }
import ./precision {
  end_of, have_corners, is_near, max_error, max_noise, max_slip, start_of, whole,
}
import ./splines { Spans }

// Whole ellipses are compared in these directions.
const ways: List<Vector> = List.filled_by(48, n => Vector.toward(F64(n) / 48.0))

// Other pieces may move each side of a curve's box by their error. The sum of two sides is shifted
// by this much, to bring that within `reach`.
const box_shift = (whole(2.0 * (max_error + max_slip)) / reach).bit_width()

// Where a curve's pieces are among the drawing's.
data PieceRange { first: Size, end: Size }

data Round { range: PieceRange, frame: Placement }

// A curve at its final size. Each case has its own way to know a copy.
type Placed =
  // A whole ellipse, which `frame` makes of a circle. A copy may start anywhere.
  | round(Bow, frame: Placement)
  // A copy of one of these may be divided differently.
  | bow(Bow)
  | spline(read Spans)
  // A bow within a longer polyline, which has to keep its own ends.
  | side(Bow)
  // A copy has all the same corners, once its sides have been drawn.
  | polyline([Vertex], Placement)

pub type Plotter {
  pub pen: Pen,
  curves: Lookalikes<PieceRange> = Lookalikes.new(),
  rounds: Lookalikes<Round> = Lookalikes.new(),
}

pub fn Plotter.new(take pen: Pen) -> Plotter { Plotter { pen } }

// The placement has to lead to nanometers.
pub fn Plotter.draw(edit self, curve: Curve, placement: Placement) {
  match curve {
    :polyline([from, to]) => if Bow.of_side(from, to.point, placement) is some(bow) {
      @draw_once(:bow(bow))
    } else {
      // The planner finds a straight line's copies by itself.
      @pen.move_to(placement.point(from.point))
      @pen.draw_to(placement.point(to.point))
    }
    :polyline(vertices) => @draw_once(:polyline(vertices, placement))
    :arc(drawn) => {
      arc = drawn.placed(placement)
      bow = Bow.of_arc(arc)
      @draw_once(if arc.is_whole() { :round(bow, arc.frame) } else { :bow(bow) })
    }
    :spline(spline) => {
      (first, spans) = (@pen.pieces.size, spline.placed(placement))
      @draw_once(:spline(spans))
      if spans.has_gap { @pen.draw_to(start_of(@pen.pieces[first])) }
    }
  }
}

// A curve is looked up by its own pieces, so it's drawn first, and again if it's a copy.
fn Plotter.draw_once(edit self, curve: Placed) {
  first = @pen.pieces.size
  match curve {
    :round(bow, _) | :bow(bow) | :side(bow) => bow.draw(edit @pen)
    :spline(spans) => spans.draw(edit @pen)
    :polyline(vertices, placement) => @draw_sides(vertices, placement)
  }

  original = if curve is :round(_, frame) {
    @original_round(frame, first) else return
  } else {
    @original_curve(curve, first) else return
  }

  is_moved = ends_of(original) != ends_of(@pen.pieces[first..])
  @pen.take_back(first)
  if curve is :side(bow) and is_moved {
    // With as many pieces as its original, each is a twin that the planner finds.
    bow.draw_in(original.size, edit @pen)
  } else {
    for piece in original { @pen.add(piece) }
  }
}

fn Plotter.draw_sides(edit self, vertices: [Vertex], placement: Placement) {
  @pen.move_to(placement.point(vertices[0].point))
  for n in 1..vertices.size {
    if Bow.of_side(vertices[n - 1], vertices[n].point, placement) is some(bow) {
      @draw_once(:side(bow))
    } else {
      @pen.draw_to(placement.point(vertices[n].point))
    }
  }
}

fn ends_of(pieces: [Ends]) -> Ends {
  ([x1, y1, _, _], [_, _, x2, y2]) = (pieces[0], pieces[pieces.size - 1])
  [x1, y1, x2, y2]
}

// Returns the pieces of an earlier curve that's the same as the one from `first` on, and in its
// direction. If there's none, it notes this one.
fn Plotter.original_curve(edit self, curve: Placed, first: Size) -> List<Ends>? {
  own = @pen.pieces[first..]
  measures = measures_of(own)
  for range in @curves.near(measures) {
    forward = @pen.pieces[range.first..range.end]
    if curve.is_copy(own, forward) { return copy forward }
    backward: List<Ends> = forward.reversed().map(([x1, y1, x2, y2]) => [x2, y2, x1, y1])
    if curve.is_copy(own, backward) { return backward }
  }

  @curves.add(measures, PieceRange { first, end: @pen.pieces.size })
  none
}

// Whether a curve that got `own` is a copy of one that got `earlier`, from the same start.
fn Placed.is_copy(self, own: [Ends], earlier: [Ends]) -> Bool {
  if not is_near(start_of(own[0]), start_of(earlier[0])) { return false }
  if earlier.size == own.size and have_corners(earlier, n => end_of(own[n - 1])) { return true }
  match self {
    :round(bow, _) | :bow(bow) | :side(bow) => bow.could_be(earlier)
    :spline(spans) => spans.could_be(earlier)
    :polyline(_, _) => false
  }
}

// Its ends, whichever way it runs, and the middle of its box.
fn measures_of(pieces: [Ends]) -> Measures {
  [x1, y1, x2, y2] = ends_of(pieces)
  var left = x1, right = x1, bottom = y1, top = y1
  for [_, _, x, y] in pieces {
    (left, right, bottom, top) = (min(left, x), max(right, x), min(bottom, y), max(top, y))
  }

  [
    min(x1, x2),
    max(x1, x2),
    min(y1, y2),
    max(y1, y2),
    (left + right) >> box_shift,
    (bottom + top) >> box_shift,
  ]
}

// Like `original_curve`, for the whole ellipse that `frame` makes of a circle.
fn Plotter.original_round(edit self, frame: Placement, first: Size) -> List<Ends>? {
  var measures = [0; 6]
  for n, edit measure in measures {
    measure =
      reach_of(frame, ways[n * ways.size / 6]).to_int() else panic("the ellipse is on the sheet")
  }

  for Round { range, frame: earlier } in @rounds.near(measures) {
    if ways.all(way => (reach_of(frame, way) - reach_of(earlier, way)).abs().round() <= max_noise) {
      return copy @pen.pieces[range.first..range.end]
    }
  }

  @rounds.add(measures, Round { range: PieceRange { first, end: @pen.pieces.size }, frame })
  none
}

// How far an ellipse reaches one way, which doesn't depend on where it starts. Two ellipses are as
// far apart as their reaches ever are.
fn reach_of(frame: Placement, way: Vector) -> F64 {
  frame.origin.dot(way) + (frame.across.dot(way).powi(2) + frame.up.dot(way).powi(2)).sqrt()
}
