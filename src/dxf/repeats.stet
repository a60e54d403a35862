// Finds the pieces that a curve got the first time, when it's drawn again to within `max_noise`.
//
// The planner always drops an exact copy. But two curves with the same ends, whose corners are
// rounded differently, are a closed sliver to it. And two that start in different places, or have
// different numbers of pieces, may have no corner in common.
import ../records { Ends }
import ./lookalikes { Lookalikes, Measures, reach }
import ./precision {
  end_of, have_corners, is_near, max_error, max_noise, max_slip, start_of, whole,
}
import ./vectors { Placement, Vector }

// Whole ellipses are compared in these directions.
const ways: List<Vector> = List.filled_by(48, n => Vector.toward(F64(n) / 48.0))

// Other pieces may move each side of a curve's box by their error. The sum of two sides is shifted
// by this much, to bring that within `reach`.
const box_shift = (whole(2.0 * (max_error + max_slip)) / reach).bit_width()

// Where a curve's pieces are among the drawing's.
data Stretch { first: Size, end: Size }

data Round { stretch: Stretch, frame: Placement }

pub type Repeats {
  curves: Lookalikes<Stretch> = Lookalikes.new(),
  rounds: Lookalikes<Round> = Lookalikes.new(),
}

pub fn Repeats.new() -> Repeats { Repeats {} }

// Returns the pieces of an earlier curve that's the same as the one from `first` on, and in its
// direction. If there's none, it notes this one. `could_be` says whether a copy of this one could
// have been given some pieces, though they don't match its own.
pub fn Repeats.original_curve(
  edit self,
  pieces: [Ends],
  first: Size,
  could_be: fn([Ends]) -> Bool,
) -> List<Ends>? {
  own = pieces[first..]
  measures = measures_of(own)
  for stretch in @curves.near(measures) {
    forward = copy pieces[stretch.first..stretch.end]
    backward: List<Ends> = forward.reversed().map(([x1, y1, x2, y2]) => [x2, y2, x1, y1])
    for original in [forward, backward] {
      if not is_near(start_of(own[0]), start_of(original[0])) { continue }
      if (original.size == own.size and have_corners(original, n => end_of(own[n - 1])))
          or could_be(original) {
        return original
      }
    }
  }

  @curves.add(measures, Stretch { first, end: pieces.size })
  none
}

// Its ends, whichever way it runs, and the middle of its box.
fn measures_of(pieces: [Ends]) -> Measures {
  ([x1, y1, _, _], [_, _, x2, y2]) = (pieces[0], pieces[pieces.size - 1])
  var left = x1, right = x1, bottom = y1, top = y1
  for [_, _, x, y] in pieces {
    (left, right, bottom, top) = (min(left, x), max(right, x), min(bottom, y), max(top, y))
  }

  [
    min(x1, x2),
    max(x1, x2),
    min(y1, y2),
    max(y1, y2),
    (left + right) >> box_shift,
    (bottom + top) >> box_shift,
  ]
}

// The same for the whole ellipse that `frame` makes of a circle.
pub fn Repeats.original_round(
  edit self,
  pieces: [Ends],
  first: Size,
  frame: Placement,
) -> List<Ends>? {
  var measures = [0; 6]
  for n, edit measure in measures {
    measure =
      reach_of(frame, ways[n * ways.size / 6]).to_int() else panic("the ellipse is on the sheet")
  }

  for Round { stretch, frame: earlier } in @rounds.near(measures) {
    if ways.all(way => (reach_of(frame, way) - reach_of(earlier, way)).abs().round() <= max_noise) {
      return copy pieces[stretch.first..stretch.end]
    }
  }

  @rounds.add(measures, Round { stretch: Stretch { first, end: pieces.size }, frame })
  none
}

// How far an ellipse reaches one way, which doesn't depend on where it starts. Two ellipses are as
// far apart as their reaches ever are.
fn reach_of(frame: Placement, way: Vector) -> F64 {
  frame.origin.dot(way) + (frame.across.dot(way).powi(2) + frame.up.dot(way).powi(2)).sqrt()
}
