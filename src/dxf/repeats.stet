// Gives a curve that's drawn again the very pieces that it got the first time.
//
// The planner always drops an exact copy. But two curves with the same ends, whose corners are
// rounded differently, are a closed sliver to it. And two circles that start in different places
// may have no corner in common.
import ../records { Ends }
import ./lookalikes { Lookalikes }
import ./pen { max_noise }
import ./vectors { Placement, Vector }

// A curve's middle is only noted to within this many bits, so that noise seldom changes it.
const middle_bits = 16

// What two copies of a curve have in common. Its ends are in order from left to right.
data Outline { count: Size, ends: Ends, middle: [Int; 2] }

// Whole ellipses are compared in these directions.
const ways: List<Vector> = List.filled_by(48, n => Vector.toward(F64(n) / 48.0))

// Where a curve's pieces are among the drawing's.
data Stretch { first: Size, end: Size }

data Round { stretch: Stretch, frame: Placement }

// The position of each curve's first piece.
pub type Repeats {
  outlines: Map<Outline, Size> = Map(),
  rounds: Lookalikes<Round> = Lookalikes.new(),
}

pub fn Repeats.new() -> Repeats { Repeats {} }

// The curve has the pieces from `first` on. It keeps its ends and its direction.
pub fn Repeats.match_curve(edit self, edit pieces: [Ends], first: Size) {
  count = pieces.size - first
  if count < 2 { return }
  edit earlier = @outlines.get_or_insert(Outline.of(pieces[first..]), first)
  if earlier == first { return }
  forward = copy pieces[earlier..earlier + count]
  backward: List<Ends> = forward.reversed().map(([x1, y1, x2, y2]) => [x2, y2, x1, y1])
  for original in [forward, backward] {
    if are_alike(original, pieces[first..]) { return pieces[first..].copy_from(original) }
  }

  earlier = first
}

fn Outline.of(pieces: [Ends]) -> Outline {
  ([x1, y1, _, _], [_, _, x2, y2]) = (pieces[0], pieces[pieces.size - 1])
  Outline {
    count: pieces.size,
    ends: if (x1, y1) < (x2, y2) { [x1, y1, x2, y2] } else { [x2, y2, x1, y1] },
    middle: [rough_middle(pieces, 0), rough_middle(pieces, 1)],
  }
}

// It's rounded to the nearest, or noise would change it for every curve that's centered on an axis.
fn rough_middle(pieces: [Ends], axis: Int) -> Int {
  var sum: i128 = 0
  for ends in pieces { sum += ends[axis] + ends[axis + 2] }
  (Int(sum / (2 * pieces.size)) + (1 << (middle_bits - 1))) >> middle_bits
}

fn are_alike(original: [Ends], own: [Ends]) -> Bool {
  if original[0][..2] != own[0][..2] { return false }
  for n, [_, _, x, y] in original {
    if F64(x - own[n][2]).hypot(F64(y - own[n][3])) > max_noise { return false }
  }

  true
}

// Returns the pieces of an earlier whole ellipse that's the same as the one that `frame` makes of a
// circle. If there's none, it notes that this one has the pieces from `first` on.
pub fn Repeats.original_round(
  edit self,
  pieces: [Ends],
  first: Size,
  frame: Placement,
) -> List<Ends>? {
  var measures = [0; 6]
  for n, edit measure in measures {
    measure =
      reach_of(frame, ways[n * ways.size / 6]).to_int() else panic("the ellipse is on the sheet")
  }

  for Round { stretch, frame: earlier } in @rounds.near(measures) {
    if ways.all(way => (reach_of(frame, way) - reach_of(earlier, way)).abs().round() <= max_noise) {
      return copy pieces[stretch.first..stretch.end]
    }
  }

  @rounds.add(measures, Round { stretch: Stretch { first, end: pieces.size }, frame })
  none
}

// How far an ellipse reaches one way, which doesn't depend on where it starts. Two ellipses are as
// far apart as their reaches ever are.
fn reach_of(frame: Placement, way: Vector) -> F64 {
  frame.origin.dot(way) + (frame.across.dot(way).powi(2) + frame.up.dot(way).powi(2)).sqrt()
}
