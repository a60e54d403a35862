// Gives a curve that's drawn again the very pieces that it got the first time.
//
// The planner always drops an exact copy. But two curves with the same ends, whose corners are
// rounded differently, are a closed sliver to it. And two circles that start in different places
// may have no corner in common.
import ../geometry { Point }
import ../records { Ends }
import ./pen { max_noise }
import ./vectors { Placement, Vector }

// A curve's middle is only noted to within this many bits, so that noise seldom changes it.
const middle_bits = 16

// What two copies of a curve have in common. Its ends are in order from left to right.
data Outline { count: Size, ends: Ends, middle: [Int; 2] }

// The same for a whole ellipse.
data Round { count: Size, center: Point, shape: [Int; 3] }

// The position of each curve's first piece.
pub type Repeats { outlines: Map<Outline, Size> = Map(), rounds: Map<Round, Size> = Map() }

pub fn Repeats.new() -> Repeats { Repeats {} }

// The curve has the pieces from `first` on. It keeps its ends and its direction.
pub fn Repeats.match_curve(edit self, edit pieces: [Ends], first: Size) {
  count = pieces.size - first
  if count < 2 { return }
  edit earlier = @outlines.get_or_insert(Outline.of(pieces[first..]), first)
  if earlier == first { return }
  forward = copy pieces[earlier..earlier + count]
  backward: List<Ends> = forward.reversed().map(([x1, y1, x2, y2]) => [x2, y2, x1, y1])
  for original in [forward, backward] {
    if are_alike(original, pieces[first..]) { return pieces[first..].copy_from(original) }
  }

  earlier = first
}

fn Outline.of(pieces: [Ends]) -> Outline {
  ([x1, y1, _, _], [_, _, x2, y2]) = (pieces[0], pieces[pieces.size - 1])
  Outline {
    count: pieces.size,
    ends: if (x1, y1) < (x2, y2) { [x1, y1, x2, y2] } else { [x2, y2, x1, y1] },
    middle: [rough_middle(pieces, 0), rough_middle(pieces, 1)],
  }
}

// It's rounded to the nearest, or noise would change it for every curve that's centered on an axis.
fn rough_middle(pieces: [Ends], axis: Int) -> Int {
  var sum: i128 = 0
  for ends in pieces { sum += ends[axis] + ends[axis + 2] }
  (Int(sum / (2 * pieces.size)) + (1 << (middle_bits - 1))) >> middle_bits
}

fn are_alike(original: [Ends], own: [Ends]) -> Bool {
  if original[0][..2] != own[0][..2] { return false }
  for n, [_, _, x, y] in original {
    if F64(x - own[n][2]).hypot(F64(y - own[n][3])) > max_noise { return false }
  }

  true
}

// The whole ellipse that `frame` makes of a circle has the pieces from `first` on.
pub fn Repeats.match_round(edit self, edit pieces: [Ends], first: Size, frame: Placement) {
  center = frame.origin.rounded() else panic("the center is between points of the sheet")
  count = pieces.size - first
  earlier = @rounds.get_or_insert(Round { count, center, shape: shape_of(frame) }, first)
  if earlier == first { return }
  for n in 0..count { pieces[first + n] = pieces[earlier + n] }
}

// The symmetric matrix that makes the same ellipse, which doesn't depend on where that starts.
fn shape_of(frame: Placement) -> [Int; 3] {
  xs = Vector { x: frame.across.x, y: frame.up.x }
  ys = Vector { x: frame.across.y, y: frame.up.y }
  area = (xs.x * ys.y - xs.y * ys.x).abs()
  size = (xs.dot(xs) + ys.dot(ys) + 2.0 * area).sqrt()
  if size == 0.0 { return [0; 3] }
  [quotient(xs.dot(xs) + area, size), quotient(xs.dot(ys), size), quotient(ys.dot(ys) + area, size)]
}

fn quotient(entry: F64, divisor: F64) -> Int {
  (entry / divisor).round().to_int() else panic("the ellipse is on the sheet")
}
