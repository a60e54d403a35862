// Draws whole outlines, and checks that they're still whole in the plan. These tests say what a
// sign maker should get, and know nothing of how doubles are found.
import random
import ../geometry/geometry { Segment }
import ../testing/drawing { SmallTolerance, drawn, polygon }
import ../testing/flat { Discard }

const mm = 1_000_000
const default_tolerance = 50_000

// The corners along one side of a point, from its tip at the origin to `length`.
fn side(length: Int, pieces: Int, slope: F64, bend: F64) -> List<(Int, Int)> {
  List.filled_by(pieces + 1, n => {
    x = length * n / pieces
    (x, (F64(x) * (slope + bend * F64(x))).to_int() else panic("the side is finite"))
  })
}

// A box with a spike or a notch, whose sides stay within the tolerance for up to 12 pieces. They
// may be curved, be split at different places, or end in a blunt tip. Except at the tip, they're at
// least 0.003 mm apart. The last piece is the edge of the box that's farthest from the point.
fn pointed(is_split_alike: Bool, edit rng: random.Rng) -> List<[Int; 4]> {
  piece = rng.between(20_000, 400_000)
  pieces = rng.between(1, 16)
  length = piece * pieces
  slope = F64(rng.between(2000, 12_000)) / F64(piece)
  bend = if rng.chance(0.5) { 0.0 } else { (rng.float() - 0.5) / F64(length) / 2.0 }
  lower_pieces = pieces + if is_split_alike { 0 } else { rng.below(pieces / 3 + 1) }
  upper = side(length, pieces, slope, bend)
  var lower = side(length, lower_pieces, -slope, bend).reversed()
  if rng.chance(0.8) { _ = lower.pop() } else { lower[lower_pieces].1 = -3000 }
  back = if rng.chance(0.5) { length + 10 * mm } else { -10 * mm }
  var corners: List<(Int, Int)> = [(back, -5 * mm), (length, -5 * mm)]
  corners.extend(lower + upper)
  corners.extend([(length, 5 * mm), (back, 5 * mm)])
  polygon(corners)
}

// Shuffles the pieces and reverses some. Each comes with the number of the piece that it draws.
fn scrambled(
  take pieces: List<(Int, [Int; 4])>,
  edit rng: random.Rng,
) -> (List<Int>, List<Segment>) {
  for edit piece in pieces {
    if rng.chance(0.5) { piece.1.rotate_left(2) }
  }

  rng.shuffle(edit pieces)
  (pieces.map(piece => piece.0), drawn(pieces.map(piece => piece.1)))
}

type Copies = no_piece | some_pieces | every_piece | shifted_outline

test "a point comes out whole, and only its copies are dropped" (seed: u64) {
  var rng = random.new(seed)
  for _ in 0..20 {
    is_split_alike = rng.chance(0.5)
    var outline = pointed(is_split_alike, edit rng)
    has_gap = rng.chance(0.3)
    if has_gap { _ = outline.pop() }
    miss = if rng.chance(0.5) { 0 } else { 250 }
    copies = rng.choice(Copies.all) else panic("there are cases")
    var pieces = List<(Int, [Int; 4])>()
    for number, row in outline {
      pieces.push((number, row))
      match copies {
        :no_piece => {}
        :some_pieces => if rng.chance(0.3) { pieces.push((number, row)) }
        :every_piece => pieces.push((number, row))
        :shifted_outline =>
          pieces.push((number, [row[0] + 400, row[1] + 400, row[2] + 400, row[3] + 400]))
      }
    }

    for edit piece in pieces {
      for edit value in piece.1 { value += rng.between(-miss, miss) }
    }

    (numbers, input) = scrambled(pieces, edit rng)
    var expected = List<Discard>()
    for index, number in numbers {
      if numbers[..index].find(number) is some(first) {
        expected.push(Discard { line: index + 1, reason: :double_of(first + 1) })
      }
    }

    job = flat.make(input, default_tolerance)
    expect job.discards == expected

    // Sides that are split differently may have no twins. Then nothing was at risk of being
    // dropped, and a narrow mouth is a junction like any other, which the knife goes straight
    // across.
    if is_split_alike { expect job.cuts.map(cut => cut.is_closed) == [not has_gap] }
  }
}

// A closed walk that never retraces a piece. Its corners are drawn from a few tight clusters, so
// it has slivers and necks, and often touches itself.
fn scribble(edit rng: random.Rng) -> List<[Int; 4]> {
  clusters = rng.between(2, 4)
  spread = rng.between(2, 4)
  loop {
    rows = polygon(List.filled_by(rng.between(3, 14), _ => {
      cluster = rng.below(clusters)
      (cluster % 2 * 100 + rng.below(spread), cluster / 2 * 100 + rng.below(spread))
    }))

    pieces =
      Set.of(rows.map(([x1, y1, x2, y2]) => (min((x1, y1), (x2, y2)), max((x1, y1), (x2, y2)))))
    if pieces.size == rows.size and pieces.all(((from, to)) => from != to) { return rows }
  }
}

test "an exact outline isn't opened by dropping doubles" (seed: u64, tolerance: SmallTolerance) {
  var rng = random.new(seed)
  for _ in 0..20 {
    (_, input) = scrambled(scribble(edit rng).map(row => (0, row)), edit rng)
    job = flat.make(input, tolerance)
    expect job.discards.is_empty() or job.open_ends.is_empty()
  }
}
