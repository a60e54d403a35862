import ../testing/drawing { SmallTolerance, drawn, polygon, scatter, square, tangle }
import ../testing/plain_doubles { plain_sift }

test "a copy is dropped in either direction, up to the tolerance" {
  segments = drawn([[0, 0, 100, 0], [100, 0, 0, 0], [3, 4, 100, -5], [0, 0, 100, 6], [7, 7, 7, 7]])
  sifted = sift(segments, 5)
  expect sifted.kept.map(segment => segment.line) == [1, 4]
  expect sifted.discards == [
    Discard { scrap: 1, why: :double_of(0) },
    Discard { scrap: 2, why: :double_of(0) },
    Discard { scrap: 4, why: :zero_length },
  ]
}

test "a stroke isn't dropped for being near one that was itself dropped" {
  segments = drawn(List.filled_by(5, n => [0, 4 * n, 100, 4 * n]))
  expect sift(segments, 5).kept.map(segment => segment.line) == [1, 3, 5]
}

test "scraps far shorter than the tolerance are kept, and their copies aren't" {
  scraps = List.filled_by(50, n => [4 * n, 0, 4 * n + 4, 0])
  copies = List.filled_by(50, n => [4 * n + 4, 1, 4 * n, 1])
  expect sift(drawn(scraps + copies), 1000).kept == drawn(scraps)
}

// Each line that's dropped, with the line that it's a double of.
fn doubles_in(rows: [[Int; 4]]) -> List<(Int, Int)> {
  sift(drawn(rows), 50).discards.map(discard => {
    :double_of(original) = discard.why else panic("expected a double")
    (Int(discard.scrap) + 1, Int(original) + 1)
  })
}

// Its first and last pieces are the sides of the point, and end 40 apart.
fn wedge() -> List<[Int; 4]> {
  polygon([(0, 0), (200, 20), (2000, 200), (2000, -200), (200, -20)])
}

fn shifted(rows: [[Int; 4]], dx: Int, dy: Int) -> List<[Int; 4]> {
  rows.map(([x1, y1, x2, y2]) => [x1 + dx, y1 + dy, x2 + dx, y2 + dy])
}

test "a near copy of one side of a point is named after that side" {
  expect doubles_in(wedge() + [[0, 0, 200, each(-15, -25, -35)]]) == [(6, 5)]
  expect doubles_in(wedge() + [[0, 0, 200, each(15, 25, 35)]]) == [(6, 1)]
}

test "a miss has to be under half the width where the sides part" {
  var rows = wedge()
  rows[4][2] = 19
  expect doubles_in(rows) == []
  rows[4][2] = 20
  expect doubles_in(rows) == [(5, 1)]
}

test "a point that's drawn many times is cut once, gap and all" {
  var rows = List<[Int; 4]>()
  for n in 0..12 { rows.append(shifted(wedge()[..2] + wedge()[3..], n, 0)) }
  expect doubles_in(rows) == List.filled_by(44, n => (n + 5, n % 4 + 1))
}

test "an exact outline that's thinner than the tolerance is kept" {
  expect doubles_in(polygon([(0, 0), (1000, 10), (2000, 0), (1000, -10)])) == []
}

test "an exact outline is kept, however many of its pieces crowd together" {
  comb = List.filled_by(600, n => (n % 2 * 1000 + n / 40, n / 2 % 20))
  expect doubles_in(polygon(comb)) == []
}

test "a neck is kept in an exact outline that has a gap" {
  upper = [[-500, 500, 0, 10], [0, 10, 300, 10], [300, 10, 800, 500]]
  lower = [[-500, -500, 0, -10], [0, -10, 300, -10], [300, -10, 800, -500]]
  expect doubles_in(upper[..] + lower + [[-500, 500, -500, -500]]) == []
}

test "two shapes side by side still share one cut" {
  expect doubles_in(square(0, 0, 1000) + square(1010, 0, 1000)) == [(8, 2)]
}

test "a stem that's drawn twice isn't a spike" {
  tee = [[-1000, 0, 0, 0], [0, 0, 1000, 0], [0, 0, 0, 1000]]
  expect doubles_in(tee[..] + [[each(0, 10), 0, each(0, 10), 1000]]) == [(4, 3)]
}

test "a copy of an outline is dropped though it shares a corner" {
  larger = polygon([(0, 0), (202, 20), (2020, 202), (2020, -202), (202, -20)])
  expect doubles_in(wedge() + larger) == [(6, 1), (7, 2), (8, 3), (9, 4), (10, 5)]
}

test "a copy of a stroke is dropped on both sides of a piece that's too tiny to be a double" {
  stroke = [[0, 0, 1000, 0], [1000, 0, 1010, 0], [1010, 0, 2000, 0]]
  expect doubles_in(shifted(stroke, 0, 0) + shifted(stroke, 0, 10)) == [(4, 1), (6, 3)]
}

fn expect_as_plain(segments: [Segment], tolerance: Tolerance) {
  expect sift(segments, tolerance) == plain_sift(segments, tolerance)
}

test "the doubles and the sides are those of following every pair" (
  seed: u64,
  tolerance: SmallTolerance,
) {
  expect_as_plain(tangle(seed), tolerance)
  expect_as_plain(scatter(seed, tolerance), tolerance)
}

test "sides go on along a track that was first followed from two copies" {
  rows = [
    [-29, 1, -28, 1],
    [-29, 0, -27, -28],
    [1, 2, -29, 1],
    [-27, 1, 0, 2],
    [-28, 1, 1, 0],
    [-27, 0, 1, 2],
  ]
  expect sift(drawn(rows), 4).sides == [0, 1, 2, 3]
}

test "a blunt tip's miss doesn't depend on which side was followed first" {
  rows = [
    [2, 2, -8, 1],
    [2, -6, 0, 2],
    [2, 1, -6, 0],
    [-6, -8, -8, -7],
    [2, 1, -8, -7],
    [-8, -7, -6, -7],
    [-6, -7, 2, 2],
    [0, 2, -6, -7],
  ]
  expect_as_plain(drawn(rows), 4)
}
