import random
import ./dxf
import ./samples { expect_close, file_of, millimeters_of, pieces_of, random_spline, words_of }
import ./syntax { Refusal }

// The textbook's definition, which shares nothing with the program's way.
fn basis(knots: [F64], n: Int, degree: Int, at: F64) -> F64 {
  if degree == 0 {
    return if knots[n] <= at < knots[n + 1] { 1.0 } else { 0.0 }
  }

  var sum = 0.0
  (rise, fall) = (knots[n + degree] - knots[n], knots[n + degree + 1] - knots[n + 1])
  if rise > 0.0 {
    sum += (at - knots[n]) / rise * basis(knots, n, degree - 1, at)
  }

  if fall > 0.0 {
    sum += (knots[n + degree + 1] - at) / fall * basis(knots, n + 1, degree - 1, at)
  }

  sum
}

fn plain_point(spline: Spline, along: F64) -> (F64, F64) {
  (low, high) = (spline.knots[spline.degree], spline.knots[spline.controls.size])
  at = low + (high - low) * min(along, 1.0 - 1e-13)
  var x = 0.0, y = 0.0, total = 0.0
  for n, control in spline.controls {
    share = basis(spline.knots, n, spline.degree, at) * control.weight
    x += share * control.point.x
    y += share * control.point.y
    total += share
  }

  (x / total, y / total)
}

test "a spline stays close, whatever its degree, knots and weights" (seed: u64) {
  var rng = random.new(seed)
  spline = random_spline(edit rng)
  expect_close(pieces_of(words_of(spline)), along => plain_point(spline, along))
}

const arch = "71 2 40 0 40 0 40 0 40 1 40 1 40 1 10 50 20 0 10 50 20 50 10 0 20 50"

test "weights can make an arc, and only their ratios matter" {
  scale = each(1.0, 1e-300, 1e300)
  pieces =
    pieces_of("0 SPLINE {arch} 41 {scale} 41 {scale * 0.5.sqrt()} 41 {scale} 230 {each(1, -1)}")
  expect pieces.size == 64
  for [_, _, x, y] in pieces {
    expect x >= 0 and (millimeters_of(x).hypot(millimeters_of(y)) - 50.0).abs() < 1e-6
  }
}

test "a huge weight pulls a spline right into its corner" {
  pieces = pieces_of("0 SPLINE {arch} 41 1 41 {each("1e9", "1e300")} 41 1")
  expect pieces
    == [[50_000_000, 0, 50_000_000, 50_000_000], [50_000_000, 50_000_000, 0, 50_000_000]]
}

test "a closed spline ends exactly where it starts" {
  ring = "71 2 40 0 40 1 40 2 40 3 40 4 40 5 40 6 40 7 10 0 20 0 10 9 20 0 10 4 20 7 10 0 20 0"
  pieces = pieces_of("0 SPLINE 70 {each(1, 2)} {each(arch, "{ring} 10 9.00001 20 0")}")
  last = pieces[pieces.size - 1]
  expect last[2..] == pieces[0][..2] and (last[0] - last[2]).abs() > 10_000
}

test "a spline with only fit points, or in a tilted plane, is skipped" {
  drawing =
    dxf.read(file_of("0 SPLINE {each("71 3 74 2 11 0 21 0 11 5 21 5", "{arch} 220 1")}"), none)
  expect drawing.pieces.is_empty() and drawing.skips[0].reason == :unsupported
}

test "a malformed spline is refused" {
  steps = "71 1 40 0 40 0 40 1 40 1 40 2 40 2 10 0 20 0 10 1 20 0 10 1 20"
  expect pieces_of("0 SPLINE {steps} 0 10 2 20 2").size == 2
  groups = each(
    "{each("71 0", "71 3", "71 -1", "72 7", "73 4", "10 1", "10 1 20 1", "40 0")} {arch}",
    "{arch} 41 1 41 {each("1", "0 41 1", "-1 41 1")}",
    "71 1 {each("40 0 40 1 40 0 40 1", "40 1 40 1 40 1 40 1", "")} 10 0 20 0 10 1 20 1",
    "{steps} 1 10 2 20 2",
    "71 3 73 4",
  )

  expect pieces_of("0 SPLINE {groups}") fails Refusal { line: 6, problem: :malformed }
}

test "a spline that leaves the sheet is refused, though a control point may" {
  expect pieces_of("0 SPLINE {arch.replace("10 50 20 50", "10 50 20 1900000")}") succeeds
  expect pieces_of(
    "0 SPLINE {arch.replace("10 50 20 50", "10 50 20 {each("3e6", "1e200", "1e308")}")}"
  ) fails Refusal { line: 6, problem: :too_far }
}
