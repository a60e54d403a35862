import random
import ../origins
import ../plan
import ../tiles { Tiles }
import ./dxf
import ./samples { block, file_of, pieces_of, random_spline, section, units, words_of }
import ./splines { Spline }

const dot = section("BLOCKS", block("Dot", "0 CIRCLE 10 0 20 0 40 1"))

// How many pieces are cut, with no tolerance or with the usual one.
fn cut_count(entities: Str, tolerance: Int) -> Int {
  (sheet, _) = origins.lay_out(dxf.read(file_of(entities, dot), none), Tiles.new(tolerance))
  plan.make(sheet).cuts.sum(cut => cut.size())
}

fn expect_cut_once(first: Str, second: Str) {
  tolerance = each(0, 50_000)
  expect cut_count("{first} {second}", tolerance) == cut_count(first, tolerance)
}

test "a circle or an ellipse is cut once, wherever its copy starts" {
  // It has 23 pieces, so its mirror image's corners fall between its own.
  circle = "0 CIRCLE 10 5 20 0 40 1"
  (first, second) = each(
    (circle, "0 CIRCLE 10 -5 20 0 40 1 230 -1"),
    (circle, "0 ARC 10 5 20 0 40 1 50 90 51 450"),
    (circle, "0 INSERT 2 Dot 10 5 50 30"),
    (circle, "0 ELLIPSE 10 5 20 0 11 0.6 21 0.8 40 1"),
    ("0 ELLIPSE 10 0 20 0 11 0.6 21 0.8 40 0.5", "0 INSERT 2 Dot 42 -0.5 50 233.130102354"),
  )

  expect_cut_once(first, second)
}

test "so is one whose copy is in a turned block in inches, or is a turned ELLIPSE" {
  sections = units("1") + section("BLOCKS", block("A", "0 CIRCLE 10 10 20 0 40 5"))
  circle = "0 CIRCLE 10 7.071068 20 7.071068 40 5"
  again =
    each("0 INSERT 2 A 50 45", "0 ELLIPSE 10 7.071068 20 7.071068 11 3.535534 21 3.535534 40 1")
  expect pieces_of("{circle} {again}", sections)
    == pieces_of(circle, sections) + pieces_of(circle, sections)
}

test "an arc is cut once, though its copy's bulge is rounded" {
  radius = each(0.1, 1.0, 25.0, 70.0)
  (east, north) = ("10 {radius} 20 0", "10 0 20 {radius}")
  bulge = each("{east} 42 0.414213 {north}", "{north} 42 -0.414213 {east}")
  expect_cut_once("0 ARC 10 0 20 0 40 {radius} 50 0 51 90", "0 LWPOLYLINE {bulge}")
}

test "a spline is cut once, though its copy runs backward and has rounded knots" (seed: u64) {
  var rng = random.new(seed)
  spline = random_spline(edit rng)
  knots = spline.knots.reversed().map(knot => (9.0 - knot).round_to(9))
  backward = Spline { ..spline, knots, controls: spline.controls.reversed() }
  expect cut_count("{words_of(spline)} {words_of(backward)}", 50_000)
    == cut_count(words_of(spline), 50_000)
}

test "curves that only look alike keep their own pieces" {
  (first, second) = each(
    ("0 CIRCLE 10 0 20 0 40 1", "0 CIRCLE 10 0 20 0 40 1.00001"),
    ("0 ELLIPSE 10 0 20 0 11 3 21 4 40 0.5", "0 ELLIPSE 10 0 20 0 11 -3 21 4 40 0.5"),
    ("0 LWPOLYLINE 10 0 20 0 42 1 10 9 20 0", "0 LWPOLYLINE 10 9 20 0 42 1 10 0 20 0"),
    ("0 LWPOLYLINE 10 0 20 0 42 1 10 9 20 0", "0 LWPOLYLINE 10 0 20 0 42 1.0001 10 9 20 0"),
  )

  expect pieces_of("{first} {second}") == pieces_of(first) + pieces_of(second)
}
