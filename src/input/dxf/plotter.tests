import math { tau }
import random
import ../../geometry/vectors { Vector }
import ../../plan
import ../../sheet/tiles { Tiles }
import ../origins
import ./dxf
import ./samples { block, file_of, pieces_of, random_spline, section, units, words_of }
import ./splines { Spline }

const dot = section("BLOCKS", block("Dot", "0 CIRCLE 10 0 20 0 40 1"))

// How many pieces are cut, with no tolerance or with the usual one.
fn cut_count(entities: Str, tolerance: Int) -> Int {
  (sheet, _) = origins.lay_out(dxf.read(file_of(entities, dot), none), Tiles.new(tolerance))
  plan.make(sheet).cuts.sum(cut => cut.size())
}

fn expect_cut_once(first: Str, second: Str) {
  tolerance = each(0, 50_000)
  expect cut_count("{first} {second}", tolerance) == cut_count(first, tolerance)
}

test "a circle or an ellipse is cut once, wherever its copy starts" {
  // It has 23 pieces, so its mirror image's corners fall between its own.
  circle = "0 CIRCLE 10 5 20 0 40 1"
  (first, second) = each(
    (circle, "0 CIRCLE 10 -5 20 0 40 1 230 -1"),
    (circle, "0 ARC 10 5 20 0 40 1 50 90 51 450"),
    (circle, "0 INSERT 2 Dot 10 5 50 30"),
    (circle, "0 ELLIPSE 10 5 20 0 11 0.6 21 0.8 40 1"),
    ("0 ELLIPSE 10 0 20 0 11 0.6 21 0.8 40 0.5", "0 INSERT 2 Dot 42 -0.5 50 233.130102354"),
  )

  expect_cut_once(first, second)
}

test "a circle is cut once, if its copy is in a turned block in inches, or is a turned ELLIPSE" {
  sections = units("1") + section("BLOCKS", block("A", "0 CIRCLE 10 10 20 0 40 5"))
  circle = "0 CIRCLE 10 7.071068 20 7.071068 40 5"
  again =
    each("0 INSERT 2 A 50 45", "0 ELLIPSE 10 7.071068 20 7.071068 11 3.535534 21 3.535534 40 1")
  expect pieces_of("{circle} {again}", sections)
    == pieces_of(circle, sections) + pieces_of(circle, sections)
}

test "an arc is cut once, though its copy's bulge is rounded" {
  radius = each(0.1, 1.0, 25.0, 70.0)
  (east, north) = ("10 {radius} 20 0", "10 0 20 {radius}")
  bulge = each("{east} 42 0.414213 {north}", "{north} 42 -0.414213 {east}")
  expect_cut_once("0 ARC 10 0 20 0 40 {radius} 50 0 51 90", "0 LWPOLYLINE {bulge}")
}

test "a spline is cut once, though its copy runs backward and has rounded knots" (seed: u64) {
  var rng = random.new(seed)
  spline = random_spline(edit rng)
  knots = spline.knots.reversed().map(knot => (9.0 - knot).round_to(9))
  backward = Spline { ..spline, knots, controls: spline.controls.reversed() }
  expect cut_count("{words_of(spline)} {words_of(backward)}", 50_000)
    == cut_count(words_of(spline), 50_000)
}

test "curves that only look alike keep their own pieces" {
  (first, second) = each(
    ("0 CIRCLE 10 0 20 0 40 1", "0 CIRCLE 10 0 20 0 40 1.00011"),
    ("0 ELLIPSE 10 0 20 0 11 3 21 4 40 0.5", "0 ELLIPSE 10 0 20 0 11 -3 21 4 40 0.5"),
    ("0 LWPOLYLINE 10 0 20 0 42 1 10 9 20 0", "0 LWPOLYLINE 10 9 20 0 42 1 10 0 20 0"),
    ("0 LWPOLYLINE 10 0 20 0 42 1 10 9 20 0", "0 LWPOLYLINE 10 0 20 0 42 1.0001 10 9 20 0"),
  )

  expect pieces_of("{first} {second}") == pieces_of(first) + pieces_of(second)
}

// A step of up to this many mm, in any direction.
fn nudge(most: F64, edit rng: random.Rng) -> Vector {
  Vector.toward(rng.float()).times(most * rng.float())
}

fn groups_of(point: Vector, code: Int = 10) -> Text { "{code} {point.x} {code + 10} {point.y}" }

// The radius past which an arc needs more than `count` pieces. So a copy may have one more or less.
fn critical_radius(turns: F64, count: Int) -> F64 {
  0.01 / (1.0 - (tau * turns / F64(count) / 2.0).cos())
}

test "any ellipse is cut once if its copy is within 0.0001 mm, and twice if it isn't" (seed: u64) {
  var rng = random.new(seed)
  (center, radius) = (nudge(900.0, edit rng), critical_radius(1.0, rng.between(5, 60)))
  (turn, ratio) = (rng.float(), each(1.0, 0.1 + 0.9 * rng.float()))
  first =
    "0 ELLIPSE {groups_of(center)} {groups_of(Vector.toward(turn).times(radius), 11)} 40 {ratio}"

  // The gap is widest at one end of the long axis, or anywhere on a circle.
  (gap, share) = (each(0.0001 * rng.float(), 0.0001, 0.000102), rng.float())
  moved =
    center.plus(Vector.toward(if ratio == 1.0 { rng.float() } else { turn }).times(gap * share))
  grown = radius + each(1.0, -1.0) * gap * (1.0 - share)
  axis = Vector.toward(turn + if ratio == 1.0 { rng.float() } else { 0.5 }).times(grown)
  second =
    "0 ELLIPSE {groups_of(moved)} {groups_of(axis, 11)} 40 {ratio} 230 {each(1, -1)} 41 1 42 1"
  if gap <= 0.0001 {
    expect_cut_once(first, second)
  } else {
    expect pieces_of("{first} {second}") == pieces_of(first) + pieces_of(second)
  }
}

test "any arc is cut once if its copy is within 0.0001 mm, as an ARC or a bulge" (seed: u64) {
  var rng = random.new(seed)
  (center, start, count) = (nudge(900.0, edit rng), rng.float(), each(1, rng.between(2, 30)))
  sweep = (0.01 + rng.float()) * min(0.05 * F64(count), 0.9)
  radius = critical_radius(sweep, count) + 0.00002 * (rng.float() - 0.5)
  angles = "50 {360.0 * start} 51 {360.0 * (start + sweep)}"
  (moved, grown) = (center.plus(nudge(0.00005, edit rng)), radius + nudge(0.00005, edit rng).x)
  [from, to] = [start, start + sweep].map(turn => moved.plus(Vector.toward(turn).times(grown)))
    else panic("there are two")
  expect_cut_once(
    "0 ARC {groups_of(center)} 40 {radius} {angles}",
    each(
      "0 ARC {groups_of(moved)} 40 {grown} {angles}",
      "0 LWPOLYLINE {groups_of(to)} 42 {-(tau * sweep / 4.0).tan()} {groups_of(from)}",
    ),
  )
}

test "a border that two polylines share is cut once, if its copy is within 0.0001 mm" (seed: u64) {
  var rng = random.new(seed)
  radius = critical_radius(0.5, rng.between(20, 60))
  (near, far) = (radius - 0.00005 * rng.float(), radius + 0.00005 * rng.float())
  first = "0 LWPOLYLINE 70 1 10 0 20 {-near} 42 1 10 0 20 {near} 10 -50 20 0"
  second = "0 LWPOLYLINE 70 1 10 0 20 {far} 42 -1 10 0 20 {-far} 10 99 20 {-far} 10 99 20 {far}"
  expect cut_count("{first} {second}", 50_000) == cut_count(first, 50_000) + 3
}

// Each corner has its groups, and the bulge that follows it.
fn polyline_of(corners: [Vector], bulges: [F64], is_closed: Bool) -> Text {
  vertices = List.filled_by(corners.size, n => "{groups_of(corners[n])} 42 {bulges[n]}")
  "0 LWPOLYLINE 70 {Int(is_closed)} {vertices.join(" ")}"
}

test "any polyline is cut once if its copy is within 0.0001 mm" (seed: u64) {
  var rng = random.new(seed)
  (corners, is_closed) =
    (List.filled_by(rng.between(3, 6), _ => nudge(20.0, edit rng)), each(false, true))
  var bulges = corners.map(_ => if rng.chance(0.5) { 0.0 } else { rng.float() - 0.5 })
  first = polyline_of(corners, bulges, is_closed)
  var moved =
    corners.map(corner => corner.plus(nudge(if rng.chance(0.5) { 0.0 } else { 0.00006 }, edit rng)))
  if not is_closed and each(false, true) {
    moved.reverse()
    bulges = bulges.reversed().map(bulge => -bulge)
    bulges.rotate_left(1)
  }

  expect_cut_once(first, polyline_of(moved, bulges, is_closed))
}

test "any spline is cut once if its copy is within 0.0001 mm" (seed: u64) {
  var rng = random.new(seed)
  spline = Spline { ..random_spline(edit rng), is_closed: each(false, true) }
  var moved = copy spline
  for edit control in moved.controls {
    if rng.chance(0.7) { control.point = control.point.plus(nudge(0.0001, edit rng)) }
  }

  if each(false, true) {
    moved.controls.reverse()
    moved.knots = moved.knots.reversed().map(knot => -knot)
  }

  flags = "70 {Int(spline.is_closed)}"
  expect_cut_once("{words_of(spline)} {flags}", "{words_of(moved)} {flags}")
}

test "a spline is cut once, if it's only just flat enough for a piece and its copy isn't" {
  [low, high] = each([0.00982, 0.00988], [0.00988, 0.00982]).map(height => {
    "0 SPLINE 71 2 40 0 40 0 40 0 40 1 40 1 40 1 10 0 20 0 10 5 20 {height} 10 10 20 0"
  }) else panic("there are two")

  expect_cut_once(low, high)
}

test "a copy is found past other curves between the same ends" {
  wave = "0 SPLINE 71 3 40 0 40 0 40 0 40 0 40 1 40 1 40 1 40 1 10 0 20 0"
  [first, second, third] = [5.0, -5.0, 5.00001].map(
    y => "{wave} 10 3 20 {y} 10 6 20 {-y} 10 9 20 0"
  ) else panic("there are three")
  expect_cut_once("{first} {second}", third)
}
