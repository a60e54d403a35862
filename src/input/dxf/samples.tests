// Helpers that write DXF for the tests. They take each line as a word, as in "0 LINE 10 5".
import random
import ../../geometry/vectors { Vector }
import ../../sheet/records { Ends }
import ./dxf
import ./splines { Control, Spline }

pub fn lines_of(words: Str) -> Text { words.words().map(word => "{word}\n").join("") }

pub fn section(name: Str, words: Str) -> Text { "0 SECTION 2 {name} {words} 0 ENDSEC " }

pub fn block(name: Str, words: Str) -> Text { "0 BLOCK 2 {name} {words} 0 ENDBLK " }

// The first entity is on line 6, and any other sections come last.
pub fn file_of(entities: Str, sections: Str = "") -> Text {
  lines_of("{section("ENTITIES", entities)} {sections} 0 EOF")
}

pub fn units(code: Str) -> Text { section("HEADER", "9 $LUNITS 70 2 9 $INSUNITS 70 {code}") }

// Layer Off is off, Ice is frozen, and Locked is only locked.
pub const layers = section(
  "TABLES",
  "0 TABLE 2 LAYER 0 LAYER 2 Off 62 -7 0 LAYER 2 Ice 70 5 0 LAYER 2 Locked 70 6 62 7 0 ENDTAB",
)

pub fn pieces_of(entities: Str, sections: Str = "") -> List<Ends> {
  dxf.read(file_of(entities, sections), none).pieces
}

pub fn skips_in(text: [u8]) -> List<Text> {
  dxf.read(text, none).skips.map(skip => "{skip.line} {skip.kind} {skip.reason.name}")
}

pub fn millimeters_of(nanometers: Int) -> F64 { F64(nanometers) / 1e6 }

// The pieces have to meet exactly, and to follow the curve from its start to its end within
// 0.01 mm, give or take their rounding. `point` gives the curve in mm, from 0 to 1.
pub fn expect_close(pieces: [Ends], point: fn(F64) -> (F64, F64)) {
  for n in 1..pieces.size { expect pieces[n - 1][2..] == pieces[n][..2] }
  (first, last) = (pieces[0], pieces[pieces.size - 1])
  expect distance(point(0.0), [first[0], first[1], first[0], first[1]]) < 1e-6
  expect distance(point(1.0), [last[2], last[3], last[2], last[3]]) < 1e-6
  var reached = 0
  for step in 0..=2000 {
    sample = point(F64(step) / 2000.0)
    while reached < pieces.size and distance(sample, pieces[reached]) > 0.010001 { reached += 1 }
    expect reached < pieces.size
  }
}

fn distance(point: (F64, F64), piece: Ends) -> F64 {
  (x, y) = (point.0 - millimeters_of(piece[0]), point.1 - millimeters_of(piece[1]))
  (dx, dy) = (millimeters_of(piece[2] - piece[0]), millimeters_of(piece[3] - piece[1]))
  if dx == 0.0 and dy == 0.0 { return x.hypot(y) }
  along = ((x * dx + y * dy) / (dx * dx + dy * dy)).clamp(0.0, 1.0)
  (x - along * dx).hypot(y - along * dy)
}

// Its ends may be clamped or not, and its knots may be repeated as often as its degree.
pub fn random_spline(edit rng: random.Rng) -> Spline {
  degree = rng.between(1, 4)
  (count, is_clamped, spread) = (degree + rng.between(1, 5), rng.chance(0.5), F64(rng.below(3)))
  controls = List.filled_by(count, _ => Control {
    point: Vector { x: F64(rng.between(-20, 20)), y: F64(rng.between(-20, 20)) },
    weight: (spread * rng.float()).exp(),
  })

  var knots: List<F64> = [rng.float()]
  for n in 1..count + degree + 1 {
    may_repeat = n > degree + 1 and n < count and knots[n - degree] < knots[n - 1]
    repeats = if n <= degree or n > count { is_clamped } else { may_repeat and rng.chance(0.3) }
    knots.push(knots[n - 1] + if repeats { 0.0 } else { 0.1 + rng.float() })
  }

  Spline { degree, knots, controls, is_closed: false }
}

pub fn words_of(spline: Spline) -> Text {
  var words = "0 SPLINE 71 {spline.degree} 72 {spline.knots.size} 73 {spline.controls.size}"
  for knot in spline.knots { words.add(" 40 {knot}") }
  for Control { point, weight } in spline.controls {
    words.add(" 10 {point.x} 20 {point.y} 30 7 41 {weight}")
  }

  words
}
