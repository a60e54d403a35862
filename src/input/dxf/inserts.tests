import random
import ../../sheet/records { Ends }
import ./dxf
import ./samples { block, expect_close, file_of, pieces_of, section }

fn in_millimeters(pieces: [Ends]) -> List<[Int; 4]> {
  pieces.map(([x1, y1, x2, y2]) => [x1 / 1_000_000, y1 / 1_000_000, x2 / 1_000_000, y2 / 1_000_000])
}

const tick = section("BLOCKS", block("Tick", "10 1 20 1 0 LINE 10 1 20 1 11 2 21 1"))

test "rows and columns are turned and mirrored with the insert, but not scaled" {
  insert = "0 INSERT 2 TICK 10 100 20 0 41 3 42 5 50 90 70 2 71 2 44 10 45 20"
  expect in_millimeters(pieces_of(insert, tick))
    == [[100, 0, 100, 3], [100, 10, 100, 13], [80, 0, 80, 3], [80, 10, 80, 13]]
  expect in_millimeters(pieces_of("{insert} 230 -1", tick))
    == [[-100, 0, -100, 3], [-100, 10, -100, 13], [-80, 0, -80, 3], [-80, 10, -80, 13]]
  expect in_millimeters(pieces_of("0 INSERT 2 Tick {each("", "70 0 71 0")}", tick))
    == [[0, 0, 1, 0]]
}

test "pieces have their outermost insert's line, and an outer scale spreads inner copies" {
  blocks = section("BLOCKS", block("Row", "0 INSERT 2 Tick 70 2 44 5")) + tick
  drawing = dxf.read(file_of("0 INSERT 2 Row 41 2 0 INSERT 2 Row", blocks), none)
  expect in_millimeters(drawing.pieces)
    == [[0, 0, 2, 0], [10, 0, 12, 0], [0, 0, 1, 0], [5, 0, 6, 0]]
  expect drawing.lines == [6, 6, 12, 12]
}

test "a circle is divided at its final size, and starts at its own angle 0" {
  blocks = section("BLOCKS", block("Dot", "0 CIRCLE 10 0 20 0 40 0.5"))
  expect pieces_of("0 INSERT 2 Dot 41 200 42 200 50 90", blocks)
    == pieces_of("0 ARC 10 0 20 0 40 100 50 90 51 450")
}

// One insert's numbers, for a plain way of placing a point.
data Setting { base: F64, x: F64, y: F64, wide: F64, tall: F64, degrees: F64, side: F64 }

fn Setting.place(self, point: (F64, F64)) -> (F64, F64) {
  (x, y) = ((point.0 - @base) * @wide, (point.1 + @base) * @tall)
  (sin, cos) = (@degrees.to_radians().sin(), @degrees.to_radians().cos())
  (@side * (@x + x * cos - y * sin), @y + x * sin + y * cos)
}

test "a curve stays close however its blocks are stretched, turned and mirrored" (seed: u64) {
  var rng = random.new(seed), blocks = ""
  var entity = each(
    "0 ARC 10 0 20 0 40 1 50 0 51 90",
    "0 LWPOLYLINE 10 1 20 0 42 {2.0.sqrt() - 1.0} 10 0 20 1",
    "0 SPLINE 71 2 40 0 40 0 40 0 40 1 40 1 40 1 10 1 20 0 10 1 20 1 10 0 20 1 41 1 41 1 41 2",
  )

  settings = List.filled_by(rng.between(1, 4), _ => {
    var numbers = [0.0; 6]
    for edit number in numbers { number = 12.0 * rng.float() - 6.0 }
    [base, x, y, wide, tall, turn] = numbers
    Setting {
      base,
      x,
      y,
      wide,
      tall,
      degrees: 100.0 * turn,
      side: if rng.chance(0.3) { -1.0 } else { 1.0 },
    }
  })

  for n, Setting { base, x, y, wide, tall, degrees, side } in settings {
    blocks.add(block("B{n}", "10 {base} 20 {-base} {entity}"))
    entity = "0 INSERT 2 B{n} 10 {x} 20 {y} 41 {wide} 42 {tall} 50 {degrees} 230 {side}"
  }

  expect_close(pieces_of(entity, section("BLOCKS", blocks)), along => {
    var point = ((90.0 * along).to_radians().cos(), (90.0 * along).to_radians().sin())
    for setting in settings { point = setting.place(point) }
    point
  })
}
