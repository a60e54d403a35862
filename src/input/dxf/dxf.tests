import ../../geometry/millimeters
import ./samples { file_of, layers, lines_of, skips_in, units }
import ./syntax { Refusal }

const stroke = "10 0 20 0 11 1 21 2"

test "lines keep their order and direction, whatever their z, thickness and extrusion" {
  drawing =
    read(file_of("0 LINE {stroke} 30 9e9 39 2 230 -1 0 LINE 11 5 21 0 10 6 20 -1 210 1"), none)
  expect drawing.pieces == [[0, 0, 1_000_000, 2_000_000], [6_000_000, -1_000_000, 5_000_000, 0]]
  expect drawing.lines == [6, 22] and drawing.skips.is_empty()
}

test "only the final millimeters are rounded, and a unit that's given wins" {
  line = "0 LINE 10 0.0000004 20 0 11 1 21 -0.0078125"
  expect read(file_of(line, units("1")), none).pieces == [[10, 0, 25_400_000, -198_438]]
  expect read(file_of(line, units(each("1", "99"))), :foot).pieces
    == [[122, 0, 304_800_000, -2_381_250]]
}

test "a half is rounded as in a plain list" (whole: i16, places: u16) {
  number = "{whole}.{Int(places).zero_pad(6)}{each("5", "4999", "5001")}"
  expect read(file_of("0 LINE 10 {number} 20 0 11 0 21 0"), none).pieces[0][0]
    == millimeters.parse(number)
}

test "what's left out is listed in order, and hidden wins" {
  entities = "0 TEXT 0 TEXT 8 off 0 LINE 67 1 10 bad 0 INSERT 8 Ice 0 ATTRIB 0 SEQEND 0 HATCH"
  expect skips_in(file_of(entities, "{layers} 0 LINE {stroke}")) == [
    "6 TEXT unsupported",
    "8 TEXT hidden",
    "12 LINE hidden",
    "18 INSERT hidden",
    "22 ATTRIB hidden",
    "26 HATCH unsupported",
    "62 LINE unsupported",
  ]
}

test "a type is listed as one printable word" {
  text = concat([lines_of("0 SECTION 2 ENTITIES"), "0\nA B", [0xff, 0x1b], "\n0\n\n0\nEOF"])
  expect skips_in(text) == ["6 A?B?? unsupported", "8 ? unsupported"]
}

test "a bad number, a missing one, a far point and too many pieces are refused" {
  expect read(file_of("0 LINE {each(10, 21, 30)} x {stroke}"), none) fails Refusal {
    line: 8,
    problem: :bad_number,
  }

  expect read(file_of(each("0 LINE 10 1 20 1 11 2", "0 VERTEX 10 1 20 1")), none) fails Refusal {
    line: 6,
    problem: :malformed,
  }

  expect read(file_of("0 LINE 10 1000 20 -1000 {stroke}"), :meter) succeeds
  expect read(
    file_of("0 LINE 20 {each("-1000.000000001", "1e308")} {stroke}"),
    :meter,
  ) fails Refusal { line: 6, problem: :too_far }
  two = file_of("0 LINE {stroke} 0 LINE {stroke}")
  expect read(two, none, limit: 2) succeeds
  expect read(two, none, limit: 1) fails Refusal { line: 16, problem: :too_many }
}
