test "a DXF is told by its first group, after any byte-order mark and comments" {
  mark: List<u8> = if each(false, true) { [0xef, 0xbb, 0xbf] } else { [] }
  comments = each("", "999\n0\n", " 999\r\n\r\n999\r\nSECTION\r\n")
  text = concat([mark, comments, each("0\nSECTION", "  0 \r\n\tSECTION \r\n")])
  expect format_of(text, is_whole: true) == :dxf
  for size in 0..text.size { expect format_of(text[..size], is_whole: false) is none }
}

test "anything else is a plain list, unless it's a binary DXF" {
  text = each("", "0 0 1 1\n", "0\nLINE\n", "2\nSECTION\n", "999\nnote\n", "# 0\nSECTION\n")
  expect format_of(text, is_whole: true) == :list
  expect format_of("0 0 1 1\n0 0", is_whole: false) == :list
  expect format_of("AutoCAD Binary DXF\r\n", is_whole: each(false, true)) == :binary_dxf
}

test "a record has its own groups, without comments or an application's" {
  var parser = Parser.new("0\nLINE\n999\nhi\n102\n\{APP\n10\n7\n102\n}\n 10\n 1.5 \n0\nEOF\njunk")
  record = parser.next_record()
  expect record.kind == "LINE" and record.line == 2 and record.groups.size == 1
  expect record.number(10) == 1.5 and record.number(20) is none
  expect parser.next_kind() == "EOF" and parser.next_record().line == 14
}

test "a file that's cut short, or out of step, is refused at that line" {
  var short = Parser.new(each("0\nLINE\n10\n", "0\nLINE\n0"))
  var shifted = Parser.new("0\nA\n1.5\n1\n")
  expect short.next_record() fails Refusal { line: 3, problem: :cut_short }
  expect shifted.next_record() fails Refusal { line: 3, problem: :bad_code }
}

fn group_with(value: Str) -> Group { Group { code: 10, value: value.bytes, line: 4 } }

test "a number has to be finite, and a count has to be whole" {
  expect group_with(each("5", "+5.", ".5e1", "0.5E+01", "005")).whole_number() == 5
  bad = Refusal { line: 4, problem: :bad_number }
  for text in ["", "x", "1,5", "1 2", "nan", "inf", "1e999", "1_0", "0x1"] {
    expect group_with(text).number() fails bad
  }

  expect group_with(each("1.5", "1e10")).whole_number() fails bad
}

test "names ignore case, and those that aren't UTF-8 stay apart" {
  expect key_of("Cut") == key_of("CUT") and key_of("Ätzen") == key_of("äTZEN")
  expect key_of([0xc4, 'A']) == key_of([0xc4, 'a']) and key_of([0xc4]) != key_of([0xd6])
}
