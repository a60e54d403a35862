import ./samples { file_of, layers, lines_of, section, units }

test "the unit is the header's, or else millimeters" {
  expect Document.new(file_of("")).unit() == :millimeter
  for (code, symbol) in [(0, "mm"), (1, "in"), (2, "ft"), (4, "mm"), (5, "cm"), (6, "m")] {
    expect Document.new(file_of("", units("{code}"))).unit().symbol == symbol
  }

  expect Document.new(file_of("", units(each("3", "7", "-1")))).unit() fails Refusal {
    line: 18,
    problem: :unknown_unit,
  }
}

fn is_hidden(groups: Str, tables: Str) -> Bool {
  text = file_of("0 LINE {groups}", tables)
  document = Document.new(text)
  var body = copy document.model[0]
  document.hides((body.next_entity() else panic("it has a LINE")).record, is_in_block: false)
}

test "paper space is hidden, and so is a layer that's off or frozen" {
  expect is_hidden(each("67 1", "8 Off", "8 OFF", "8 ice"), layers)
  expect not is_hidden(each("", "67 0", "8 Locked", "8 Unlisted"), layers)
  expect is_hidden(each("", "8 0"), section("TABLES", "0 LAYER 2 0 70 1"))
  expect not is_hidden("8 Bold", section("TABLES", "0 STYLE 2 Bold 70 1"))
}

test "an entity is invisible if its group 60 is 1, and any other value is ignored" {
  expect is_hidden(each("60 1", "60 1.0", "8 Locked 67 0 60 1", "60 1 67 bad"), layers)
  expect not is_hidden(each("60 0", "60 2", "60 -1", "60 bad", "102 \{APP 60 1 102 }"), layers)
}

test "vertices and attributes go with their entity, with or without a SEQEND" {
  end = each("", "0 SEQEND")
  text = file_of("0 POLYLINE 0 VERTEX 0 VERTEX {end} 0 INSERT 0 ATTRIB {end} 0 TEXT 0 ATTRIB {end}")
  var body = copy Document.new(text).model[0], found = List<Text>()
  while body.next_entity() is some(entity) {
    found.push("{entity.record.kind.utf8_lossy()} {entity.followers.size}")
  }

  expect found == ["POLYLINE 2", "INSERT 1", "TEXT 0", "ATTRIB 0"]
}

test "a file that's cut anywhere before its EOF is refused" {
  text = file_of("0 LINE 10 0 20 0 11 1 21 1", layers)
  for size in 1..text.size - 1 {
    expect Document.new(text[..size]) fails Refusal { problem: :cut_short, .. }
  }

  expect Document.new(lines_of("0 SECTION 2 ENTITIES 0 TEXT 1 EOF")) fails Refusal {
    line: 8,
    problem: :cut_short,
  }
}
