import random
import ./dxf
import ./samples { block, file_of, layers, pieces_of, section, skips_in }

const stroke = "0 LINE 10 0 20 0 11 1 21 0"

test "layer 0 in a block is its insert's, and a hidden insert is skipped whole" {
  blocks = block("A", "0 TEXT {stroke} {stroke} 8 Off 0 INSERT 2 B 8 Off") + block("B", "0 TEXT")
  zero_is_off = section("TABLES", "0 LAYER 2 0 62 -1")
  entities = "0 INSERT 2 A 8 Cut 0 INSERT 2 A 8 Cut 0 INSERT 2 A"
  text = file_of(entities, section("BLOCKS", blocks) + layers + zero_is_off)
  expect dxf.read(text, none).lines == [6, 12]
  expect skips_in(text)
    == ["18 INSERT hidden", "32 TEXT unsupported", "44 LINE hidden", "56 INSERT hidden"]
}

test "an invisible insert hides its attributes, and its block isn't read" {
  blocks = section("BLOCKS", block("A", "0 TEXT 0 LINE 10 bad 0 INSERT 2 A"))
  expect skips_in(file_of("0 INSERT 2 A 60 1 0 ATTRIB 0 SEQEND", blocks))
    == ["6 INSERT hidden", "12 ATTRIB hidden"]
}

test "an insert that's tilted, or whose block is missing, empty or elsewhere, is listed" {
  blocks = block("Full", stroke) + block("Empty", "") + block("Far", "70 4 {stroke}")
  insert = each("2 Full 220 1", "", "2 Other", "2 Empty", "2 Far")
  expect skips_in(file_of("0 INSERT {insert}", section("BLOCKS", blocks)))
    == ["6 INSERT unsupported"]
}

test "an entity between two blocks is listed" {
  expect skips_in(file_of("", section("BLOCKS", block("A", "") + stroke)))
    == ["18 LINE unsupported"]
}

test "a block that inserts itself is refused, if it's used" {
  cycle = block("A", "{stroke} 0 INSERT 2 B 10 1 20 1") + block("B", "0 INSERT 2 {each("a", "B")}")
  blocks = section("BLOCKS", cycle)
  expect pieces_of("0 INSERT 2 A", blocks) fails Refusal { line: 44, problem: :inserts_itself }
  expect pieces_of("0 INSERT 2 A 67 1", blocks).is_empty()
}

test "a count that's negative is a bad number" {
  expect pieces_of(
    "0 INSERT 2 A {each(70, 71)} -1",
    section("BLOCKS", block("A", stroke)),
  ) fails Refusal { line: 10, problem: :bad_number }
}

// The drawing has 1,000 copies of B0, and each block inserts the next.
fn nest(depth: Int, innermost: Str, groups: Str) -> Text {
  var blocks = block("B{depth}", innermost)
  for n in 0..depth { blocks.add(block("B{n}", "0 INSERT 2 B{n + 1} {groups}")) }
  file_of("0 INSERT 2 B0 70 1000", section("BLOCKS", blocks))
}

test "endless copies of nothing take no time, and of something reach the limit" {
  expect dxf.read(nest(9, "0 TEXT", "70 2000000000 71 2000000000"), none).skips.size == 1
  expect dxf.read(nest(9, stroke, "70 2000000000 71 2000000000"), none, limit: 99) fails Refusal {
    line: 6,
    problem: :too_many,
  }

  deep = dxf.read(nest(5000, stroke, "10 1"), none).pieces
  expect deep.size == 1000 and deep[999] == [5_000_000_000, 0, 5_001_000_000, 0]
}

// An entity of a generated drawing. A LINE is as many mm long as its line number.
data Item { kind: Text, layer: Text, is_invisible: Bool, target: Int, line: Int }

// What becomes of each entity, straight from the rules.
fn follow(
  items: [Item],
  blocks: [List<Item>],
  layer: Str,
  edit cut: List<Int>,
  edit skipped: Set<Text>,
) {
  for item in items {
    own = if item.layer == "0" { layer } else { item.layer[..] }
    if own == "Off" or item.is_invisible {
      skipped.add("{item.line} {item.kind} hidden")
    } else if item.kind == "LINE" {
      cut.push(item.line)
    } else if item.kind == "INSERT" and item.target < blocks.size {
      follow(blocks[item.target], blocks, own, edit cut, edit skipped)
    } else {
      skipped.add("{item.line} {item.kind} unsupported")
    }
  }
}

test "every entity that's reached is cut each time, or listed once" (seed: u64) {
  var rng = random.new(seed), lists = List<List<Item>>(), words = List<Text>(), line = 6
  for number in 0..5 {
    var items = List<Item>(), own = ""
    for _ in 0..rng.between(1, 4) {
      kind = ["LINE", "TEXT", "INSERT", "INSERT"][rng.below(4)]
      item = Item {
        kind,
        layer: ["0", "0", "Cut", "Off"][rng.below(4)],
        is_invisible: rng.chance(0.1),
        target: rng.between(number + 1, 5),
        line,
      }

      own.add(" 0 {kind} 8 {item.layer} 2 B{item.target} 10 {line} 20 0 11 0 21 0")
      own.add(" 60 {Int(item.is_invisible)}")
      items.push(item)
      line += 16
    }

    lists.push(items)
    words.push(if number == 0 { own } else { block("B{number}", own) })
    line += if number == 0 { 10 } else { 6 }
  }

  var cut = List<Int>(), skipped = Set<Text>()
  follow(lists[0], lists, "0", edit cut, edit skipped)
  text = file_of(words[0], section("BLOCKS", words[1..].join("")) + layers)
  expect dxf.read(text, none).pieces.map(([x1, _, x2, _]) => (x1 - x2) / 1_000_000) == cut
  expect skips_in(text).sorted() == skipped.keys().sorted()
}
