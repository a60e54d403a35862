import random
import ../geometry/geometry { Point }
import ../testing/drawing { segments_of }

fn segments_in(text: [u8]) -> List<Segment> {
  segments_of(gather([read_block(text, Tiles.new(0), is_first: true)], Tiles.new(0)))
}

test "the first bad line is the one that's reported" {
  bad = each(
    "1 2 3",
    "1 2 3 4 5",
    "1 2 3 x",
    "1 2 3-4",
    "1 2 3 4x",
    "1 2 # 3 4",
    "1 2 3 4\r5 6 7 8",
  )
  expect segments_in("0 0 1 1\n{bad}\n0 0 1 1e9\n") fails BadLine {
    line: 2,
    problem: :not_a_segment,
  }
}

expect segments_in("0 0 1 1e9") fails BadLine { line: 1, problem: :out_of_range }
expect segments_in("").is_empty()

test "a comment doesn't hide the rest of a file whose lines end in CR alone" {
  expect segments_in("# a sign\r0 0 1 1\r1 1 2 0\r") fails BadLine { line: 1, .. }
}

type LineKind = segment | commented_segment | comment | blank

table LineEnd | bytes: Str {
  lf          | "\n"
  cr_lf       | "\r\n"
  cr_cr_lf    | "\r\r\n"
  cr          | "\r"
}

test "every segment is read or the file is refused, however its lines end" (
  lines: List<(LineKind, LineEnd)>,
) {
  var text = ""
  for (kind, end) in lines {
    if kind is :segment | :commented_segment { text.add("0 0 1 1") }
    if kind is :comment | :commented_segment { text.add(" # note") }
    text.add(end.bytes)
  }

  found = segments_in(text) catch _ {
    expect lines.any(((_, end)) => end == :cr)
    return
  }

  expect found.size == lines.count(((kind, _)) => kind is :segment | :commented_segment)
}

test "damaged input is read or refused, without a panic" (position: u8, byte: u8) {
  var input = copy "-1.5,2e-1 3 4 # note\r\n5 6 7 8".bytes
  input[Int(position) % input.size] = byte
  _ = segments_in(input) catch _ { return }
}

fn segment_at(ends: Ends) -> Segment {
  [x1, y1, x2, y2] = ends
  Segment { from: Point { x: x1, y: y1 }, to: Point { x: x2, y: y2 }, line: 0 }
}

// Reads every line a byte at a time.
fn plain_read(text: [u8]) -> List<Segment> {
  var segments = List<Segment>(), line = 1
  for each_line in text.split('\n') {
    ends = read_line(each_line) catch problem { fail BadLine { line, problem } }
    if ends is some(found) { segments.push(Segment { ..segment_at(found), line }) }
    line += 1
  }

  segments
}

fn one_of(choices: [Str], edit rng: random.Rng) -> Text {
  rng.choice(choices) else panic("there are choices")
}

fn any_digits(edit rng: random.Rng) -> Text {
  count = if rng.chance(0.01) { rng.below(10) } else { rng.between(1, 6) }
  List.filled_by(count, _ => one_of(["0", "0", "1", "5", "9", "9"], edit rng)).join("")
}

// Mostly usual lines, with lengths on both sides of the limits, and sometimes a damaged byte.
fn any_text(edit rng: random.Rng) -> List<u8> {
  var text = List<u8>()
  for _ in 0..rng.below(8) {
    for index in 0..4 {
      if index > 0 {
        text.extend(one_of([" ", " ", " ", " ", ",", ",", "\t", ", "], edit rng))
      }

      if rng.chance(0.4) { text.push('-') }
      text.extend(any_digits(edit rng))
      if rng.chance(0.8) { text.extend(".{any_digits(edit rng)}") }
    }

    text.extend(one_of(["\n", "\n", "\n", "\r\n", "\r\n", " \n", "e-1\n", "#\n", "\n\n"], edit rng))
  }

  // The same forms again, with other digits.
  text.append(text.map(byte => if byte.is_digit() { '0' + u8(rng.below(10)) } else { byte }))
  if not text.is_empty() and rng.chance(0.5) {
    text[rng.below(text.size)] =
      one_of([" ", "\n", "\r", ".", "-", "+", "/", ":", "7"], edit rng)[0]
  }

  if rng.chance(0.8) { text.extend("#".repeat(80)) }
  text
}

type Outcome = segments(List<Segment>) | refused(BadLine)

test "the quick way reads and refuses what the plain way does" (seed: u64) {
  var rng = random.new(seed)
  for _ in 0..50 {
    text = any_text(edit rng)
    expected = Outcome.segments(plain_read(text)) catch e { Outcome.refused(e) }
    expect (Outcome.segments(segments_in(text)) catch e { Outcome.refused(e) }) == expected
  }
}

test "usual lines are read the quick way" {
  text = "-999999.999999 0.1,2\t3.25\r\n1 2 3 4\n{"#".repeat(80)}"
  var rows = Rows {}
  var usual = usual_lines.Reader.new()
  expect usual.read(text, Place { at: 0, line: 1 }, edit rows).line == 3
  expect List.filled_by(2, n => Segment { ..segment_at(rows.ends[n]), line: rows.lines[n] })
    == plain_read(text)
}

test "a text with more forms than are remembered is read whole" {
  var text = ""
  for n in 0..700 {
    text.add("{10.pow(n % 5)} {10.pow(n / 5 % 5)} -{10.pow(n / 25 % 5)} 0.{10.pow(n / 125)}\n")
  }

  expect segments_in(text + text) == plain_read(text + text)
}
