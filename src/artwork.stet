// Reads the input: a segment on each line, as `x1 y1 x2 y2` in millimeters.
import parallel
import ./geometry { Point, Segment }
import ./millimeters
import ./usual_lines { Place }

const separators = ascii_set(" \t\r,")
const byte_order_mark: [u8] = [0xef, 0xbb, 0xbf]

pub data BadLine { line: Int, problem: Problem }

pub table Problem | message: Str {
  not_a_segment   | "expected four numbers, x1 y1 x2 y2"
  out_of_range    | "a coordinate is more than 1000000 mm from zero"
}

// Some whole lines of the input, which one core reads.
type Block { text: [u8], first_line: Int }

// Fails with the first bad line. The result doesn't depend on `block_size`.
pub fn read(input: [u8], block_size: Size = 1 << 18) -> List<Segment> {
  text = input.strip_prefix(byte_order_mark) else input
  parallel.map(blocks(text, block_size), block => read_block(block)).flatten()
}

fn blocks(text: [u8], block_size: Size) -> List<Block> {
  var found = List<Block>(), start = 0, first_line = 1
  while start < text.size {
    middle = min(start + block_size, text.size)
    end = min(middle + text[middle..].find_or_end('\n') + 1, text.size)
    found.push(Block { text: text[start..end], first_line })
    first_line += text[start..end].count(byte => byte == '\n')
    start = end
  }

  found
}

fn read_block(block: Block) -> List<Segment> {
  text = block.text
  var segments = List<Segment>(), place = Place { at: 0, line: block.first_line }
  while place.at < text.size {
    Place { at, line } = usual_lines.read(text, place, edit segments)
    end = at + text[at..].find_or_end('\n')
    segment = read_line(text[at..end], line) catch problem { fail BadLine { line, problem } }
    if segment is some(found) { segments.push(found) }
    place = Place { at: end + 1, line: line + 1 }
  }

  segments
}

// Returns none for a line that's blank or only a comment.
fn read_line(text: [u8], line: Int) -> Segment? {
  var at = text.skip(0, separators)
  if is_line_end(text, at) { return none }
  var numbers = [0; 4]
  for edit number in numbers {
    number = millimeters.read(text, edit at) catch e {
      fail match e {
        :malformed => Problem.not_a_segment
        :out_of_range => Problem.out_of_range
      }
    }

    if not is_line_end(text, at) and not separators.has(text[at]) { fail Problem.not_a_segment }
    while at < text.size and separators.has(text[at]) { at += 1 }
  }

  if not is_line_end(text, at) { fail Problem.not_a_segment }
  [x1, y1, x2, y2] = numbers
  Segment { from: Point { x: x1, y: y1 }, to: Point { x: x2, y: y2 }, line }
}

fn is_line_end(text: [u8], at: Int) -> Bool { at == text.size or text[at] == '#' }

test "comments, blank lines, commas and CR LF are accepted, and lines keep their numbers" {
  input = concat([byte_order_mark, "# a sign\r\n\n 0 0\t1 2\r\n1,2, -3,4# last"])
  corner = Point { x: 1_000_000, y: 2_000_000 }
  expect read(input, each(0..40)) == [
    Segment { from: Point { x: 0, y: 0 }, to: corner, line: 3 },
    Segment { from: corner, to: Point { x: -3_000_000, y: 4_000_000 }, line: 4 },
  ]
}

test "the first bad line is the one that's reported" {
  bad = each(
    "1 2 3",
    "1 2 3 4 5",
    "1 2 3 x",
    "1 2 3-4",
    "1 2 3 4x",
    "1 2 # 3 4",
    "1 2 3 4\r5 6 7 8",
  )
  expect read("0 0 1 1\n{bad}\n0 0 1 1e9\n", each(1, 100)) fails BadLine {
    line: 2,
    problem: :not_a_segment,
  }
}

expect read("0 0 1 1e9") fails BadLine { line: 1, problem: :out_of_range }
expect read("").is_empty()

test "damaged input is read or refused, without a panic" (position: u8, byte: u8) {
  var input = copy "-1.5,2e-1 3 4 # note\r\n5 6 7 8".bytes
  input[Int(position) % input.size] = byte
  _ = read(input, 4) catch _ { return }
}
