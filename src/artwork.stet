// Reads the input: a segment on each line, as `x1 y1 x2 y2` in millimeters.
import parallel
import ./geometry { Point, Segment }
import ./millimeters
import ./pages { Page }
import ./sheet { Sheet }
import ./tiles { Tiles }
import ./usual_lines { Place }

const separators = ascii_set(" \t\r,")
const byte_order_mark: [u8] = [0xef, 0xbb, 0xbf]

pub data BadLine { line: Int, problem: Problem }

pub table Problem | message: Str {
  not_a_segment   | "expected four numbers, x1 y1 x2 y2"
  out_of_range    | "a coordinate is more than 1000000 mm from zero"
}

// Some whole lines of the input, which one core reads.
type Block { text: [u8], first_line: Int }

// Fails with the first bad line. The result doesn't depend on `block_size`.
pub fn read(input: [u8], tiles: Tiles, block_size: Size = 1 << 19) -> Sheet {
  text = input.strip_prefix(byte_order_mark) else input
  Sheet.new(
    parallel.map(blocks(text, block_size), block => Page.new(read_block(block), tiles)),
    tiles,
  )
}

fn blocks(text: [u8], block_size: Size) -> List<Block> {
  var found = List<Block>(), start = 0, first_line = 1
  while start < text.size {
    middle = min(start + block_size, text.size)
    end = min(middle + text[middle..].find_or_end('\n') + 1, text.size)
    found.push(Block { text: text[start..end], first_line })
    first_line += text[start..end].count(byte => byte == '\n')
    start = end
  }

  found
}

fn read_block(block: Block) -> List<Segment> {
  text = block.text
  var segments = List<Segment>(), place = Place { at: 0, line: block.first_line }
  while place.at < text.size {
    Place { at, line } = usual_lines.read(text, place, edit segments)
    end = at + text[at..].find_or_end('\n')
    segment = read_line(text[at..end], line) catch problem { fail BadLine { line, problem } }
    if segment is some(found) { segments.push(found) }
    place = Place { at: end + 1, line: line + 1 }
  }

  segments
}

// Returns none for a line that's blank or only a comment.
fn read_line(text: [u8], line: Int) -> Segment? {
  var at = text.skip(0, separators)
  if is_line_end(text, at) { return none }
  var numbers = [0; 4]
  for edit number in numbers {
    number = millimeters.read(text, edit at) catch e {
      fail match e {
        :malformed => Problem.not_a_segment
        :out_of_range => Problem.out_of_range
      }
    }

    if not is_line_end(text, at) and not separators.has(text[at]) { fail Problem.not_a_segment }
    while at < text.size and separators.has(text[at]) { at += 1 }
  }

  if not is_line_end(text, at) { fail Problem.not_a_segment }
  [x1, y1, x2, y2] = numbers
  Segment { from: Point { x: x1, y: y1 }, to: Point { x: x2, y: y2 }, line }
}

fn is_line_end(text: [u8], at: Int) -> Bool { at == text.size or text[at] == '#' }
