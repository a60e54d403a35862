// Reads the input: a segment on each line, as `x1 y1 x2 y2` in millimeters.
import ../geometry/geometry { Segment }
import ../geometry/millimeters
import ../sheet/pages { Page, moved_down }
import ../sheet/records { Ends, Rows }
import ../sheet/sheet { Sheet, input_of }
import ../sheet/tiles { Tiles }
import ./usual_lines { Place, separators }

const byte_order_mark: [u8] = [0xef, 0xbb, 0xbf]
const usual_line_size = 32

pub data BadLine { line: Int, problem: Problem }

pub table Problem | message: Str {
  not_a_segment   | "expected four numbers, x1 y1 x2 y2"
  out_of_range    | "a coordinate is more than 1000000 mm from zero"
  lone_cr         | "a line ends in CR alone, and not in LF or CR LF"
}

// Some whole lines of the input, which one core has read. They're numbered from 1.
pub type Block = read(page: Page, lines: Size) | refused(BadLine)

pub fn read_block(text: [u8], tiles: Tiles, is_first: Bool) -> Block {
  var rows = Rows {}
  rows.ends.reserve(text.size / usual_line_size)
  rows.lines.reserve(text.size / usual_line_size)
  body = if is_first { text.strip_prefix(byte_order_mark) else text } else { text }
  lines = read_lines(body, edit rows) catch bad { return :refused(bad) }
  :read(Page.new(rows, tiles), lines)
}

// The blocks' segments, with their lines counted from the start of the first block.
spec fn numbered(blocks: [Block]) -> [Segment] {
  last = blocks.last() else return []
  before = blocks[..blocks.size - 1]
  numbered(before)
    + if last is :read(page, _) { moved_down(page.input, line_count(before)) } else { [] }
}

spec fn line_count(blocks: [Block]) -> Int {
  blocks.sum(block => if block is :read(_, lines) { lines } else { 0 })
}

// Puts the blocks together, or fails with the first bad line.
pub fn gather(take blocks: List<Block>, tiles: Tiles) -> Sheet {
  claim fails == (old blocks).any(block => block is :refused(_))
  claim if succeeds {
    result.input() == numbered(old blocks) and result.tiles == tiles
  }

  var pages = List<Page>(), earlier_lines = 0
  for number, block in take blocks {
    invariant earlier_lines == line_count((old blocks)[..number])
    invariant input_of(pages) == numbered((old blocks)[..number])

    match take block {
      :refused(bad) => fail BadLine { ..bad, line: earlier_lines + bad.line }
      :read(page, lines) => {
        pages.push(page)
        pages[pages.size - 1].skip_lines(earlier_lines)
        earlier_lines += lines
      }
    }
  }

  Sheet.new(pages, tiles)
}

// Returns how many lines there were.
fn read_lines(text: [u8], edit rows: Rows) -> Size {
  var place = Place { at: 0, line: 1 }, usual = usual_lines.Reader.new()
  while place.at < text.size {
    Place { at, line } = usual.read(text, place, edit rows)
    if at == text.size { return line - 1 }
    end = at + text[at..].find_or_end('\n')
    ends = read_line(text[at..end]) catch problem { fail BadLine { line, problem } }
    if ends is some(found) { rows.push(found, line) }
    place = Place { at: end + 1, line: line + 1 }
  }

  place.line - 1
}

// Returns none for a line that's blank or only a comment.
fn read_line(text: [u8]) -> Ends? {
  var at = text.skip(0, separators)
  if is_line_end(text, at) {
    check_comment(text[at..])
    return none
  }

  var numbers: Ends = [0; 4]
  for edit number in numbers {
    number = millimeters.read(text, edit at) catch e {
      fail match e {
        :malformed => Problem.not_a_segment
        :out_of_range => Problem.out_of_range
      }
    }

    if not is_line_end(text, at) and not separators.has(text[at]) { fail Problem.not_a_segment }
    while at < text.size and separators.has(text[at]) { at += 1 }
  }

  if not is_line_end(text, at) { fail Problem.not_a_segment }
  check_comment(text[at..])
  numbers
}

// What follows a CR looks like another line, and may be a segment, so it mustn't be skipped.
fn check_comment(comment: [u8]) {
  if comment.trim_end().has('\r') { fail Problem.lone_cr }
}

fn is_line_end(text: [u8], at: Int) -> Bool { at == text.size or text[at] == '#' }
