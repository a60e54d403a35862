// Reads the lines that exporters usually write, without a loop over their bytes. Such a line has
// four numbers with up to six digits on each side of the point, one separator between each two, and
// nothing else. It's up to artwork.stet to read or refuse any other.
import masks
import ./geometry { Point, Segment }

// A line is looked at in one piece of this size, and the last number's load may pass its end.
const window_size = 64
const margin = 16

const digit_values: u64 = 0x0f0f_0f0f_0f0f_0f0f

// Where a line starts, and its number.
pub data Place { at: Size, line: Int }

// Reads lines for as long as they're usual, and returns the place of the first that it didn't read.
pub simd fn read(text: [u8], start: Place, edit segments: List<Segment>) -> Place {
  var at = start.at, line = start.line
  while at <= text.size - window_size - margin {
    window = text[at..at + window_size + margin]
    size = masks.first_set_bit(masks.bitmask_x64(k => window[k] == '\n'))
    var stops = masks.bitmask_x64(k => window[k] -% '0' > 9)
    (x1, end1) = number(window, 0, edit stops) else break
    (y1, end2) = number(window, end1 + 1, edit stops) else break
    (x2, end3) = number(window, end2 + 1, edit stops) else break
    (y2, end4) = number(window, end3 + 1, edit stops) else break
    is_usual = is_separator(window[end1])
      and is_separator(window[end2])
      and is_separator(window[end3])
      and size < window_size
      and (end4 == size or (end4 + 1 == size and window[end4] == '\r'))
    if not is_usual { break }
    segments.push(Segment { from: Point { x: x1, y: y1 }, to: Point { x: x2, y: y2 }, line })
    at += size + 1
    line += 1
  }

  Place { at, line }
}

inline fn is_separator(byte: u8) -> Bool { byte == ' ' or byte == ',' or byte == '\t' }

type Column = Int where 0 <= it <= window_size

// Returns the number at `start` in nanometers, and where it ends. `stops` has a bit for each byte
// from `start` on that isn't a digit, and loses those up to and including the end.
inline fn number(window: [u8], start: Int, edit stops: u64) -> (Int, Column)? {
  require window.size == window_size + margin, 0 <= start <= window_size + 1

  is_negative = window[start] == '-'
  stops &= stops -% u64(is_negative)
  first = start + Int(is_negative)
  point = next_stop(edit stops)
  if not (1 <= point - first <= 6) { return none }
  var size = value_of(window.load_le64(first) <<% (64 - 8 * (point - first))) * 1_000_000
  var end = point
  if window[point] == '.' {
    end = next_stop(edit stops)
    places = end - point - 1
    if not (1 <= places <= 6) { return none }

    // This leaves the digits where the first of six places would be.
    size += value_of((window.load_le64(point + 1) <<% (64 - 8 * places)) >> (48 - 8 * places))
  }

  (if is_negative { -size } else { size }, end)
}

inline fn next_stop(edit stops: u64) -> Column {
  stop = masks.first_set_bit(stops)
  stops = masks.clear_first_set_bit(stops)
  stop
}

// The number that eight digits make, with the first in the lowest byte. A byte of 0 counts as '0'.
// Each step multiplies every other group by its weight and adds its neighbor.
inline fn value_of(digits: u64) -> Int {
  pairs = (((digits & digit_values) *% (10 * (1 << 8) + 1)) >> 8) & 0x00ff_00ff_00ff_00ff
  fours = ((pairs *% (100 * (1 << 16) + 1)) >> 16) & 0x0000_ffff_0000_ffff
  Int((fours *% (10_000 * (1 << 32) + 1)) >> 32)
}
