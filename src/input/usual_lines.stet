// Reads the lines that exporters usually write, with a few vector instructions each. Such a line is
// short, and has four numbers with no exponent and up to six digits on each side of the point. It's
// up to artwork.stet to read or refuse any other.
//
// Most lines of a file differ only in their digits. So the first line of each form is looked at a
// byte at a time, to note where its digits are, and the rest only have to match that form.
import masks
import splitmix
import ../sheet/records { Ends, Rows }

pub const separators = ascii_set(" \t\r,")
const digits = ascii_set("0123456789")

// A line is looked at in one piece of this size.
const line_size = 64

// The whole millimeters of each number, and then the fractions, are lined up in words of this size.
const word_size = 8
const max_digits = 6

const hash_bits = 12

// Where a line starts, and its number.
pub data Place { at: Size, line: Size }

type Digit = u8 where it <= 9
type Pair = i16 where 0 <= it <= 99
type Group = i32 where 0 <= it <= 9999
type Part = i32 where 0 <= it <= 999_999

data Form {
  // A bit for each byte of the line that isn't a digit, including its line feed.
  stops: u64 = u64.max_value(),
  // What those bytes are. With these defaults, no line matches.
  template: [u8; line_size] = ['0'; line_size],
  // For each lined-up digit, where it is in the line, and its limit: 9, or 0 if there's none.
  picks: [u8; line_size] = [0; line_size],
  limits: [Digit; line_size] = [0; line_size],
  signs: [Int; 4] = [1; 4],
}

// The forms that have been seen, and their positions by the hash of their stops.
pub type Reader { forms: List<Form>, positions: [u8; 1 << hash_bits] }

pub fn Reader.new() -> Reader { Reader { forms: [Form {}], positions: [0; 1 << hash_bits] } }

// Reads lines for as long as they're usual, and returns the place of the first that it didn't read.
pub fn Reader.read(edit self, text: [u8], start: Place, edit rows: Rows) -> Place {
  var place = start
  loop {
    place = @read_known(text, place, edit rows)
    if place.at > text.size - line_size { return place }
    form = form_of(text[place.at..place.at + line_size]) else return place
    if @forms.size > u8.max_value() { self = Reader.new() }
    @positions[hash(form.stops)] = u8(@forms.size)
    @forms.push(form)
  }
}

inline fn hash(stops: u64) -> Int { Int((stops *% splitmix.increment) >> (64 - hash_bits)) }

simd fn Reader.read_known(self, text: [u8], start: Place, edit rows: Rows) -> Place {
  var at = start.at, line = start.line
  while at <= text.size - line_size {
    window = text[at..at + line_size]
    feeds = masks.bitmask_x64(k => window[k] == '\n')
    stops = masks.bitmask_x64(k => window[k] -% '0' > 9) & (feeds ^ (feeds -% 1))
    form = @forms[@positions[hash(stops)]]
    if form.stops != stops or masks.bitmask_x64(k => window[k] != form.template[k]) & stops != 0 {
      break
    }

    rows.push(form.numbers(window), line)
    at += masks.first_set_bit(feeds) + 1
    line += 1
  }

  Place { at, line }
}

// In nanometers.
inline fn Form.numbers(self, window: [u8]) -> Ends {
  require window.size == line_size

  var line = [u8(0); line_size], lined_up: [Digit; line_size] = [0; line_size]
  for k in 0..line_size { line[k] = window[k] -% '0' }
  for k in 0..line_size { lined_up[k] = min(line[Int(@picks[k] & 63)], @limits[k]) }
  var pairs: [Pair; 32] = [0; 32], groups: [Group; 16] = [0; 16]
  var parts: [Part; 8] = [0; 8], numbers: Ends = [0; 4]
  for k in 0..32 { pairs[k] = i16(lined_up[2 * k]) * 10 + lined_up[2 * k + 1] }
  for k in 0..16 { groups[k] = i32(pairs[2 * k]) * 100 + pairs[2 * k + 1] }

  // A word starts with two zeros, so its first pair can be left out.
  for k in 0..8 {
    parts[k] = i32(pairs[4 * k + 1]) * 10_000 + groups[2 * k + 1]
  }

  for n in 0..4 {
    size = Int(parts[n]) * 1_000_000 + parts[4 + n]
    numbers[n] = if @signs[n] < 0 { -size } else { size }
  }

  numbers
}

// Returns none unless the text starts with a usual line.
fn form_of(text: [u8]) -> Form? {
  require text.size == line_size

  line = text[..try text.find('\n')]
  var form = Form { stops: 0 }, at = 0
  for n in 0..4 {
    start = line.skip(at, separators)
    if n > 0 and start == at { return none }
    at = try form.add_number(n, line, start)
  }

  if line.skip(at, separators) < line.size { return none }
  form.template.copy_from(text)
  for k in 0..=line.size { form.stops |= u64(not text[k].is_digit()) << k }
  form
}

// Returns where the number ends.
fn Form.add_number(edit self, n: Int, line: [u8], start: Size) -> Size? {
  sign = try line.get(start)
  first = start + Int(sign is '-' | '+')
  point = line.skip(first, digits)
  has_point = line.get(point) is some('.')
  end = if has_point { line.skip(point + 1, digits) } else { point }
  (wholes, places) = (point - first, end - point - Int(has_point))
  if max(wholes, places) > max_digits or wholes + places == 0 { return none }
  @signs[n] = if sign == '-' { -1 } else { 1 }
  @line_up(first, wholes, word_size * (n + 1) - wholes)
  @line_up(point + 1, places, word_size * (n + 5) - max_digits)
  end
}

fn Form.line_up(edit self, from: Size, count: Size, to: Size) {
  for k in 0..count { (@picks[to + k], @limits[to + k]) = (u8(from + k), 9) }
}
