// Packs segments into as few bits as their numbers need. A scrap of lettering takes about 12 bytes,
// where a Segment takes 40.
import cpu/simd512
import ../geometry/geometry { Coordinate, Point, Segment, max_coordinate }

// A record is read through a window of this size, which its last field's load fits in.
const window_size = 40

// Coordinates are counted in units of 10^zeros nanometers, since few files use all six places.
type Zeros = Int where 0 <= it <= 6

// How many segments the unit is guessed from.
const sample_size = 16

// Ranges that spare a record's arithmetic its guards. No distance on the sheet needs over 42 bits.
type Bits = Int where 0 <= it < 1 << 42
type Low = Int where -(1 << 56) <= it <= 1 << 56
type Unit = Int where 1 <= it <= 1_000_000

// One number of a record. It's stored as its distance above `low`, from bit `shift` of byte `at`.
data Field { low: Low, mask: Bits, at: u8 where it <= window_size - 8, shift: u8 where it < 64 }

inline fn Field.bits(self, record: [u8]) -> Bits {
  require record.size == window_size

  Int((record.load_le64(@at) >> @shift) & u64(@mask))
}

// A segment's x1, y1, x2 and y2.
pub type Ends = [Coordinate; 4]

// Segments that are waiting to be packed.
pub data Rows { ends: List<Ends> = [], lines: List<Size> = [] }

pub inline fn Rows.push(edit self, ends: Ends, line: Size) {
  @ends.push(ends)
  @lines.push(line)
}

pub spec fn Rows.segments(self) -> [Segment] {
  range_list(0, min(@ends.size, @lines.size)).map(n => segment_with(@ends[n], @lines[n]))
}

inline fn segment_with(ends: Ends, line: Size) -> Segment {
  Segment { from: Point { x: ends[0], y: ends[1] }, to: Point { x: ends[2], y: ends[3] }, line }
}

// The lengths that a record holds, in the order of its fields. The line comes last.
inline fn lengths_of(ends: Ends) -> [Int; 4] {
  [ends[0], ends[1], ends[2] - ends[0], ends[3] - ends[1]]
}

pub spec fn on_line(segment: Segment, line: Int) -> Segment {
  Segment { ..segment, line: line.clamp(Int.min_value(), Int.max_value()) }
}

pub type Records { bytes: List<u8>, record_size: u8, unit: Unit, fields: [Field; 5] }

pub inline fn Records.segment(self, index: u32) -> Segment {
  claim result == @stored(index)

  at = Int(index) * @record_size
  record = @bytes[at..at + window_size]
  x = @fields[0].low + @fields[0].bits(record) * @unit
  y = @fields[1].low + @fields[1].bits(record) * @unit
  dx = @fields[2].low + @fields[2].bits(record) * @unit
  dy = @fields[3].low + @fields[3].bits(record) * @unit
  line = @fields[4].low + @fields[4].bits(record)
  Segment { from: Point { x, y }, to: Point { x: x + dx, y: y + dy }, line }
}

// The same, except that it has some value where `segment` would panic.
pub spec fn Records.stored(self, index: Int) -> Segment {
  opaque
  (x, y) = (@length(index, @fields[0]), @length(index, @fields[1]))
  Segment {
    from: nearest_point(x, y),
    to: nearest_point(x + @length(index, @fields[2]), y + @length(index, @fields[3])),
    line: @fields[4].low + @bits(index, @fields[4]),
  }
}

spec fn Records.length(self, index: Int, field: Field) -> Int {
  field.low + @bits(index, field) * @unit
}

spec fn Records.bits(self, index: Int, field: Field) -> Bits {
  at = index * @record_size
  if 0 <= at <= @bytes.size - window_size { field.bits(@bytes[at..at + window_size]) } else { 0 }
}

spec fn nearest_point(x: Int, y: Int) -> Point {
  Point { x: x.clamp(-max_coordinate, max_coordinate), y: y.clamp(-max_coordinate, max_coordinate) }
}

pub inline fn Records.prefetch(self, index: u32) {
  at = Int(index) * @record_size
  @bytes.prefetch(at)
  @bytes.prefetch(at + @record_size - 1)
}

pub fn Records.skip_lines(edit self, count: Size) {
  claim every index: Int {
    @stored(index) == on_line((old self).stored(index), (old self).stored(index).line + count)
  }

  @fields[4].low += count
}

// Whether each row is read back unchanged from its place. So nothing has to be proved of packing.
pub simd fn Records.give_back(self, rows: Rows, places: [u32]) -> Bool {
  require rows.ends.size == places.size, rows.lines.size == places.size
  claim if result {
    every position, place in places {
      place < places.size
        and @stored(place) == segment_with(rows.ends[position], rows.lines[position])
    }
  }

  Rows { ends, lines } = rows
  for position, place in places {
    if place >= places.size or @segment(place) != segment_with(ends[position], lines[position]) {
      return false
    }
  }

  true
}

pub fn Records.new(rows: Rows, places: [u32]) -> Records {
  (low, high) = limits_of(rows)
  var zeros = guess_zeros(rows.ends.first_items(sample_size))
  loop {
    var records = Records.blank(low, high, zeros, places.size)
    if records.pack(rows, places, zeros) { return records }
    zeros -= 1
  }
}

simd fn limits_of(rows: Rows) -> ([Int; 5], [Int; 5]) {
  var low = lengths_of(rows.ends.first() else return ([0; 5], [0; 5])), high = copy low
  for ends in rows.ends {
    lengths = lengths_of(ends)
    for k in 0..4 {
      (low[k], high[k]) = (min(low[k], lengths[k]), max(high[k], lengths[k]))
    }
  }

  (
    [low[0], low[1], low[2], low[3], rows.lines[0]],
    [high[0], high[1], high[2], high[3], rows.lines[rows.lines.size - 1]],
  )
}

fn guess_zeros(sample: [Ends]) -> Zeros {
  var zeros = 6
  for ends in sample {
    for number in ends {
      while number % 10.pow(zeros) != 0 { zeros -= 1 }
    }
  }

  zeros
}

fn Records.blank(low: [Int; 5], high: [Int; 5], zeros: Zeros, size: Size) -> Records {
  unit = 10.pow(zeros)
  widths = List.filled_by(5, k => ((high[k] - low[k]) / if k < 4 { unit } else { 1 }).bit_width())
  record_size = max(widths.sum().ceil_div(8), 8)
  var fields = [Field { low: 0, mask: 0, at: 0, shift: 0 }; 5], start = 0
  for k, width in widths {
    // No load passes the end of the record, where it could miss the cache.
    at = min(start / 8, record_size - 8)
    shift = if width == 0 { 0 } else { start - 8 * at }
    fields[k] = Field { low: low[k], mask: (1 << width) - 1, at: u8(at), shift: u8(shift) }
    start += width
  }

  bytes = List.filled(size * record_size + window_size, u8(0))
  Records { bytes, record_size: u8(record_size), unit, fields }
}

// Multiplying by this undoes a multiplication by 5, modulo 2^64.
const inverse_of_five: u64 = 0xcccc_cccc_cccc_cccd

// Dividing by the unit takes a multiplication and a rotation. If there's a remainder, that gives at
// least 2^64 / 10^6, which is more than any distance on the sheet.
const max_quotient_bits = 42

// Returns false if the unit turns out to be too coarse. The records are filled eight bytes at a
// time, from the back, since their last eight may spill into the start of the next record.
fn Records.pack(edit self, rows: Rows, places: [u32], zeros: Zeros) -> Bool {
  var words = List.filled(places.size, u64(0))
  for word in reverse 0..Int(@record_size).ceil_div(8) {
    if not fill_words(rows, @fields, zeros, 64 * word, edit words) { return false }
    scatter(words, places, @record_size, edit @bytes[8 * word..])
  }

  true
}

fn scatter(words: [u64], places: [u32], record_size: u8, edit records: [u8]) {
  require words.size == places.size

  for position, place in places {
    records.store_le64(Int(place) * record_size, words[position])
  }
}

// Works out 64 bits of each row's record, from bit `first` on. Returns false if some length isn't a
// whole number of units.
simd fn fill_words(
  rows: Rows,
  fields: [Field; 5],
  zeros: Zeros,
  first: Size,
  edit words: [u64],
) -> Bool {
  require rows.ends.size == words.size, rows.lines.size == words.size

  simd512.enable()
  var inverse: u64 = 1, all_bits: u64 = 0
  for _ in 0..zeros { inverse = inverse *% inverse_of_five }
  Rows { ends, lines } = rows
  var moves = [Move.of(fields[0], first); 5]
  for k in 1..5 { moves[k] = Move.of(fields[k], first) }
  for position in 0..words.size {
    (x1, y1) = (ends[position][0], ends[position][1])
    (x2, y2) = (ends[position][2], ends[position][3])
    x = units_in(x1 - moves[0].low, inverse, zeros)
    y = units_in(y1 - moves[1].low, inverse, zeros)
    dx = units_in(x2 - x1 - moves[2].low, inverse, zeros)
    dy = units_in(y2 - y1 - moves[3].low, inverse, zeros)
    line = units_in(lines[position] - moves[4].low, 1, 0)
    all_bits |= x | y | dx | dy | line
    words[position] = moves[0].apply(x)
      | moves[1].apply(y)
      | moves[2].apply(dx)
      | moves[3].apply(dy)
      | moves[4].apply(line)
  }

  all_bits >> max_quotient_bits == 0
}

// A negative length is no whole number of units either.
inline fn units_in(length: Int, inverse: u64, zeros: Zeros) -> u64 {
  (u64.wrap(length) *% inverse).rotate_right(zeros)
}

// Moves a field's bits to their place in one word of a record. `keep` is 0 if they're outside it.
data Move { low: Low, left: Shift, right: Shift, keep: u64 }

type Shift = Int where 0 <= it < 64

fn Move.of(field: Field, first: Size) -> Move {
  offset = 8 * Int(field.at) + field.shift - first
  if offset.abs() >= 64 { return Move { low: field.low, left: 0, right: 0, keep: 0 } }
  Move { low: field.low, left: max(offset, 0), right: max(-offset, 0), keep: u64.max_value() }
}

inline fn Move.apply(self, bits: u64) -> u64 { ((bits <<% @left) >> @right) & @keep }
