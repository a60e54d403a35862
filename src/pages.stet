// Packs some thousands of segments into as few bits as their numbers need, sorted by bin. A scrap
// of lettering takes about 12 bytes, where a Segment takes 40.
import cpu/simd512
import ./geometry { Coordinate, Point, Segment }
import ./tiles { Bin, Tiles, bin_count }

// A record is read through a window of this size, which its last field's load fits in.
const window_size = 40

// Coordinates are counted in units of 10^zeros nanometers, since few files use all six places.
type Zeros = Int where 0 <= it <= 6

// How many segments the unit is guessed from.
const sample_size = 16

// Ranges that spare a record's arithmetic its guards. No distance on the sheet needs over 42 bits.
type Bits = Int where 0 <= it < 1 << 42
type Low = Int where -(1 << 56) <= it <= 1 << 56
type Unit = Int where 1 <= it <= 1_000_000

// One number of a record. It's stored as its distance above `low`, from bit `shift` of byte `at`.
data Field { low: Low, mask: Bits, at: u8 where it <= window_size - 8, shift: u8 where it < 64 }

inline fn Field.bits(self, record: [u8]) -> Bits {
  require record.size == window_size

  Int((record.load_le64(@at) >> @shift) & u64(@mask))
}

// A segment's x1, y1, x2 and y2.
pub type Ends = [Coordinate; 4]

// Segments that are waiting to be packed.
pub data Rows { ends: List<Ends> = [], lines: List<Size> = [] }

pub inline fn Rows.push(edit self, ends: Ends, line: Size) {
  @ends.push(ends)
  @lines.push(line)
}

// The lengths that a record holds, in the order of its fields. The line comes last.
inline fn lengths_of(ends: Ends) -> [Int; 4] {
  [ends[0], ends[1], ends[2] - ends[0], ends[3] - ends[1]]
}

// A segment whose `to` is outside the tile of its `from`. `bin` is the one that it reaches into.
pub data Visitor { index: u32, bin: u16 }

pub type Page {
  records: List<u8>,
  record_size: u8,
  unit: Unit,
  fields: [Field; 5],
  // The segments whose `from` is in bin b are those from starts[b] up to starts[b + 1], in the
  // order that they were given.
  starts: List<u32>,
  pub readonly size: Size,
  visitors: List<Visitor>,
}

// The rows have to be in the order of their lines.
pub fn Page.new(rows: Rows, tiles: Tiles) -> Page {
  (low, high) = limits_of(rows)
  (starts, places, visitors) = sort_into_bins(rows.ends, tiles)
  var zeros = guess_zeros(rows.ends.first_items(sample_size))
  loop {
    var page = Page.blank(low, high, zeros, places.size)
    if page.pack(rows, places, zeros) {
      (page.starts, page.visitors) = (starts, visitors)
      return page
    }

    zeros -= 1
  }
}

pub inline fn Page.segment(self, index: u32) -> Segment {
  at = Int(index) * @record_size
  record = @records[at..at + window_size]
  x = @fields[0].low + @fields[0].bits(record) * @unit
  y = @fields[1].low + @fields[1].bits(record) * @unit
  dx = @fields[2].low + @fields[2].bits(record) * @unit
  dy = @fields[3].low + @fields[3].bits(record) * @unit
  line = @fields[4].low + @fields[4].bits(record)
  Segment { from: Point { x, y }, to: Point { x: x + dx, y: y + dy }, line }
}

pub inline fn Page.prefetch(self, index: u32) {
  at = Int(index) * @record_size
  @records.prefetch(at)
  @records.prefetch(at + @record_size - 1)
}

// Where the bin's segments start and end.
pub inline fn Page.bin(self, bin: Bin) -> (Size, Size) { (@starts[bin], @starts[bin + 1]) }

pub fn Page.take_visitors(edit self) -> List<Visitor> { @visitors.take() }

// Moves every segment that many lines down the input.
pub fn Page.skip_lines(edit self, count: Size) { @fields[4].low += count }

simd fn limits_of(rows: Rows) -> ([Int; 5], [Int; 5]) {
  var low = lengths_of(rows.ends.first() else return ([0; 5], [0; 5])), high = copy low
  for ends in rows.ends {
    lengths = lengths_of(ends)
    for k in 0..4 {
      (low[k], high[k]) = (min(low[k], lengths[k]), max(high[k], lengths[k]))
    }
  }

  (
    [low[0], low[1], low[2], low[3], rows.lines[0]],
    [high[0], high[1], high[2], high[3], rows.lines[rows.lines.size - 1]],
  )
}

// Returns where each bin starts, each row's index in the page, and the visitors.
simd fn sort_into_bins(rows: [Ends], tiles: Tiles) -> (List<u32>, List<u32>, List<Visitor>) {
  // Each row's key is twice its bin, plus one for a visitor.
  keys = rows.map(([x1, y1, x2, y2]) => {
    tile = tiles.tile_at(x1, y1)
    u16(2 * tile.bin() + Int(tile != tiles.tile_at(x2, y2)))
  })

  var starts = List.filled(bin_count + 1, u32(0)), visitors = List<Visitor>()
  for key in keys { starts[key / 2 + 1] += 1 }
  for bin in 0..bin_count { starts[bin + 1] += starts[bin] }
  var next = copy starts, places = List.filled(keys.size, u32(0))
  for position, key in keys {
    place = next[key / 2]
    (places[position], next[key / 2]) = (place, place + 1)
    if key % 2 == 1 {
      bin = tiles.tile_at(rows[position][2], rows[position][3]).bin()
      visitors.push(Visitor { index: place, bin: u16(bin) })
    }
  }

  (starts, places, visitors)
}

fn guess_zeros(sample: [Ends]) -> Zeros {
  var zeros = 6
  for ends in sample {
    for number in ends {
      while number % 10.pow(zeros) != 0 { zeros -= 1 }
    }
  }

  zeros
}

fn Page.blank(low: [Int; 5], high: [Int; 5], zeros: Zeros, size: Size) -> Page {
  unit = 10.pow(zeros)
  widths = List.filled_by(5, k => ((high[k] - low[k]) / if k < 4 { unit } else { 1 }).bit_width())
  record_size = max(widths.sum().ceil_div(8), 8)
  var fields = [Field { low: 0, mask: 0, at: 0, shift: 0 }; 5], start = 0
  for k, width in widths {
    // No load passes the end of the record, where it could miss the cache.
    at = min(start / 8, record_size - 8)
    shift = if width == 0 { 0 } else { start - 8 * at }
    fields[k] = Field { low: low[k], mask: (1 << width) - 1, at: u8(at), shift: u8(shift) }
    start += width
  }

  records = List.filled(size * record_size + window_size, u8(0))
  Page { records, record_size: u8(record_size), unit, fields, starts: [], size, visitors: [] }
}

// Multiplying by this undoes a multiplication by 5, modulo 2^64.
const inverse_of_five: u64 = 0xcccc_cccc_cccc_cccd

// Dividing by the unit takes a multiplication and a rotation. If there's a remainder, that gives at
// least 2^64 / 10^6, which is more than any distance on the sheet.
const max_quotient_bits = 42

// Returns false if the unit turns out to be too coarse. The records are filled eight bytes at a
// time, from the back, since their last eight may spill into the start of the next record.
fn Page.pack(edit self, rows: Rows, places: [u32], zeros: Zeros) -> Bool {
  var words = List.filled(places.size, u64(0))
  for word in reverse 0..Int(@record_size).ceil_div(8) {
    if not fill_words(rows, @fields, zeros, 64 * word, edit words) { return false }
    scatter(words, places, @record_size, edit @records[8 * word..])
  }

  true
}

fn scatter(words: [u64], places: [u32], record_size: u8, edit records: [u8]) {
  require words.size == places.size

  for position, place in places {
    records.store_le64(Int(place) * record_size, words[position])
  }
}

// Works out 64 bits of each row's record, from bit `first` on. Returns false if some length isn't a
// whole number of units.
simd fn fill_words(
  rows: Rows,
  fields: [Field; 5],
  zeros: Zeros,
  first: Size,
  edit words: [u64],
) -> Bool {
  require rows.ends.size == words.size, rows.lines.size == words.size

  simd512.enable()
  var inverse: u64 = 1, all_bits: u64 = 0
  for _ in 0..zeros { inverse = inverse *% inverse_of_five }
  Rows { ends, lines } = rows
  var moves = [Move.of(fields[0], first); 5]
  for k in 1..5 { moves[k] = Move.of(fields[k], first) }
  for position in 0..words.size {
    (x1, y1) = (ends[position][0], ends[position][1])
    (x2, y2) = (ends[position][2], ends[position][3])
    x = units_in(x1 - moves[0].low, inverse, zeros)
    y = units_in(y1 - moves[1].low, inverse, zeros)
    dx = units_in(x2 - x1 - moves[2].low, inverse, zeros)
    dy = units_in(y2 - y1 - moves[3].low, inverse, zeros)
    line = units_in(lines[position] - moves[4].low, 1, 0)
    all_bits |= x | y | dx | dy | line
    words[position] = moves[0].apply(x)
      | moves[1].apply(y)
      | moves[2].apply(dx)
      | moves[3].apply(dy)
      | moves[4].apply(line)
  }

  all_bits >> max_quotient_bits == 0
}

// A negative length is no whole number of units either.
inline fn units_in(length: Int, inverse: u64, zeros: Zeros) -> u64 {
  (u64.wrap(length) *% inverse).rotate_right(zeros)
}

// Moves a field's bits to their place in one word of a record. `keep` is 0 if they're outside it.
data Move { low: Low, left: Shift, right: Shift, keep: u64 }

type Shift = Int where 0 <= it < 64

fn Move.of(field: Field, first: Size) -> Move {
  offset = 8 * Int(field.at) + field.shift - first
  if offset.abs() >= 64 { return Move { low: field.low, left: 0, right: 0, keep: 0 } }
  Move { low: field.low, left: max(offset, 0), right: max(-offset, 0), keep: u64.max_value() }
}

inline fn Move.apply(self, bits: u64) -> u64 { ((bits <<% @left) >> @right) & @keep }
