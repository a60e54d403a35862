// Packs some thousands of segments into as few bits as their numbers need, sorted by bin. A scrap
// of lettering takes about 12 bytes, where a Segment takes 40.
import ./geometry { Point, Segment }
import ./tiles { Bin, Tiles, bin_count }

// A record is read through a window of this size, which its last field's load fits in.
const window_size = 40

// Coordinates are counted in units of 10^zeros nanometers, since few files use all six places.
type Zeros = Int where 0 <= it <= 6

// How many segments the unit is guessed from.
const sample_size = 16

// Ranges that spare a record's arithmetic its guards. No distance on the sheet needs over 42 bits.
type Bits = Int where 0 <= it < 1 << 42
type Low = Int where -(1 << 56) <= it <= 1 << 56
type Unit = Int where 1 <= it <= 1_000_000

// One number of a record. It's stored as its distance above `low`, from bit `shift` of byte `at`.
data Field { low: Low, mask: Bits, at: u8 where it <= window_size - 8, shift: u8 where it < 8 }

inline fn Field.bits(self, record: [u8]) -> Bits {
  require record.size == window_size

  Int((record.load_le64(@at) >> @shift) & u64(@mask))
}

// What a record holds, in the order of its fields.
inline fn numbers_of(segment: Segment) -> [Int; 5] {
  Segment { from, to, line } = segment
  [from.x, from.y, to.x - from.x, to.y - from.y, line]
}

// A segment whose `to` is outside the tile of its `from`. `bin` is the one that it reaches into.
pub data Visitor { index: u32, bin: u16 }

pub type Page {
  records: List<u8>,
  record_size: u8,
  unit: Unit,
  fields: [Field; 5],
  // The segments whose `from` is in bin b are those from starts[b] up to starts[b + 1], in the
  // order that they were given.
  starts: List<u32>,
  pub readonly size: Size,
  visitors: List<Visitor>,
}

pub fn Page.new(segments: [Segment], tiles: Tiles) -> Page {
  (low, high) = limits_of(segments)
  (starts, order) = sorted_by_bin(segments, tiles)
  var zeros = guess_zeros(segments.first_items(sample_size))
  loop {
    var page = Page.blank(low, high, zeros, segments.size)
    if page.pack(segments, order, zeros, tiles) {
      page.starts = starts
      return page
    }

    zeros -= 1
  }
}

pub inline fn Page.segment(self, index: u32) -> Segment {
  at = Int(index) * @record_size
  record = @records[at..at + window_size]
  x = @fields[0].low + @fields[0].bits(record) * @unit
  y = @fields[1].low + @fields[1].bits(record) * @unit
  dx = @fields[2].low + @fields[2].bits(record) * @unit
  dy = @fields[3].low + @fields[3].bits(record) * @unit
  line = @fields[4].low + @fields[4].bits(record)
  Segment { from: Point { x, y }, to: Point { x: x + dx, y: y + dy }, line }
}

pub inline fn Page.prefetch(self, index: u32) {
  at = Int(index) * @record_size
  @records.prefetch(at)
  @records.prefetch(at + @record_size - 1)
}

// Where the bin's segments start and end.
pub inline fn Page.bin(self, bin: Bin) -> (Size, Size) { (@starts[bin], @starts[bin + 1]) }

pub fn Page.take_visitors(edit self) -> List<Visitor> { @visitors.take() }

// Moves every segment that many lines down the input.
pub fn Page.skip_lines(edit self, count: Size) { @fields[4].low += count }

fn limits_of(segments: [Segment]) -> ([Int; 5], [Int; 5]) {
  var low = numbers_of(segments.first() else return ([0; 5], [0; 5])), high = low
  for segment in segments {
    numbers = numbers_of(segment)
    for k in 0..5 {
      (low[k], high[k]) = (min(low[k], numbers[k]), max(high[k], numbers[k]))
    }
  }

  (low, high)
}

// Returns where each bin starts, and the segments' positions in that order.
fn sorted_by_bin(segments: [Segment], tiles: Tiles) -> (List<u32>, List<u32>) {
  bins = segments.map(segment => u16(tiles.bin(segment.from)))
  var starts = List.filled(bin_count + 1, u32(0))
  for bin in bins { starts[bin + 1] += 1 }
  for bin in 0..bin_count { starts[bin + 1] += starts[bin] }
  var next = copy starts, order = List.filled(segments.size, u32(0))
  for position, bin in bins {
    order[next[bin]] = u32(position)
    next[bin] += 1
  }

  (starts, order)
}

fn guess_zeros(sample: [Segment]) -> Zeros {
  var zeros = 6
  for segment in sample {
    for number in numbers_of(segment)[..4] {
      while number % 10.pow(zeros) != 0 { zeros -= 1 }
    }
  }

  zeros
}

fn Page.blank(low: [Int; 5], high: [Int; 5], zeros: Zeros, size: Size) -> Page {
  unit = 10.pow(zeros)
  var fields = [Field { low: 0, mask: 0, at: 0, shift: 0 }; 5], start = 0
  for k in 0..5 {
    width = ((high[k] - low[k]) / if k < 4 { unit } else { 1 }).bit_width()
    fields[k] = Field {
      low: low[k],
      mask: (1 << width) - 1,
      at: u8(start / 8),
      shift: u8(start % 8),
    }

    start += width
  }

  record_size = start.ceil_div(8)
  records = List.filled(size * record_size + window_size, u8(0))
  Page { records, record_size: u8(record_size), unit, fields, starts: [], size, visitors: [] }
}

// Multiplying by this undoes a multiplication by 5, modulo 2^64.
const inverse_of_five: u64 = 0xcccc_cccc_cccc_cccd

// Dividing by the unit takes a multiplication and a rotation. If there's a remainder, that gives at
// least 2^64 / 10^6, which is more than any distance on the sheet.
const max_quotient_bits = 42

// Returns false if the unit turns out to be too coarse.
simd fn Page.pack(
  edit self,
  segments: [Segment],
  order: [u32],
  zeros: Zeros,
  tiles: Tiles,
) -> Bool {
  var inverse: u64 = 1, all_bits: u64 = 0
  for _ in 0..zeros { inverse = inverse *% inverse_of_five }
  fields = @fields
  for index, position in order {
    segment = segments[position]
    numbers = numbers_of(segment)
    at = index * @record_size
    edit record = @records[at..at + window_size]
    var pending: u64 = 0
    for k in 0..5 {
      var bits = u64(numbers[k] - fields[k].low)
      if k < 4 {
        bits = (bits *% inverse).rotate_right(zeros)
        all_bits |= bits
      }

      pending |= bits <<% fields[k].shift
      record.store_le64(fields[k].at, pending)
      if k < 4 { pending >>= (8 * (fields[k + 1].at -% fields[k].at)) & 63 }
    }

    if not tiles.are_together(segment.from, segment.to) {
      @visitors.push(Visitor { index: u32(index), bin: u16(tiles.bin(segment.to)) })
    }
  }

  all_bits >> max_quotient_bits == 0
}
