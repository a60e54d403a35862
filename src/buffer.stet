// Collects text for the output, and writes numbers into it three digits at a time.
import hint
import ./geometry { Point }

// The most that one line of a plan takes, with room for a store of eight bytes at its end.
const max_line = 160

// The digits of each number below 1,000, one in each byte, with the first in the lowest.
const triples: List<u32> =
  List.filled_by(1000, n => u32((n / 100) | ((n / 10 % 10) << 8) | ((n % 10) << 16)))

const zeros: u64 = 0x3030_3030_3030_3030
const point_and_zeros: u64 = 0x3030_3030_3030_302e

pub type Buffer { bytes: List<u8>, size: Size = 0 }

pub fn Buffer.new(capacity: Size) -> Buffer { Buffer { bytes: List.filled(capacity, u8(0)) } }

pub fn Buffer.text(self) -> [u8] { @bytes[..@size] }

// Has `write` add up to `count` lines.
pub inline fn Buffer.add_lines(edit self, count: Size, write: fn(edit Pen)) {
  @bytes.grow_to(@size + count * max_line, 0)
  var pen = Pen { bytes: @bytes.take(), at: @size }
  write(edit pen)
  @size = pen.at
  @bytes = take pen.bytes
}

// Writes into room that has been made already.
pub type Pen { bytes: List<u8>, at: Size }

pub inline fn Pen.put(edit self, text: [u8]) {
  @bytes[@at..@at + text.size].copy_from(text)
  @at += text.size
}

// Keeps the lowest `count` bytes of the word.
inline fn Pen.put_word(edit self, word: u64, count: Size) {
  @bytes.store_le64(@at, word)
  @at += count
}

pub inline fn Pen.put_count(edit self, count: Size) {
  if count >= 100_000_000 {
    hint.cold_path()
    @put("{count}")
    return
  }

  digits = (u64(triples[count / 1_000_000]) >> 8) | (six_digits(count % 1_000_000) << 16)
  leading_zeros = (digits | (1 << 56)).trailing_zeros() / 8
  @put_word((digits | zeros) >> (8 * leading_zeros), 8 - leading_zeros)
}

// Writes a length exactly, in millimeters, with no trailing zeros.
pub inline fn Pen.put_length(edit self, nanometers: Int) {
  @put_word('-', Int(nanometers < 0))
  size = nanometers.abs()
  @put_count(size / 1_000_000)
  fraction = six_digits(size % 1_000_000) << 8
  @put_word(fraction | point_and_zeros, (fraction.bit_width() + 7) / 8)
}

pub inline fn Pen.put_point(edit self, point: Point) {
  @put_length(point.x)
  @put_word(' ', 1)
  @put_length(point.y)
}

inline fn six_digits(number: Size) -> u64 {
  u64(triples[number / 1000]) | (u64(triples[number % 1000]) << 24)
}
