// Collects text for the output, and writes numbers into it from tables of their digits.
import ../geometry/geometry { Point }

// The most that one step of a plan takes, with room for a store of eight bytes at its end.
pub const max_step = 256

// Up to seven bytes of text, with the first in the lowest byte and their count in the highest.
type Word = u64

fn word_of(text: Str) -> Word { text.bytes.load_le64_padded() | (u64(text.size) << 56) }

inline fn size_of(word: Word) -> Int { Int(word >> 56) & 7 }

const counts: List<Word> = List.filled_by(10_000, n => word_of("{n}"))

// The first three places of a fraction, after its point, and the last three. A size leaves out the
// trailing zeros, though their bytes are there, and is that of the whole fraction.
const first_places: List<Word> = List.filled_by(1000, n => places_word(".{n.zero_pad(3)}", 0))
const last_places: List<Word> = List.filled_by(1000, n => places_word(n.zero_pad(3), 4))

fn places_word(text: Str, offset: Int) -> Word {
  kept = text.trim_end_chars(ascii_set("0.")).size
  (text.bytes.load_le64_padded() << (8 * offset))
    | (u64(if kept == 0 { 0 } else { offset + kept }) << 56)
}

pub type Buffer { bytes: List<u8>, at: Size = 0 }

pub fn Buffer.new(capacity: Size) -> Buffer {
  Buffer { bytes: List.filled(capacity + max_step, u8(0)) }
}

pub fn Buffer.text(self) -> [u8] { @bytes[..@at] }

// Call it before every line or two, since nothing else grows the buffer.
pub inline fn Buffer.make_room(edit self) {
  if @at > @bytes.size - max_step { @bytes.grow_by(@at / 8 + max_step, 0) }
}

pub inline fn Buffer.put(edit self, text: [u8]) {
  @bytes[@at..@at + text.size].copy_from(text)
  @at += text.size
}

inline fn Buffer.put_word(edit self, word: Word) {
  @bytes.store_le64(@at, word)
  @at += size_of(word)
}

pub inline fn Buffer.put_count(edit self, count: Size) {
  if count < counts.size {
    @put_word(counts[count])
  } else if count < 1000 * counts.size {
    (thousands, rest) = (u32(count) / 1000, u32(count) % 1000)
    @put_word(counts[thousands])
    @put_three(rest)
  } else if count < 1_000_000 * counts.size {
    @put_word(counts[count / 1_000_000])
    @put_three(u32(count / 1000 % 1000))
    @put_three(u32(count % 1000))
  } else {
    @put("{count}")
  }
}

inline fn Buffer.put_three(edit self, digits: u32) {
  @bytes.store_le32(@at, u32.wrap(last_places[digits] >> 32))
  @at += 3
}

// Writes a length exactly, in millimeters, with no trailing zeros.
pub inline fn Buffer.put_length(edit self, nanometers: Int) {
  if nanometers < 0 { @put("-") }
  size = u64(nanometers.abs())
  @put_count(Int(size / 1_000_000))
  fraction = u32(size % 1_000_000)
  (first, last) = (first_places[fraction / 1000], last_places[fraction % 1000])
  @bytes.store_le64(@at, first | last)
  @at += size_of(max(first, last))
}

pub inline fn Buffer.put_point(edit self, point: Point) {
  @put_length(point.x)
  @put(" ")
  @put_length(point.y)
}
