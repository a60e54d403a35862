// Converts between millimeters, as people write them, and the nanometers that the program uses.
import ./geometry { Coordinate }

const places = 6
const nanometers_each = 1_000_000

// An Int holds any number of this many digits.
const max_digits = 18
const powers_of_ten: List<Int> = List.filled_by(max_digits + 1, n => 10.pow(n))

pub type NumberError = malformed | out_of_range

// Reads a number such as -12.5 or 1e-3 that starts at `at`, and moves `at` past it. It's rounded to
// the nearest nanometer, with halves going away from zero.
pub inline fn read(text: [u8], edit at: Int) -> Coordinate {
  is_negative = read_sign(text, edit at)
  var digits = 0
  (whole_count, dropped) = read_digits(text, edit at, edit digits)
  var count = whole_count, exponent = places + dropped
  if text.get(at) is some('.') {
    at += 1
    (fraction_count, dropped_places) = read_digits(text, edit at, edit digits)
    count += fraction_count
    exponent -= fraction_count - dropped_places
  }

  if count == 0 { fail NumberError.malformed }
  if text.get(at) is some('e' | 'E') {
    at += 1
    exponent += read_exponent(text, edit at)
  }

  size = scaled(digits, exponent) else fail NumberError.out_of_range
  Coordinate.of(if is_negative { -size } else { size }) else fail NumberError.out_of_range
}

// Returns true after a minus sign.
fn read_sign(text: [u8], edit at: Int) -> Bool {
  sign = text.get(at) else return false
  at += Int(sign is '-' | '+')
  sign == '-'
}

// Appends a run of digits to `digits`. Returns how many there were, and how many of them didn't
// fit. Those are too far down to change how a number that's in range is rounded.
inline fn read_digits(text: [u8], edit at: Int, edit digits: Int) -> (Int, Int) {
  start = at
  var dropped = 0
  while text.get(at) is some(byte) and byte.is_digit() {
    if digits < powers_of_ten[max_digits - 1] {
      digits = digits * 10 + Int(byte - '0')
    } else {
      dropped += 1
    }

    at += 1
  }

  (at - start, dropped)
}

// An exponent too long to keep whole is still so large that the number is zero or out of range.
fn read_exponent(text: [u8], edit at: Int) -> Int {
  is_negative = read_sign(text, edit at)
  var exponent = 0
  (count, _) = read_digits(text, edit at, edit exponent)
  if count == 0 { fail NumberError.malformed }
  if is_negative { -exponent } else { exponent }
}

// Returns digits × 10^exponent, rounded, or none if that overflows.
fn scaled(digits: Int, exponent: Int) -> Int? {
  if digits == 0 or exponent < -max_digits { return 0 }
  if exponent >= 0 { return digits.checked_mul(try powers_of_ten.get(exponent)) }
  divisor = powers_of_ten[-exponent]
  (digits + divisor / 2) / divisor
}

// Reads a text that holds one number and nothing else.
pub fn parse(text: [u8]) -> Coordinate {
  var at = 0
  number = read(text, edit at)
  if at < text.size { fail NumberError.malformed }
  number
}

// Writes a length exactly, with no trailing zeros.
fn write(edit out: List<u8>, nanometers: Int) {
  if nanometers < 0 { out.push('-') }
  size = nanometers.abs()
  out.extend_number(size / nanometers_each, 10)
  fraction = size % nanometers_each
  if fraction == 0 { return }

  // A leading 1 keeps the fraction's leading zeros, and then becomes the decimal point.
  point = out.size
  out.extend_number(nanometers_each + fraction, 10)
  out[point] = '.'
  while out.last() is some('0') { out.pop() }
}

pub fn text(nanometers: Int) -> Text {
  var out = List<u8>()
  write(edit out, nanometers)
  out.into_text() else panic("a number is written in ASCII")
}
