// Reads the text of a DXF file. It's made of groups, each a code on one line and a value on the
// next. A group with code 0 starts a record, and names its type.
import unicode

const byte_order_mark: [u8] = [0xef, 0xbb, 0xbf]
const binary_mark = "AutoCAD Binary DXF"
const comment_code = 999

// An application's own groups stand between two groups with this code, and may have any codes.
const brace_code = 102

pub data Refusal { line: Int, problem: Problem }

pub table Problem | message: Str {
  binary          | "this is a binary DXF, so save it as a text (ASCII) DXF"
  cut_short       | "the file ends before EOF"
  bad_code        | "expected the number of a group"
  bad_number      | "bad number"
  unknown_unit    | "unknown $INSUNITS code, so give the unit with --units"
  malformed       | "malformed curve"
  inserts_itself  | "a block inserts itself"
  too_far         | "a point is more than 1000000 mm from zero"
  too_many        | "the drawing has more than 20 million pieces"
}

pub type Format = list | dxf | binary_dxf

// Tells the format from the start of the input. Returns none if it needs more, and there is more.
pub fn format_of(head: [u8], is_whole: Bool) -> Format? {
  if head.starts_with(binary_mark) { return :binary_dxf }
  var parser = Parser.new(if is_whole { head } else { head[..(try head.find_last('\n')) + 1] })
  first = parser.next_group() catch e {
    return if e.problem == :cut_short and not is_whole { none } else { :list }
  }

  if first.code == 0 and first.value == "SECTION" { :dxf } else { :list }
}

// `line` is the value's.
pub data Group { code: Int, value: [u8], line: Size }

pub fn Group.number(self) -> F64 {
  if @value.to_float() is some(number) and number.is_finite() { return number }
  fail Refusal { line: @line, problem: :bad_number }
}

// DXF's flags and counts have at most 32 bits.
pub fn Group.whole_number(self) -> Int {
  number = @number()
  if number == number.trunc() and number.to_int(i32.min_value(), i32.max_value()) is some(whole) {
    return whole
  }

  fail Refusal { line: @line, problem: :bad_number }
}

// `line` is that of its type's name.
pub data Record { kind: [u8], line: Size, groups: List<Group> }

pub fn Record.group(self, code: Int) -> read Group? { @groups.first_where(own => own.code == code) }

pub fn Record.text(self, code: Int) -> [u8]? { (try @group(code)).value }

pub fn Record.number(self, code: Int) -> F64? { (try @group(code)).number() }

pub fn Record.numbers(self, code: Int) -> List<F64> {
  @groups.filter(group => group.code == code).map(group => group.number())
}

pub fn Record.whole_number(self, code: Int) -> Int? { (try @group(code)).whole_number() }

// For a number that a curve can't do without.
pub fn Record.required(self, code: Int) -> F64 { @number(code) else fail @malformed() }

pub fn Record.malformed(self) -> Refusal { Refusal { line: @line, problem: :malformed } }

// Whether any of these bits is set in its flags.
pub fn Record.has_flag(self, bits: Int) -> Bool { (@whole_number(70) else 0) & bits != 0 }

// Two names have the same key if they only differ in case.
pub fn key_of(name: [u8]) -> List<u8> {
  if not name.is_ascii() and name.utf8() is some(text) {
    return unicode.name_key(text).into_bytes()
  }

  name.lower_ascii()
}

// A place in the text. `lines` counts those that have been read.
pub type Parser { rest: [u8], lines: Size = 0 }

pub fn Parser.new(text: [u8]) -> Parser {
  Parser { rest: text.strip_prefix(byte_order_mark) else text }
}

// It has to be at the start of a record, and is left at the next. Nothing after EOF is read.
pub fn Parser.next_record(edit self) -> Record {
  first = @next_group()
  var record = Record { kind: first.value, line: first.line, groups: [] }, is_in_braces = false
  if record.kind == "EOF" { return record }
  loop {
    (rest, lines) = (@rest, @lines)
    group = @next_group()
    if group.code == 0 {
      (@rest, @lines) = (rest, lines)
      return record
    }

    if group.code == brace_code {
      is_in_braces = group.value.starts_with("\{")
    } else if not is_in_braces {
      record.groups.push(group)
    }
  }
}

// The type of the record that comes next.
pub fn Parser.next_kind(self) -> [u8] {
  var ahead = Parser { rest: @rest, lines: @lines }
  ahead.next_group().value
}

fn Parser.next_group(edit self) -> Group {
  loop {
    code = @next_line().to_int() else fail Refusal { line: @lines, problem: :bad_code }
    value = @next_line()
    if code != comment_code { return Group { code, value, line: @lines } }
  }
}

fn Parser.next_line(edit self) -> [u8] {
  if @rest.is_empty() { fail Refusal { line: @lines, problem: :cut_short } }
  (line, rest) = @rest.cut('\n')
  @rest = rest else []
  @lines += 1
  line.trim()
}
