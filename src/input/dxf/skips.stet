// The entities that are left out.

pub data Skip { line: Size, kind: Text, reason: Reason }

pub type Reason = hidden | unsupported

// The type has to stay one word of the plan, whatever bytes the file has there.
pub fn Skip.new(kind: [u8], line: Size, reason: Reason) -> Skip {
  var word = if kind.is_empty() { "?" } else { "" }
  for byte in kind {
    word.push(if byte is '!'..='~' { byte } else { '?' })
  }

  Skip { line, kind: word, reason }
}
