// Reads a DXF drawing into straight pieces, and a list of what's left out.
import ../records { Ends }
import ./curves { Curve }
import ./document { Document, Entity, Unit }
import ./entities
import ./pen { Pen, max_pieces }
import ./vectors { Placement }

// Both lists are in the order of the file. `lines` has the line of each piece.
pub data Drawing { pieces: List<Ends>, lines: List<Size>, skips: List<Skip> }

pub data Skip { line: Size, kind: Text, reason: Reason }

pub type Reason = hidden | unsupported

// `unit` overrides the drawing's own.
pub fn read(text: [u8], unit: Unit?, limit: Size = max_pieces) -> Drawing {
  document = Document.new(text)
  scale = (unit else document.unit()).nanometers
  var pen = Pen.new(limit)
  var skips = document.strays.map(((kind, line)) => Skip.new(kind, line, :unsupported))
  for section in document.model {
    var body = copy section
    while body.next_entity() is some(entity) {
      curve = admit(entity, document, edit skips) else continue
      pen.line = entity.record.line
      curve.draw(Placement.scaled(scale, scale), edit pen)
    }
  }

  skips.sort_by_int(skip => skip.line)
  (pieces, lines) = pen.finish()
  Drawing { pieces, lines, skips }
}

// Returns what the entity draws, or else lists it.
fn admit(entity: Entity, document: Document, edit skips: List<Skip>) -> Curve? {
  record = entity.record
  is_hidden = document.hides(record)
  for attribute in entity.followers.filter(follower => follower.kind == "ATTRIB") {
    reason = if is_hidden or document.hides(attribute) { Reason.hidden } else { :unsupported }
    skips.push(Skip.new(attribute.kind, attribute.line, reason))
  }

  if not is_hidden and entities.curve_of(entity) is some(curve) { return curve }
  skips.push(Skip.new(record.kind, record.line, if is_hidden { :hidden } else { :unsupported }))
  none
}

// The type has to stay one word of the plan, whatever bytes the file has there.
fn Skip.new(kind: [u8], line: Size, reason: Reason) -> Skip {
  var word = if kind.is_empty() { "?" } else { "" }
  for byte in kind {
    word.push(if byte is '!'..='~' { byte } else { '?' })
  }

  Skip { line, kind: word, reason }
}
