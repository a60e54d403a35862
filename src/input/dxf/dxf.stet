// Reads a DXF drawing into straight pieces, and a list of what's left out.
import ../../geometry/vectors { Placement }
import ../../sheet/records { Ends }
import ./document { Document, Unit }
import ./library { Library }
import ./pen { Pen, max_pieces }
import ./plotter as repeats { Plotter }
import ./skips { Skip }

// The pieces and the skips are in the order of the file. `lines` has the line of each piece.
pub data Drawing { pieces: List<Ends>, lines: List<Size>, skips: List<Skip> }

// `unit` overrides the drawing's own.
pub fn read(text: [u8], unit: Unit?, limit: Size = max_pieces) -> Drawing {
  document = Document.new(text)
  scale = (unit else document.unit()).nanometers
  var plotter = Plotter.new(Pen.new(limit)), library = Library.new(document)
  for section in document.model {
    var body = copy section
    while body.next_entity() is some(entity) {
      part = library.part_for(entity) else continue
      plotter.pen.line = entity.record.line
      part.draw(Placement.scaled(scale, scale), library.contents, edit plotter)
    }
  }

  (pieces, lines) = (take plotter.pen).finish()
  Drawing { pieces, lines, skips: library.finish() }
}
