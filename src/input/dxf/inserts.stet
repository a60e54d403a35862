// Draws the copies of a block.
import ../../geometry/vectors { Placement, Vector }
import ./curves { Curve }
import ./plotter as repeats { Plotter }

// `placement` is the first copy's. `steps` takes a column and a row to how far that copy is moved.
pub data Insert {
  line: Size,
  block: Size,
  placement: Placement,
  steps: Placement,
  columns: Int,
  rows: Int,
}

// What an entity draws.
pub type Part = curve(Curve) | insert(Insert)

pub fn Insert.copy_count(self) -> Int { @columns * @rows }

// The same copies, as seen from outside a placement.
pub fn Insert.placed(self, outer: Placement) -> Insert {
  Insert { ..self, placement: outer.after(@placement), steps: outer.after(@steps) }
}

// The copies go row by row.
fn Insert.placement_of(self, number: Int) -> Placement {
  shift = @steps.step(Vector { x: F64(number % @columns), y: F64(number / @columns) })
  Placement { ..@placement, origin: @placement.origin.plus(shift) }
}

// An insert that's being drawn, and how many of its copies' parts have been.
data Visit { insert: Insert, done: Int = 0 }

// `contents` has each block's parts. Blocks may nest deeper than calls can.
pub fn Part.draw(self, placement: Placement, contents: [List<Part>], edit plotter: Plotter) {
  var visits = List<Visit>()
  @start(placement, edit visits, edit plotter)
  while visits.pop() is some(Visit { insert, done }) {
    parts = contents[insert.block]
    if parts.is_empty() or done / parts.size == insert.copy_count() { continue }
    visits.push(Visit { insert, done: done + 1 })
    parts[done % parts.size].start(
      insert.placement_of(done / parts.size),
      edit visits,
      edit plotter,
    )
  }
}

fn Part.start(self, placement: Placement, edit visits: List<Visit>, edit plotter: Plotter) {
  match self {
    :curve(curve) => plotter.draw(curve, placement)
    :insert(insert) => visits.push(Visit { insert: insert.placed(placement) })
  }
}
