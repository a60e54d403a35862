// Gives each path its turn and its start, so that inner shapes are finished first whichever paths
// cut them. A search learns who has to wait, and the paths then go forward, waiting only where they
// have to.
import ../geometry/ends { End }
import ../paths/cuts { MeasuredCut }
import ../plan { Nest }
import ../shapes/layout { Layout }
import ../sheet/sheet { Sheet }
import ./closings { Closing }
import ./repairs
import ./search { Search }
import ./starts { Start }
import ./waits { Waits }

pub data Turn { path: Size, start: Start }

pub data Schedule {
  turns: List<Turn>,
  nests: List<Nest> = [],
  // In any order that keeps these, the same starts finish the inner shapes first.
  waits: Waits,
  // The shapes whose paths needn't wait, since no order would do for them.
  excused: Set<Size> = Set(),
}

// If there are closings, they have to be made, and the paths scheduled again.
pub type Outcome = ready(Schedule) | needs(List<Closing>)

// The paths are in the order that order.stet gives. `pinned` is as for `Closing.of`.
pub fn schedule(
  paths: [MeasuredCut],
  layout: read Layout?,
  sheet: Sheet,
  pinned: Set<End>,
) -> Outcome {
  if layout is not some(found) or found.is_plain() { return :ready(unchanged(paths.size)) }
  var search = Search.new(found)
  closings = search.run(sheet, pinned)
  if not closings.is_empty() { return :needs(closings) }

  var nests = search.nests()
  var (starts, waits, excused) = search.finish()
  order = repairs.repaired_order(edit waits, edit nests, paths, sheet)
  turns = order.map(path => Turn { path, start: starts[path] })
  :ready(Schedule { turns, nests, waits, excused })
}

fn unchanged(path_count: Size) -> Schedule {
  Schedule {
    turns: List.filled_by(path_count, path => Turn { path, start: Start {} }),
    waits: Waits.among(path_count),
  }
}
