// Puts the paths in a new order, in which the knife goes to the nearest start next. It passes over
// a path that has to wait for what's inside it.
//
// Here the paths are numbered in the usual order. If each only waits for earlier ones, some path is
// always free to go.
import ../geometry/extents { Extent }
import ../geometry/geometry { Point }
import ../ordering/starts { Vinyl }
import ../ordering/turns { Schedule, Turn }
import ../ordering/waits { Waits }
import ../paths/cuts { Cut }
import ../shapes/layout { Layout }
import ../sheet/sheet { Sheet }
import ./contents { Contents, Interior }
import ./fences { Fence, Rings }
import ./tour { Holds }

// The cuts and their extents are in the order of the schedule's turns.
pub fn reorder(
  cuts: [Cut],
  extents: [Extent],
  schedule: Schedule,
  layout: read Layout?,
  sheet: Sheet,
) -> List<Cut> {
  claim is_permutation(result, cuts)

  rearranged(cuts, choose_order(cuts, extents, schedule, layout, sheet))
}

fn rearranged(cuts: [Cut], order: [Size]) -> List<Cut> {
  claim is_permutation(result, cuts)

  usual = List<Size>.filled_by(cuts.size, path => path)
  if order.sorted() != usual { panic("each path has one turn") }
  proof permutation_map(order, usual, path => cuts.get(path)
    else Cut { runs: [], is_closed: false })
  prove usual.map(path => cuts.get(path) else Cut { runs: [], is_closed: false }) == cuts
  order.map(path => copy cuts[path])
}

// The ways for frames and meshes to wait, in the order that they're tried. The first that works is
// used for the whole sheet. In all of them, a path also waits for what it shuts in by itself.
type Attempt =
  // Meshes keep their usual waits, but frames don't, since only a frame's last side has to wait. A
  // path that would close a ring waits for the open paths inside. It may finish a frame too soon.
  | eager
  // Frames keep their usual waits too. A ring may still wait for a path that waits for it.
  | patient
  // All the paths of a frame or a mesh wait for the earlier open paths inside. It always works.
  | cautious

fn choose_order(
  cuts: [Cut],
  extents: [Extent],
  schedule: Schedule,
  layout: read Layout?,
  sheet: Sheet,
) -> List<Size> {
  var interiors = cuts.map(cut => Interior.of(cut))
  found = layout else {
    holds = Holds { waits: schedule.waits, contents: Contents.new(cuts, extents, interiors) }
    return tour.run(cuts, holds, sheet) else panic("each path only waits for earlier ones")
  }

  var numbers = List<Size>.filled(cuts.size, 0)
  for number, turn in schedule.turns { numbers[turn.path] = number }

  // The waits leave out a plain shape inside a path of its own, even if that's a mesh.
  for shape in found.shapes {
    if shape.form == :mesh and shape.is_own_path { interiors[numbers[shape.paths[0]]] = :reach }
  }

  contents = Contents.new(cuts, extents, interiors)
  all_fences = fences.find(found, numbers, cuts, extents, sheet)
  for attempt in Attempt.all {
    waits = attempt.waits(found, schedule).renumbered(numbers)
    order = tour.run(cuts, attempt.holds(waits, copy contents, all_fences), sheet) else continue
    if attempt != :eager or finishes_inner_first(order, found, schedule) { return order }
  }

  panic("in the last attempt, each path only waits for earlier ones")
}

fn Attempt.waits(self, layout: Layout, schedule: Schedule) -> Waits {
  if self != :eager { return schedule.waits }

  // `finishes_inner_first` can't stand in for a mesh's waits, since it doesn't know which room a
  // shape is in.
  var waits = Waits.new(layout)
  waits.lift(shape => layout.shapes[shape].form != :mesh or schedule.excused.has(shape))
  waits
}

fn Attempt.holds(self, take waits: Waits, take contents: Contents, all_fences: [Fence]) -> Holds {
  match self {
    :eager | :patient => {
      rings = Rings.new(all_fences, edit waits)
      Holds { waits, contents, rings }
    }
    :cautious => {
      for fence in all_fences { fence.hold_all_paths(edit waits) }
      Holds { waits, contents }
    }
  }
}

// Whether this order finishes the inner shapes and rooms first, though it may not keep the waits.
fn finishes_inner_first(order: [Size], layout: Layout, schedule: Schedule) -> Bool {
  var vinyl = Vinyl.new(layout.shapes, layout.insides, layout.network)
  for number in reverse order {
    Turn { path, start } = schedule.turns[number]
    if not vinyl.can_mend(path, start, layout.network) { return false }
    for space in vinyl.opened_by(path, layout.network) { vinyl.open(space) }
  }

  true
}
