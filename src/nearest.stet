// Puts the paths in a new order, in which the knife goes to the nearest start next. It passes over
// a path that has to wait for an inner shape.
//
// Here the paths are numbered in the usual order. If each only waits for earlier ones, some path is
// always free to go. Fences may have one wait for a later path, so if that brings the knife to a
// stop, it starts again with fences that don't.
import graph { Graph }
import ./contents { Contents }
import ./cuts { Cut }
import ./extents { Extent }
import ./fences { Fences }
import ./geometry { Point }
import ./layout { Layout }
import ./sheet { Sheet }
import ./starts { Vinyl }
import ./targets { Targets }
import ./turns { Schedule, Turn }
import ./waits { Waits }

// The cuts and their extents are in the order of the schedule's turns.
pub fn reorder(
  cuts: [Cut],
  extents: [Extent],
  schedule: Schedule,
  layout: read Layout?,
  sheet: Sheet,
) -> List<Cut> {
  claim is_permutation(result, cuts)

  rearranged(cuts, choose_order(cuts, extents, schedule, layout, sheet))
}

fn rearranged(cuts: [Cut], order: [Size]) -> List<Cut> {
  claim is_permutation(result, cuts)

  usual = List<Size>.filled_by(cuts.size, path => path)
  if order.sorted() != usual { panic("each path has one turn") }
  proof permutation_map(order, usual, path => cuts.get(path)
    else Cut { runs: [], is_closed: false })
  prove usual.map(path => cuts.get(path) else Cut { runs: [], is_closed: false }) == cuts
  order.map(path => copy cuts[path])
}

fn choose_order(
  cuts: [Cut],
  extents: [Extent],
  schedule: Schedule,
  layout: read Layout?,
  sheet: Sheet,
) -> List<Size> {
  found = layout else {
    (contents, fences) = (Contents.new(cuts, extents, Set()), Fences.without_figures(cuts.size))
    return tour(cuts, contents, fences, schedule.waits, sheet)
  }

  var numbers = List<Size>.filled(cuts.size, 0)
  for number, turn in schedule.turns { numbers[turn.path] = number }

  // The waits leave out a plain shape inside a path of its own, even if that's a mesh.
  meshes = found.figures.filter(figure => figure.form == :mesh and figure.is_own_path)
  contents = Contents.new(cuts, extents, Set.of(meshes.map(mesh => numbers[mesh.paths[0]])))
  fences = Fences.new(found.figures, found.network, numbers, cuts, extents, sheet)

  // Only a frame's last side has to wait, so the usual waits ask too much if all goes well without.
  eager = tour(cuts, contents, fences, waits_of_meshes(found, schedule).renumbered(numbers), sheet)
  if eager.size == cuts.size
      and finishes_inner_first(found, eager.map(number => schedule.turns[number])) {
    return eager
  }

  waits = schedule.waits.renumbered(numbers)
  patient = tour(cuts, contents, fences, waits, sheet)
  if patient.size == cuts.size {
    patient
  } else {
    tour(cuts, contents, fences.in_usual_order(), waits, sheet)
  }
}

// Whether these turns finish the inner figures and rooms first, though they may not keep the waits.
fn finishes_inner_first(layout: Layout, turns: [Turn]) -> Bool {
  var vinyl = Vinyl.new(layout.figures, layout.insides, layout.network)
  for Turn { path, start } in reverse turns {
    if not vinyl.can_mend(path, start, layout.network) { return false }
    for space in vinyl.opened_by(path, layout.network) { vinyl.open(space) }
  }

  true
}

// `finishes_inner_first` can't stand in for these, since it doesn't know which room a figure is in.
fn waits_of_meshes(layout: Layout, schedule: Schedule) -> Waits {
  var waits = Waits.new(layout)
  waits.lift(figure => layout.figures[figure].form != :mesh or schedule.excused.has(figure))
  waits
}

// A path is a target once its waits are over. If it's the nearest, but would shut in a path that's
// uncut, it's parked until that one is cut. Any that wait for each other are left out.
fn tour(
  cuts: [Cut],
  take contents: Contents,
  take fences: Fences,
  waits: Waits,
  sheet: Sheet,
) -> List<Size> {
  later = waits.graph()
  var pending = List.filled(later.node_count, 0), parked = List.filled(cuts.size, List<Size>())
  for (_, to) in waits.edges { pending[to] += 1 }
  var freed =
    List<Size>.filled_by(pending.size, node => node).into_filtered(node => pending[node] == 0)
  starts = cuts.map(cut => sheet.point(cut.start()))
  var targets = Targets.new(starts), knife = Point { x: 0, y: 0 }, order = List<Size>()
  loop {
    while freed.pop() is some(node) {
      if node < cuts.size { targets.add(node) } else { pass(node, later, edit pending, edit freed) }
    }

    path = targets.take_nearest(knife) else return order
    if (fences.any_inside(path) else contents.any_inside(path, sheet)) is some(inner) {
      parked[inner].push(path)
      continue
    }

    order.push(path)
    knife = cuts[path].last_point(sheet)
    contents.mark_cut(path)
    fences.mark_cut(path)
    freed.append(parked[path].take())
    pass(path, later, edit pending, edit freed)
  }
}

// Frees the nodes that were waiting only for this one.
fn pass(node: Size, later: Graph, edit pending: [Int], edit freed: List<Size>) {
  for next in later.successors(node) {
    pending[next] -= 1
    if pending[next] == 0 { freed.push(next) }
  }
}
