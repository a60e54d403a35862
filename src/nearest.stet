// Puts the paths in a new order, in which the knife goes to the nearest start next. It passes over
// a path that has to wait for an inner shape.
//
// Here the paths are numbered in the usual order. Each only waits for earlier ones, so some path is
// always free to go.
import graph { Graph }
import ./contents
import ./cuts { Cut }
import ./extents { Extent }
import ./geometry { Point }
import ./sheet { Sheet }
import ./targets { Targets }
import ./turns { Schedule }
import ./waits { Waits }

// The cuts and their extents are in the order of the schedule's turns.
pub fn reorder(cuts: [Cut], extents: [Extent], schedule: Schedule, sheet: Sheet) -> List<Cut> {
  claim is_permutation(result, cuts)

  rearranged(cuts, choose_order(cuts, extents, schedule, sheet))
}

fn rearranged(cuts: [Cut], order: [Size]) -> List<Cut> {
  claim is_permutation(result, cuts)

  usual = List<Size>.filled_by(cuts.size, path => path)
  if order.sorted() != usual { panic("each path has one turn") }
  prove is_permutation(order, usual)
  proof permutation_map(order, usual, path => cuts.get(path)
    else Cut { runs: [], is_closed: false })
  prove usual.map(path => cuts.get(path) else Cut { runs: [], is_closed: false }) == cuts
  order.map(path => copy cuts[path])
}

fn choose_order(cuts: [Cut], extents: [Extent], schedule: Schedule, sheet: Sheet) -> List<Size> {
  var numbers = List<Size>.filled(cuts.size, 0)
  for number, turn in schedule.turns { numbers[turn.path] = number }
  grounds = schedule.grounds
    else return tour(cuts, waits_of_whole_paths(cuts, extents, Set(), sheet), sheet)

  meshes = grounds.figures.filter(figure => figure.form == :mesh and figure.is_own_path)
  whole =
    waits_of_whole_paths(cuts, extents, Set.of(meshes.map(mesh => numbers[mesh.paths[0]])), sheet)

  // Only a frame's last side has to wait, so the usual waits ask too much if all goes well without.
  eager = tour(cuts, whole.and_also(grounds.waits_of_meshes(), numbers), sheet)
  if grounds.allow(eager.map(number => schedule.turns[number])) { return eager }
  tour(cuts, whole.and_also(grounds.waits, numbers), sheet)
}

// Edges that lead from earlier to later. The first nodes are the paths, and the rest are gates.
data Precedence { node_count: Size, edges: List<(Int, Int)> }

// Each path has a gate, which opens once the closed paths inside it are cut.
fn waits_of_whole_paths(
  cuts: [Cut],
  extents: [Extent],
  meshes: Set<Size>,
  sheet: Sheet,
) -> Precedence {
  var edges = List<(Int, Int)>()
  for outer, inside in contents.find(cuts, extents, meshes, sheet) {
    gate = cuts.size + outer
    for inner in inside {
      edges.push((if cuts[inner].is_closed { inner } else { cuts.size + inner }, gate))
    }

    edges.push((gate, outer))
  }

  Precedence { node_count: 2 * cuts.size, edges }
}

// `numbers` has the number here of each of the paths in `waits`.
fn Precedence.and_also(self, waits: Waits, numbers: [Size]) -> Precedence {
  gates = List<Size>.filled_by(waits.node_count() - numbers.size, gate => @node_count + gate)
  nodes = numbers + gates
  Precedence {
    node_count: @node_count + gates.size,
    edges: @edges + waits.edges.map(((earlier, later)) => (Int(nodes[earlier]), Int(nodes[later]))),
  }
}

fn tour(cuts: [Cut], precedence: Precedence, sheet: Sheet) -> List<Size> {
  later =
    Graph.from_edges(precedence.node_count, precedence.edges) else panic("the nodes are in range")
  var pending = List.filled(later.node_count, 0)
  for (_, to) in precedence.edges { pending[to] += 1 }
  var freed =
    List<Size>.filled_by(pending.size, node => node).into_filtered(node => pending[node] == 0)
  starts = cuts.map(cut => sheet.point(cut.start()))
  var targets = Targets.new(starts), knife = Point { x: 0, y: 0 }, order = List<Size>()
  loop {
    while freed.pop() is some(node) {
      if node < cuts.size { targets.add(node) } else { pass(node, later, edit pending, edit freed) }
    }

    path = targets.take_nearest(knife) else return order
    order.push(path)
    knife = cuts[path].last_point(sheet)
    pass(path, later, edit pending, edit freed)
  }
}

// Frees the nodes that were waiting only for this one.
fn pass(node: Size, later: Graph, edit pending: [Int], edit freed: List<Size>) {
  for next in later.successors(node) {
    pending[next] -= 1
    if pending[next] == 0 { freed.push(next) }
  }
}
