// Takes the knife from each path to the nearest start of one that needn't wait.
import graph { Graph }
import ../geometry/geometry { Point }
import ../ordering/waits { Waits }
import ../paths/cuts { Cut }
import ../sheet/sheet { Sheet }
import ./contents { Contents }
import ./fences { Rings }
import ./targets { Targets }

// All that can make a path wait. It has to be free of each, so none of them outranks another.
pub data Holds {
  // What's known beforehand.
  waits: Waits,
  // The uncut paths that it would shut in by itself.
  contents: Contents,
  // Those that it would shut in together with the paths that are cut already.
  rings: Rings? = none,
}

// Returns the positions of the cuts in their new order, or none if some wait for each other.
//
// A path is a target once its waits are over. The other holds are only looked at when it's the
// nearest, and it's then parked until what holds it is out of the way.
pub fn run(cuts: [Cut], take holds: Holds, sheet: Sheet) -> List<Size>? {
  starts = cuts.map(cut => sheet.point(cut.start()))
  var targets = Targets.new(starts), agenda = Agenda.new(holds.waits)
  var knife = Point { x: 0, y: 0 }, order = List<Size>()
  loop {
    while agenda.next_free_path() is some(path) { targets.add(path) }
    path = targets.take_nearest(knife) else break
    if holds.holder_of(path, agenda, sheet) is some(node) {
      agenda.parked[node].push(path)
      continue
    }

    order.push(path)
    knife = cuts[path].last_point(sheet)
    holds.mark_cut(path)
    agenda.pass(path)
  }

  if order.size == cuts.size { order } else { none }
}

// A gate or a path that has to be passed first.
fn Holds.holder_of(edit self, path: Size, agenda: Agenda, sheet: Sheet) -> Size? {
  if edit @rings is some(rings)
      and rings.gates_for(path).first_where(gate => agenda.pending[gate] > 0) is some(gate) {
    return gate
  }

  @contents.any_inside(path, sheet)
}

fn Holds.mark_cut(edit self, path: Size) {
  @contents.mark_cut(path)
  if edit @rings is some(rings) { rings.mark_cut(path) }
}

// How far the knife has come through the nodes of the waits.
type Agenda {
  path_count: Size,
  later: Graph,
  // For each node, how many it still waits for, and the paths that are parked until it's passed.
  pending: List<Int>,
  parked: List<List<Size>>,
  freed: List<Size>,
}

fn Agenda.new(waits: Waits) -> Agenda {
  var pending = List.filled(waits.node_count, 0)
  for (_, to) in waits.edges { pending[to] += 1 }
  Agenda {
    path_count: waits.path_count,
    later: waits.graph(),
    parked: List.filled(waits.node_count, []),
    freed: List<Size>
      .filled_by(pending.size, node => node)
      .into_filtered(node => pending[node] == 0),
    pending,
  }
}

// Any other node is passed as soon as it's free.
fn Agenda.next_free_path(edit self) -> Size? {
  loop {
    node = try @freed.pop()
    if node < @path_count { return node }
    @pass(node)
  }
}

// Frees what was waiting only for this node.
fn Agenda.pass(edit self, node: Size) {
  @freed.append(@parked[node].take())
  for next in @later.successors(node) {
    @pending[next] -= 1
    if @pending[next] == 0 { @freed.push(next) }
  }
}
