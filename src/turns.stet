// Gives each path its turn and its start, so that inner shapes are finished first whichever paths
// cut them.
//
// It first works backward, as starts.stet does, always taking the latest path that can be mended.
// That never spoils another path's chance, so it finds a way if there is one. It learns which path
// has to finish each figure, and the paths then go forward, waiting only where they have to.
import graph { Graph }
import ./closings { Closing }
import ./cuts { Shape }
import ./enclosures
import ./ends { End }
import ./figures { Figure }
import ./late_paths { Overtaking }
import ./network { Network }
import ./plan { Nest }
import ./sheet { Scrap, Sheet }
import ./starts { Hold, Space, Start, Vinyl }
import ./waits { Waits }

pub data Turn { path: Size, start: Start }

// If there are closings, they have to be made, and the rest is of no use.
pub data Schedule {
  turns: List<Turn> = [],
  nests: List<Nest> = [],
  closings: List<Closing> = [],
  // It's none if there's no junction.
  grounds: Grounds? = none,
}

// What the turns were worked out from. The paths are numbered as the shapes were.
pub data Grounds {
  network: Network,
  figures: List<Figure>,
  insides: List<List<Size>>,
  // In any order that keeps these, the same starts finish the inner figures first.
  waits: Waits,
  // For each figure, whether its paths needn't wait.
  is_excused: List<Bool>,
}

// Whether these turns finish the inner figures and rooms first, though they may not keep the waits.
pub fn Grounds.allow(self, turns: [Turn]) -> Bool {
  var vinyl = Vinyl.new(@figures, @insides, @network)
  for Turn { path, start } in reverse turns {
    if not vinyl.can_mend(path, start, @network) { return false }
    for space in vinyl.opened_by(path, @network) { vinyl.open(space) }
  }

  true
}

// The waits that `allow` can't stand in for, since it doesn't know which room a figure is in.
pub fn Grounds.waits_of_meshes(self) -> Waits {
  var waits = Waits.new(@figures, @insides, @waits.path_count)
  waits.lift(List.filled_by(@figures.size, n => @figures[n].form != :mesh or @is_excused[n]))
  waits
}

// The shapes are in the order of whole paths. `pinned` is as for `Closing.of`.
pub fn Schedule.new(
  shapes: [Shape],
  sheet: Sheet,
  tangled_ends: Set<End>?,
  pinned: Set<End>,
) -> Schedule {
  network = Network.of(shapes, sheet, tangled_ends) else return unchanged(shapes.size)
  var found = figures.find(network, sheet)
  insides = enclosures.find(found, network, sheet)
  enclosures.find_captives(edit found, insides, network, sheet)
  if insides.all(inside => inside.is_empty()) and found.all(figure => figure.form != :mesh) {
    (waits, is_excused) = (Waits.new([], [], shapes.size), List.filled(found.size, false))
    grounds = Grounds { network, figures: found, insides, waits, is_excused }
    return Schedule { ..unchanged(shapes.size), grounds }
  }

  var search = Search.new(network, found, insides), closings = Map<Size, Closing>()
  while search.run() is some(stuck) {
    outer = search.outermost_in_deadlock(stuck)
    if search.give_up_rooms(outer) { continue }
    for (figure, closing) in search.ways_out(outer, sheet, pinned) { closings[figure] = closing }
    search.excuse(outer)
  }

  if not closings.is_empty() { return Schedule { closings: closings.values() } }
  search.waits.lift(search.is_excused)
  var nests = List.filled_by(found.size, number => search.nest_of(number)).filter_map(nest => nest)
  order = mended_order(edit search.waits, edit nests, shapes, sheet)
  turns = order.map(path => Turn { path, start: search.starts[path] })
  Search { waits, is_excused, .. } = take search
  Schedule {
    turns,
    nests,
    grounds: Grounds { network, figures: found, insides, waits, is_excused },
  }
}

// Where a mesh's strands cross, its outline can be misjudged, and then a closed path of it doesn't
// wait for those inside it. Such a path is made to wait by itself, as a nest of its own.
fn mended_order(
  edit waits: Waits,
  edit nests: List<Nest>,
  shapes: [Shape],
  sheet: Sheet,
) -> List<Size> {
  loop {
    order = waits.order()
    if order.size < shapes.size { panic("some paths have to wait for each other") }
    found = overtakings(order, shapes, nests, sheet)
    if found.is_empty() { return order }
    for Overtaking { outer, inners } in found {
      for inner in inners { waits.add(order[inner], order[outer]) }
      inside = inners.flat_map(inner => scraps_in(shapes[order[inner]]))
      nests.push(Nest { outline: scraps_in(shapes[order[outer]]), rest: [], inside })
    }
  }
}

fn overtakings(order: [Size], shapes: [Shape], nests: [Nest], sheet: Sheet) -> List<Overtaking> {
  // This is the usual case, and saves copying the cuts.
  if order.filter(path => shapes[path].cut.is_closed).is_sorted() { return [] }
  late_paths.find(
    order.map(path => copy shapes[path].cut),
    order.map(path => shapes[path].extent),
    nests,
    sheet,
  )
}

fn scraps_in(shape: Shape) -> List<Scrap> { shape.cut.runs.flatten().map(entry => entry / 2) }

fn unchanged(path_count: Size) -> Schedule {
  Schedule { turns: List.filled_by(path_count, path => Turn { path, start: Start {} }) }
}

type Search {
  network: read Network,
  figures: [Figure],
  insides: [List<Size>],
  vinyl: Vinyl,
  waits: Waits,
  // The waits as they were at first, in both directions.
  later: Graph,
  earlier: Graph,
  // For each node, whether it's been taken, and how many later ones haven't.
  is_taken: List<Bool>,
  pending: List<Int>,
  // The nodes to try next, last first. So gates and finishes come before paths.
  ready: Heap<Size>,
  // For each space, the paths to try again once it's open.
  parked: List<List<Size>>,
  // All the paths from this one on have been taken.
  taken_from: Size,
  starts: List<Start>,
  // For each figure, whether its paths needn't wait, and whether it needn't even be finished last.
  is_excused: List<Bool>,
  is_given_up: List<Bool>,
}

fn Search.new(network: Network, figures: [Figure], insides: [List<Size>]) -> Search {
  waits = Waits.new(figures, insides, network.is_closed.size)
  (later, vinyl) = (waits.graph(), Vinyl.new(figures, insides, network))
  pending = List<Int>.filled_by(later.node_count, node => later.successors(node).size)
  nodes = List<Size>.filled_by(pending.size, node => node)
  Search {
    network,
    figures,
    insides,
    parked: List.filled(vinyl.is_open.size, []),
    vinyl,
    earlier: later.reversed(),
    later,
    is_taken: List.filled(pending.size, false),
    ready: Heap.of(nodes.into_filtered(node => pending[node] == 0), (a, b) => a > b),
    pending,
    taken_from: waits.path_count,
    starts: List.filled(waits.path_count, Start {}),
    waits,
    is_excused: List.filled(figures.size, false),
    is_given_up: List.filled(figures.size, false),
  }
}

// Takes all that it can, and returns the last path that's left.
fn Search.run(edit self) -> Size? {
  while @ready.pop((a, b) => a > b) is some(node) {
    // A path that was parked at several figures may have been woken by each.
    while @ready.peek() == node { @ready.pop((a, b) => a > b) }
    if @is_taken[node] or (node < @waits.path_count and not @try_to_mend(node)) { continue }
    @is_taken[node] = true
    for before in @earlier.successors(node).list() {
      @pending[before] -= 1
      if @pending[before] == 0 { @wake(before) }
    }
  }

  while @taken_from > 0 and @is_taken[@taken_from - 1] { @taken_from -= 1 }
  Size.of(@taken_from - 1)
}

fn Search.wake(edit self, node: Size) { @ready.push(node, (a, b) => a > b) }

fn Search.try_to_mend(edit self, path: Size) -> Bool {
  @starts[path] = @vinyl.start_for(path, @network) else {
    for space in @vinyl.shut_over(path, @network) { @parked[space].push(path) }
    return false
  }

  for space in @vinyl.opened_by(path, @network) {
    if space < @figures.size { @finish_with(space, path) }
    for other in @vinyl.walls[space].filter(other => other != path) { @waits.add(other, path) }
    @open(space)
  }

  true
}

fn Search.open(edit self, space: Space) {
  @vinyl.open(space)
  for path in @parked[space].take() { @wake(path) }
}

// Has this path wait for all the others that cut something inside the figure's outline.
fn Search.finish_with(edit self, figure: Size, last: Size) {
  var within = @insides[figure].list()
  if @figures[figure].form == :mesh { within.push(figure) }
  for inner in within {
    if not @figures[inner].paths.has(last) {
      @waits.add(@waits.finish(inner), last)
      continue
    }

    for path in @figures[inner].paths.filter(path => path != last) { @waits.add(path, last) }
  }
}

// What keeps a path from being taken.
fn Search.holds_on(self, path: Size) -> List<Hold> {
  if @pending[path] == 0 { return @vinyl.holds_on(path, @network) }
  var holds = List<Hold>()
  for finish in @later.successors(path) {
    for gate in @later.successors(finish) {
      if @is_taken[gate] { continue }
      holds.push(Hold { inner: finish - @waits.path_count, outer: @waits.owner_of(gate) })
    }
  }

  holds
}

// The paths of a figure that are left. Those that cut nothing inside it have to be taken first.
fn Search.stuck_paths(self, figure: Size) -> List<Size> {
  private = @later.successors(@waits.gates(figure)[1]).filter(path => not @is_taken[path])
  if not private.is_empty() { return private.map(path => path) }
  @figures[figure].paths.filter(path => not @is_taken[path])
}

// Follows the holds from a path until they go round in a circle.
fn Search.outermost_in_deadlock(self, stuck: Size) -> Size {
  var trail = Set<Size>(), path = stuck
  loop {
    outer = @holds_on(path).map(hold => hold.outer).max() else panic("a stuck path is held")
    if not trail.add(outer) {
      passed = trail.keys()
      first = passed.find(outer) else panic("it's on the trail")
      return passed[first..].max() else panic("it's on the trail")
    }

    path = @stuck_paths(outer)[0]
  }
}

// No join is changed for the sake of a mesh's rooms. Returns whether any was still shut.
fn Search.give_up_rooms(edit self, figure: Size) -> Bool {
  shut = @vinyl.rooms_in[figure].filter(room => not @vinyl.is_open[room])
  for room in shut { @open(room) }
  not shut.is_empty()
}

// Closes the rings that hold up a figure's paths. If they can't be, or if it's a mesh that holds
// them up, closing its own outline frees it to go last.
fn Search.ways_out(self, outer: Size, sheet: Sheet, pinned: Set<End>) -> List<(Size, Closing)> {
  held = Set.of(@stuck_paths(outer).flat_map(path => @holds_on(path).map(hold => hold.inner)))
  rings = held.filter(inner => inner < outer and @figures[inner].form == :ring).keys()
  for choice in [rings, [outer]] {
    found = choice.filter_map(figure => {
      (figure, try Closing.of(@figures[figure], @network, sheet, pinned))
    })

    if not found.is_empty() { return found }
  }

  []
}

// Lets the search go on, without a figure's hold on what's inside it.
fn Search.excuse(edit self, figure: Size) {
  @is_excused[figure] = true
  @is_given_up[figure] = not @vinyl.is_open[figure]
  @open(figure)
  for gate in @waits.gates(figure) { @wake(gate) }
}

fn Search.nest_of(self, number: Size) -> Nest? {
  (figure, inside) = (@figures[number], @insides[number])
  if @is_given_up[number] or (inside.is_empty() and figure.form != :mesh) { return none }
  outline = Set.of(if figure.form == :mesh { figure.closers } else { figure.strands })
  Nest {
    outline: @scraps_of(outline.keys()),
    rest: @scraps_of(figure.strands.filter(strand => not outline.has(strand))),
    inside: @scraps_of(inside.flat_map(inner => @figures[inner].strands)),
  }
}

fn Search.scraps_of(self, strands: [Size]) -> List<Scrap> {
  strands.flat_map(strand => @network.strands[strand].entries.map(entry => entry / 2))
}
