// Searches for the paths' starts and waits, so that no shape is finished before one inside it.
//
// It works backward, as starts.stet does, always taking the latest path that can be mended. That
// never spoils another path's chance, so it finds a way if there is one. On the way, it learns
// which path has to finish each shape.
import graph { Graph }
import ../geometry/ends { End }
import ../plan { Nest }
import ../shapes/layout { Layout }
import ../shapes/network { Network }
import ../shapes/shapes { Shape }
import ../sheet/sheet { Scrap, Sheet }
import ./closings { Closing }
import ./starts { Hold, Space, Start, Vinyl }
import ./waits { Waits }

pub type Search {
  network: read Network,
  shapes: [Shape],
  insides: [List<Size>],
  vinyl: Vinyl,
  waits: Waits,
  // The waits as they were at first, in both directions.
  later: Graph,
  earlier: Graph,
  // For each node, whether it's been taken, and how many later ones haven't.
  is_taken: List<Bool>,
  pending: List<Int>,
  // The nodes to try next, last first. So gates and finishes come before paths.
  ready: Heap<Size>,
  // For each space, the paths to try again once it's open.
  parked: List<List<Size>>,
  // All the paths from this one on have been taken.
  taken_from: Size,
  starts: List<Start>,
  // The shapes whose paths needn't wait.
  excused: Set<Size> = Set(),
  // For each shape, whether it needn't even be finished last.
  is_given_up: List<Bool>,
}

pub fn Search.new(layout: Layout) -> Search {
  Layout { network, shapes, insides } = layout
  waits = Waits.new(layout)
  (later, vinyl) = (waits.graph(), Vinyl.new(shapes, insides, network))
  pending = List<Int>.filled_by(later.node_count, node => later.successors(node).size)
  nodes = List<Size>.filled_by(pending.size, node => node)
  Search {
    network,
    shapes,
    insides,
    parked: List.filled(vinyl.is_open.size, []),
    vinyl,
    earlier: later.reversed(),
    later,
    is_taken: List.filled(pending.size, false),
    ready: Heap.of(nodes.into_filtered(node => pending[node] == 0), (a, b) => a > b),
    pending,
    taken_from: waits.path_count,
    starts: List.filled(waits.path_count, Start {}),
    waits,
    is_given_up: List.filled(shapes.size, false),
  }
}

// Takes every path. Returns the closings that would free those that got stuck.
pub fn Search.run(edit self, sheet: Sheet, pinned: Set<End>) -> List<Closing> {
  var closings = Map<Size, Closing>()
  while @take_ready() is some(stuck) {
    outer = @outermost_in_deadlock(stuck)
    if @give_up_rooms(outer) { continue }
    for (shape, closing) in @ways_out(outer, sheet, pinned) { closings[shape] = closing }
    @excuse(outer)
  }

  closings.values()
}

// Returns each path's start, the waits that were learned, and the shapes that were excused.
pub fn Search.finish(take self) -> (List<Start>, Waits, Set<Size>) {
  @waits.lift(shape => @excused.has(shape))
  (take @starts, take @waits, take @excused)
}

// Takes all that it can, and returns the last path that's left.
fn Search.take_ready(edit self) -> Size? {
  while @ready.pop((a, b) => a > b) is some(node) {
    // A path that was parked at several shapes may have been woken by each.
    while @ready.peek() == node { @ready.pop((a, b) => a > b) }
    if @is_taken[node] or (node < @waits.path_count and not @try_to_mend(node)) { continue }
    @is_taken[node] = true
    for before in @earlier.successors(node).list() {
      @pending[before] -= 1
      if @pending[before] == 0 { @wake(before) }
    }
  }

  while @taken_from > 0 and @is_taken[@taken_from - 1] { @taken_from -= 1 }
  Size.of(@taken_from - 1)
}

fn Search.wake(edit self, node: Size) { @ready.push(node, (a, b) => a > b) }

fn Search.try_to_mend(edit self, path: Size) -> Bool {
  @starts[path] = @vinyl.start_for(path, @network) else {
    for space in @vinyl.shut_over(path, @network) { @parked[space].push(path) }
    return false
  }

  for space in @vinyl.opened_by(path, @network) {
    if space < @shapes.size { @finish_with(space, path) }
    for other in @vinyl.walls[space].filter(other => other != path) { @waits.add(other, path) }
    @open(space)
  }

  true
}

fn Search.open(edit self, space: Space) {
  @vinyl.open(space)
  for path in @parked[space].take() { @wake(path) }
}

// Has this path wait for all the others that cut something inside the shape's outline.
fn Search.finish_with(edit self, shape: Size, last: Size) {
  var within = @insides[shape].list()
  if @shapes[shape].form == :mesh { within.push(shape) }
  for inner in within {
    if not @shapes[inner].paths.has(last) {
      @waits.add(@waits.finish(inner), last)
      continue
    }

    for path in @shapes[inner].paths.filter(path => path != last) { @waits.add(path, last) }
  }
}

// What keeps a path from being taken.
fn Search.holds_on(self, path: Size) -> List<Hold> {
  if @pending[path] == 0 { return @vinyl.holds_on(path, @network) }
  var holds = List<Hold>()
  for finish in @later.successors(path) {
    for gate in @later.successors(finish) {
      if @is_taken[gate] { continue }
      holds.push(Hold { inner: finish - @waits.path_count, outer: @waits.owner_of(gate) })
    }
  }

  holds
}

// The paths of a shape that are left. Those that cut nothing inside it have to be taken first.
fn Search.stuck_paths(self, shape: Size) -> List<Size> {
  private = @later.successors(@waits.gates(shape)[1]).filter(path => not @is_taken[path])
  if not private.is_empty() { return private.map(path => path) }
  @shapes[shape].paths.filter(path => not @is_taken[path])
}

// Follows the holds from a path until they go round in a circle.
fn Search.outermost_in_deadlock(self, stuck: Size) -> Size {
  var trail = Set<Size>(), path = stuck
  loop {
    outer = @holds_on(path).map(hold => hold.outer).max() else panic("a stuck path is held")
    if not trail.add(outer) {
      passed = trail.keys()
      first = passed.find(outer) else panic("it's on the trail")
      return passed[first..].max() else panic("it's on the trail")
    }

    path = @stuck_paths(outer)[0]
  }
}

// No join is changed for the sake of a mesh's rooms. Returns whether any was still shut.
fn Search.give_up_rooms(edit self, shape: Size) -> Bool {
  shut = @vinyl.rooms_in[shape].filter(room => not @vinyl.is_open[room])
  for room in shut { @open(room) }
  not shut.is_empty()
}

// Closes the rings that hold up a shape's paths. If they can't be, or if it's a mesh that holds
// them up, closing its own outline frees it to go last.
fn Search.ways_out(self, outer: Size, sheet: Sheet, pinned: Set<End>) -> List<(Size, Closing)> {
  held = Set.of(@stuck_paths(outer).flat_map(path => @holds_on(path).map(hold => hold.inner)))
  rings = held.filter(inner => inner < outer and @shapes[inner].form == :ring).keys()
  for choice in [rings, [outer]] {
    found = choice.filter_map(shape => {
      (shape, try Closing.of(@shapes[shape], @network, sheet, pinned))
    })

    if not found.is_empty() { return found }
  }

  []
}

// Lets the search go on, without a shape's hold on what's inside it.
fn Search.excuse(edit self, shape: Size) {
  @excused.add(shape)
  @is_given_up[shape] = not @vinyl.is_open[shape]
  @open(shape)
  for gate in @waits.gates(shape) { @wake(gate) }
}

pub fn Search.nests(self) -> List<Nest> {
  List.filled_by(@shapes.size, number => @nest_of(number)).filter_map(nest => nest)
}

fn Search.nest_of(self, number: Size) -> Nest? {
  (shape, inside) = (@shapes[number], @insides[number])
  if @is_given_up[number] or (inside.is_empty() and shape.form != :mesh) { return none }
  outline = Set.of(if shape.form == :mesh { shape.closers } else { shape.strands })
  Nest {
    outline: @scraps_of(outline.keys()),
    rest: @scraps_of(shape.strands.filter(strand => not outline.has(strand))),
    inside: @scraps_of(inside.flat_map(inner => @shapes[inner].strands)),
  }
}

fn Search.scraps_of(self, strands: [Size]) -> List<Scrap> {
  strands.flat_map(strand => @network.strands[strand].entries.map(entry => entry / 2))
}
