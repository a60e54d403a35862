// Follows the joins from run to run, to make continuous cuts.
import parallel
import ../geometry/ends { End, each_chain, opposite, reverse_chain, segment_of }
import ../geometry/extents { Extent }
import ../geometry/geometry { Point }
import ../joining/runs { Run }
import ../sheet/sheet { Scrap, Sheet }

// A path, which is one pass of the knife. `runs` has the end at which it enters each scrap, in
// order, in lists that aren't empty. In a closed cut, the last scrap is joined back to the first.
pub data Cut { runs: List<List<End>>, is_closed: Bool }

pub fn Cut.size(self) -> Size {
  claim result == @runs.flat_map(run => run).size

  @runs.sum(run => run.size)
}

// The end at which the knife enters each scrap, in order.
pub fn Cut.entries(self) -> List<End> {
  claim result == @runs.flat_map(run => run)

  var entries = List<End>()
  entries.reserve_exact(@size())
  for run in @runs { entries.extend(run) }
  entries
}

pub fn Cut.scraps(self) -> List<Scrap> { @entries().map(entry => entry / 2) }

pub fn Cut.start(self) -> End {
  claim @starts_at(result)

  proof first_run_comes_first(@runs)
  @runs[0][0]
}

proof fn first_run_comes_first(runs: [List<End>]) {
  claim if runs.size > 0 {
    runs.flat_map(run => run) == runs[0] + runs[1..].flat_map(run => run)
  }
}

pub fn Cut.finish(self) -> End {
  claim @finishes_at(result)

  @end_before(@runs.size, 0)
}

pub spec fn Cut.starts_at(self, end: End) -> Bool { @runs.flat_map(run => run).first() == end }

pub spec fn Cut.finishes_at(self, end: End) -> Bool {
  @runs.flat_map(run => run).last() is some(entry) and end == opposite(entry)
}

// Where it leaves the knife. A closed cut ends at its start, even if that takes a bridge.
pub fn Cut.last_point(self, sheet: Sheet) -> Point {
  sheet.point(if @is_closed { @start() } else { @finish() })
}

// Where the knife is just before the entry at `index` of a run.
pub fn Cut.end_before(self, run: Int, index: Int) -> End {
  if index > 0 { return opposite(@runs[run][index - 1]) }
  if run == 0 { @start() } else { opposite(@runs[run - 1][@runs[run - 1].size - 1]) }
}

// Passes on both ends of each segment, in the order that the knife meets them.
pub inline fn Cut.each_point(self, sheet: Sheet, visit: fn(Point)) {
  for run in @runs {
    sheet.each_entered(run, segment => {
      visit(segment.from)
      visit(segment.to)
    })
  }
}

pub fn Cut.route(self, sheet: Sheet) -> List<Point> {
  var points = List<Point>()
  @each_point(sheet, point => points.push(point))
  points
}

// The corners of what it covers. An open cut covers nothing.
pub fn Cut.outline(self, sheet: Sheet) -> List<Point> {
  if @is_closed { @route(sheet) } else { [] }
}

pub fn Cut.reverse(edit self) {
  @runs.reverse()
  for edit run in @runs { reverse_chain(edit run) }
}

// Moves the first `count` scraps of a closed cut to its end.
pub fn Cut.rotate(edit self, count: Size) {
  var run = 0, index = count
  while index >= @runs[run].size {
    index -= @runs[run].size
    run += 1
  }

  @start_at(run, index)
}

// A run is split and not turned, so that any junction stays between two runs.
fn Cut.start_at(edit self, run: Size, index: Size) {
  require @is_closed

  @runs.rotate_left(run)
  if index > 0 {
    @runs.push(copy @runs[0][..index])
    @runs[0].remove_range(0, index)
  }
}

// A cut, with the measures that decide its turn. `rank` only settles ties: it's the lower rank of
// an open cut's two ends, or a closed cut's earliest line.
pub data MeasuredCut { cut: Cut, extent: Extent, rank: Int }

// Moves it out, and leaves its cut with no runs.
pub fn MeasuredCut.take_out(edit self) -> MeasuredCut {
  cut = Cut { runs: @cut.runs.take(), is_closed: @cut.is_closed }
  MeasuredCut { cut, extent: @extent, rank: @rank }
}

// Every run that has scraps is in exactly one of the cuts.
pub fn trace(sheet: Sheet, take runs: List<Run>, partners: [End]) -> List<MeasuredCut> {
  var chains = chains_of(runs, partners)
  parallel.map_parts(
    edit chains.legs,
    chains.bounds,
    (index, edit legs) => take_cut(edit legs, chains.loops[index], sheet),
  )
}

// Chain n has the legs from bounds[n] up to bounds[n + 1], and is closed if loops[n].
data Chains { legs: List<Leg>, bounds: List<Int>, loops: List<Bool> }

fn chains_of(take runs: List<Run>, partners: [End]) -> Chains {
  var legs = List<Leg>(), bounds: List<Int> = [0], loops = List<Bool>()
  legs.reserve_exact(runs.size)
  each_chain(partners, [], (entries, is_loop) => {
    if runs[segment_of(entries[0])].entries.is_empty() { return }
    for entry in entries {
      run = replace(edit runs[segment_of(entry)], Run.empty())
      legs.push(Leg { run, is_reversed: entry % 2 == 1 })
    }

    bounds.push(legs.size)
    loops.push(is_loop)
  })

  Chains { legs, bounds, loops }
}

data Leg { run: Run, is_reversed: Bool }

// An open cut runs from its left end. A closed one goes the way that its earliest line was drawn.
fn take_cut(edit legs: [Leg], is_closed: Bool, sheet: Sheet) -> MeasuredCut {
  var extent = legs[0].run.extent
  for leg in legs[1..] { extent.include_all(leg.run.extent) }
  if not is_closed {
    (start, finish) = (legs[0].start(), legs[legs.size - 1].finish())
    face(edit legs, is_backward: left_to_right(sheet, finish) < left_to_right(sheet, start))
    cut = Cut { runs: take_runs(edit legs), is_closed: false }
    return MeasuredCut { cut, extent, rank: min(sheet.rank(start), sheet.rank(finish)) }
  }

  first = legs[earliest_leg(legs)]
  rank = first.run.earliest_line
  face(edit legs, is_backward: (first.run.earliest % 2 == 1) != first.is_reversed)
  (leg, index) = leftmost_entry(legs, sheet)
  var cut = Cut { runs: take_runs(edit legs), is_closed: true }
  cut.start_at(leg, index)
  MeasuredCut { cut, extent, rank }
}

fn Leg.start(self) -> End {
  if @is_reversed { @run.finish() } else { @run.start() }
}

fn Leg.finish(self) -> End {
  if @is_reversed { @run.start() } else { @run.finish() }
}

fn left_to_right(sheet: Sheet, end: End) -> (Int, Int, Int) {
  point = sheet.point(end)
  (point.x, point.y, sheet.rank(end))
}

fn earliest_leg(legs: [Leg]) -> Int {
  legs.find_min_by(leg => leg.run.earliest_line) else panic("a chain has a run")
}

// Turns every run the way that the knife goes.
fn face(edit legs: [Leg], is_backward: Bool) {
  if is_backward { legs.reverse() }
  for edit leg in legs {
    if leg.is_reversed != is_backward { leg.run.reverse() }
    leg.is_reversed = false
  }
}

fn take_runs(edit legs: [Leg]) -> List<List<End>> {
  List.filled_by(legs.size, index => legs[index].run.entries.take())
}

// A closed cut's leftmost point is on its outer edge. So if it curls inside itself, starting there
// finishes the inner loop before the outer one. A tie goes to the first from the earliest line on.
fn leftmost_entry(legs: [Leg], sheet: Sheet) -> (Int, Int) {
  first_leg = earliest_leg(legs)
  first = (first_leg, legs[first_leg].run.position_of(legs[first_leg].run.earliest))
  var best = (Int.max_value(), 0, false, first)
  for leg in legs.sorted_indexes((a, b) => a.run.extent.x.low < b.run.extent.x.low) {
    run = legs[leg].run
    if run.extent.x.low > best.0 { break }
    point = sheet.point(run.leftmost)
    place = (leg, run.position_of(run.leftmost))
    best = min(best, (point.x, point.y, place < first, place))
  }

  best.3
}
