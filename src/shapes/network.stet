// Divides the paths into strands, which run from one junction to the next. Every ring of segments
// is made of whole strands, however the ends at the junctions were joined.
import parallel
import ../geometry/ends { End, opposite, segment_of }
import ../geometry/extents { Extent }
import ../geometry/geometry { Point, Tolerance, distance, signed_area }
import ../paths/cuts { Cut, MeasuredCut }
import ../sheet/sheet { Sheet }
import ./nodes { StopEnd, label_stops }

// A path is only taken to run on around a sliver this short, so that whole letters needn't be
// measured.
const max_sliver_scraps = 32

// `start` is how many scraps its path cuts before it. `nodes` has where it starts and finishes:
// strands that meet have the same number there.
pub data Strand { path: Size, start: Size, entries: List<End>, extent: Extent, nodes: [Size; 2] }

// An end of a strand, numbered as in ends.stet.
pub type Arm = End

pub data Network {
  // In the order that they're cut. One that runs past a closed path's start is that path's last.
  strands: List<Strand>,
  // Path n has the strands from bounds[n] up to bounds[n + 1].
  bounds: List<Size>,
  is_closed: List<Bool>,
  node_count: Size,
}

// Returns none if there's no junction. `tangled_ends` is as in `Joined`.
pub fn Network.of(paths: [MeasuredCut], sheet: Sheet, tangled_ends: Set<End>?) -> Network? {
  if tangled_ends is some(ends) and ends.is_empty() { return none }
  var stop_ends = List<(End, u32)>(), offsets = List<Size>(), firsts: List<Size> = [0]
  for measured in paths {
    add_stops(measured.cut, tangled_ends, edit offsets, edit stop_ends)
    firsts.push(offsets.size)
  }

  tolerance = sheet.tiles.tolerance
  loaded = parallel.map(stop_ends, ((end, stop)) => {
    segment = sheet.segment_from(end)
    StopEnd { point: segment.from, slack: segment.slack(tolerance), stop }
  })

  nodes = label_stops(loaded, offsets.size, tolerance)
  var visits = List.filled(nodes.size, 0)
  for node in nodes { visits[node] += 1 }
  if visits.all(count => count == 1) { return none }

  stops = parallel.filled_by(paths.size, path => {
    (first, last) = (firsts[path], firsts[path + 1])
    dividing_stops(paths[path].cut, offsets[first..last], nodes[first..last], visits, sheet)
  })

  if stops.all(own => own.all(stop => stop.visits == visits[stop.node])) { return none }
  by_path = parallel.filled_by(paths.size, path => divide(paths[path], path, stops[path], sheet))
  var strands = List<Strand>(), bounds: List<Size> = [0]
  for own in take by_path {
    strands.append(own)
    bounds.push(strands.size)
  }

  is_closed = paths.map(measured => measured.cut.is_closed)
  Network { strands, bounds, is_closed, node_count: nodes.size }
}

pub fn Network.node(self, arm: Arm) -> Size { @strands[segment_of(arm)].nodes[arm % 2] }

pub fn Network.strands_of(self, path: Size) -> List<Size> {
  List.filled_by(@bounds[path + 1] - @bounds[path], n => @bounds[path] + n)
}

// The arm that this one is joined to.
pub fn Network.partner(self, arm: Arm) -> Arm? {
  path = @strands[segment_of(arm)].path
  (first, last) = (u32(2 * @bounds[path]), u32(2 * @bounds[path + 1] - 1))
  if arm != first and arm != last {
    return if arm % 2 == 0 { arm - 1 } else { arm + 1 }
  }

  if @is_closed[path] { first + last - arm } else { none }
}

// The end of the sheet that an arm is.
pub fn Network.end(self, arm: Arm) -> End {
  entries = @strands[segment_of(arm)].entries
  if arm % 2 == 0 { entries[0] } else { opposite(entries[entries.size - 1]) }
}

// Both ends of each segment, going along the strands from these arms.
pub fn Network.route(self, arms: [Arm], sheet: Sheet) -> List<Point> {
  var points = List<Point>()
  for arm in arms {
    start = points.size
    points.append(sheet.route(@strands[segment_of(arm)].entries))
    if arm % 2 == 1 { points[start..].reverse() }
  }

  points
}

// A stop is a path's start or open end, or a join that may be at a junction. `offsets` gets how
// many scraps come before each, and `stop_ends` its ends, with its position in `offsets`.
fn add_stops(
  cut: Cut,
  tangled_ends: Set<End>?,
  edit offsets: List<Size>,
  edit stop_ends: List<(End, u32)>,
) {
  var done = 0, last: End? = if cut.is_closed { cut.finish() } else { none }
  for run in cut.runs {
    for index in 0..if tangled_ends is none { run.size } else { 1 } {
      if done + index > 0 and tangled_ends is some(ends) and not ends.has(run[index]) { continue }
      before = if index == 0 { last } else { opposite(run[index - 1]) }
      if before is some(end) { stop_ends.push((end, u32(offsets.size))) }
      stop_ends.push((run[index], u32(offsets.size)))
      offsets.push(done + index)
    }

    done += run.size
    last = opposite(run[run.size - 1])
  }

  if not cut.is_closed {
    stop_ends.push((cut.finish(), u32(offsets.size)))
    offsets.push(done)
  }
}

// `visits` counts the stops that it stands for. `lead` has the scraps since the stop before, apart
// from slivers, and is cut short once there are too many for one.
data Stop { offset: Size, node: Size, visits: Int = 1, lead: List<End> = [] }

// The stops where a path's strands start, and an open path's last one. `visits` counts the stops
// at each node.
fn dividing_stops(
  cut: Cut,
  offsets: [Size],
  nodes: [Size],
  visits: [Int],
  sheet: Sheet,
) -> List<Stop> {
  (first, last) = if cut.is_closed { (0, nodes.size) } else { (1, nodes.size - 1) }
  var stops = List<Stop>()
  for n in first..last {
    if visits[nodes[n]] > 1 { stops.push(Stop { offset: offsets[n], node: nodes[n] }) }
  }

  if not stops.is_empty() { stops = without_slivers(stops, cut, visits, sheet) }
  if not cut.is_closed {
    stops.insert(0, Stop { offset: 0, node: nodes[0] })
    stops.push(Stop { offset: offsets[last], node: nodes[last] })
  } else if stops.is_empty() {
    stops.push(Stop { offset: 0, node: nodes[0], visits: visits[nodes[0]] })
  }

  stops
}

// A path meets itself along a sharp point, and on each side of a tiny scrap. That's no junction.
fn without_slivers(take stops: List<Stop>, cut: Cut, visits: [Int], sheet: Sheet) -> List<Stop> {
  entries = cut.entries()
  var start = if cut.is_closed { stops[stops.size - 1].offset - entries.size } else { 0 }
  for edit stop in stops {
    size = min(stop.offset - start, max_sliver_scraps + 1)
    stop.lead = List.filled_by(size, n => entries[(start + n).floor_mod(entries.size)])
    start = stop.offset
  }

  var kept = merge_across_slivers(stops, visits, sheet)
  if not cut.is_closed { return kept }

  // The path may start inside a point.
  kept.rotate_left(kept.size / 2)
  merge_across_slivers(kept, visits, sheet).sorted_by(stop => stop.offset)
}

// Works outward from each tip, and drops a stop once no other visit to its node is left.
fn merge_across_slivers(take stops: List<Stop>, visits: [Int], sheet: Sheet) -> List<Stop> {
  var kept = List<Stop>(), carried = List<End>()
  for stop in take stops {
    lead = joined_leads(carried.take(), stop.lead)
    if kept.last() is some(last)
        and last.node == stop.node
        and lead.size <= max_sliver_scraps
        and is_sliver(sheet.route(lead), sheet.tiles.tolerance) {
      edit merged = kept[kept.size - 1]
      merged.visits += stop.visits
      if merged.visits == visits[stop.node] {
        carried = merged.lead.take()
        _ = kept.pop()
      }
    } else {
      kept.push(Stop { ..stop, lead })
    }
  }

  if not kept.is_empty() { kept[0].lead = joined_leads(carried, kept[0].lead) }
  kept
}

fn joined_leads(take first: List<End>, second: [End]) -> List<End> {
  first.extend(second)
  first.truncate(max_sliver_scraps + 1)
  first
}

// Whether a loop is on average no wider than the tolerance. `route` has both ends of each segment.
pub fn is_sliver(route: [Point], tolerance: Tolerance) -> Bool {
  length = route.chunks(2).map(ends => distance(ends[0], ends[1])).sum()
  signed_area(route).abs() <= i128(length) * tolerance
}

fn divide(measured: MeasuredCut, path: Size, stops: [Stop], sheet: Sheet) -> List<Strand> {
  var entries = measured.cut.entries()
  (size, count) = (entries.size, if measured.cut.is_closed { stops.size } else { stops.size - 1 })
  entries.rotate_left(stops[0].offset)
  if count == 1 {
    nodes = [stops[0].node, stops[stops.size - 1].node]
    return [Strand { path, start: stops[0].offset, entries, extent: measured.extent, nodes }]
  }

  List.filled_by(count, n => {
    (from, to) = (stops[n], stops[(n + 1) % stops.size])
    end = if n + 1 == stops.size { size } else { to.offset - stops[0].offset }
    own = copy entries[from.offset - stops[0].offset..end]
    extent = Extent.around(sheet.route(own))
    Strand { path, start: from.offset, entries: own, extent, nodes: [from.node, to.node] }
  })
}
