// Works out which figures lie inside which.
import parallel
import ./cuts { Cut }
import ./ends { End, segment_of }
import ./extents { Extent }
import ./figures { Figure }
import ./geometry { Point, Segment, Tolerance }
import ./network { Network }
import ./octagons { Octagons }
import ./sheet { Sheet }

// A figure is only listed in this many of the closed ones around it, or deep nests would take
// quadratic time. The rest are around those in turn. More than one is for shapes that cross.
pub const max_around = 4

// How many of a figure's scraps are tried, to see whether it's inside another.
pub const probe_count = 8

// Returns the figures inside each. They have to be in the order that `figures.find` gives.
//
// A figure is *settled* if it's a path of its own, with none listed inside it. It never waits, so
// the order of whole paths already puts it before any one path around it. It's left out of those,
// which is what keeps lettering quick.
pub fn find(figures: [Figure], network: Network, sheet: Sheet) -> List<List<Size>> {
  var settled = Octagons.new(figures.map(figure => figure.extent))
  var unsettled = copy settled
  var insides = List<List<Size>>(), counts = List.filled(figures.size, 0)
  tolerance = sheet.tiles.tolerance
  for number, outer in figures {
    var found = unsettled.inside(outer.extent, tolerance)
    if outer.form != :gapped and not outer.is_own_path {
      found.append(settled.inside(outer.extent, tolerance))
    }

    // A mesh's strands may cross, so it's safer to count all that's in its octagon.
    if outer.form != :mesh and not found.is_empty() {
      probes = parallel.map(found, inner => probes_of(figures[inner], network, sheet))
      verdicts = judge(probes, network.route(outer.outline, sheet), tolerance)
      found =
        List.filled_by(found.size, n => n).filter(n => verdicts[n] == :inside).map(n => found[n])
    }

    if outer.form != :gapped {
      for inner in found {
        counts[inner] += 1
        if counts[inner] < max_around { continue }
        settled.put(inner, none)
        unsettled.put(inner, none)
      }

      edit home = if outer.is_own_path and found.is_empty() { settled } else { unsettled }
      home.put(number, outer.extent)
    }

    insides.push(found)
  }

  insides
}

// Where shapes run together, two may meet past a third that's between them, as circles do that
// touch at one point. The two are then a mesh, whose inner paths mustn't wait for the third.
pub fn find_captives(
  edit figures: [Figure],
  insides: [List<Size>],
  network: Network,
  sheet: Sheet,
) {
  tolerance = sheet.tiles.tolerance
  for number, inside in insides {
    if figures[number].form != :mesh or inside.is_empty() { continue }
    paths = copy figures[number].paths
    strands = paths.map(path => network.strands[network.bounds[path]..network.bounds[path + 1]])
    extents = strands.map(own => Extent.around_all(own.map(strand => strand.extent)))
    var octagons = Octagons.new(extents)
    for n, extent in extents { octagons.put(n, extent) }
    for inner in inside {
      found = octagons.inside(figures[inner].extent, tolerance)
      if found.is_empty() { continue }
      probes = found.map(n => probes_along(strands[n].map(strand => strand.entries[..]), sheet))
      for n, verdict in judge(probes, network.route(figures[inner].outline, sheet), tolerance) {
        if verdict == :inside { figures[inner].captives.push(paths[found[n]]) }
      }
    }
  }
}

fn probes_of(figure: Figure, network: Network, sheet: Sheet) -> List<Point> {
  probes_along(figure.outline.map(arm => network.strands[segment_of(arm)].entries[..]), sheet)
}

// Whether each path is inside the outline. All of a path's ends and middles are tried if a few
// can't tell, so this holds of any path that the audit finds enclosed.
pub fn are_inside(paths: [Size], outline: [Point], cuts: [Cut], sheet: Sheet) -> List<Bool> {
  // A probe is rounded to a nanometer, which may push it over an outline. A start needs no
  // rounding.
  margin = max(sheet.tiles.tolerance, 1)
  few = parallel.map(paths, path => {
    cut = cuts[path]
    probes_along(cut.runs.map(run => run[..]), sheet) + [sheet.point(cut.start())]
  })

  var verdicts = judge(few, outline, margin)
  unsure = List.filled_by(paths.size, n => n).into_filtered(n => verdicts[n] == :along)
  if not unsure.is_empty() {
    all = unsure.map(n => {
      cut = cuts[paths[n]]
      cut.route(sheet) + cut.runs.flatten().map(entry => middle_of(entry, sheet))
    })

    for n, verdict in judge(all, outline, margin) { verdicts[unsure[n]] = verdict }
  }

  verdicts.map(verdict => verdict == :inside)
}

fn middle_of(entry: End, sheet: Sheet) -> Point {
  Segment { from, to, .. } = sheet.segment(entry / 2)
  Point { x: (from.x + to.x) / 2, y: (from.y + to.y) / 2 }
}

// The middles of some scraps that are spread along these stretches.
fn probes_along(stretches: [[End]], sheet: Sheet) -> List<Point> {
  size = stretches.sum(entries => entries.size)
  count = min(size, probe_count)
  var probes = List<Point>(), passed = 0
  for entries in stretches {
    while probes.size * size / count < passed + entries.size {
      probes.push(middle_of(entries[probes.size * size / count - passed], sheet))
    }

    passed += entries.size
  }

  probes
}

// `winding` is how often the outline goes around it.
data Probe { point: Point, owner: Size, winding: Int = 0, is_near: Bool = false }

// A figure is inside if the outline winds around some of its probes, and the rest are within the
// tolerance of the outline, where jitter may have pushed them over it. If that's so of all of them,
// it's along the outline.
type Verdict = inside | along | outside

fn judge(points: [List<Point>], outline: [Point], tolerance: Tolerance) -> List<Verdict> {
  var probes = List<Probe>()
  for owner, own in points {
    for point in own { probes.push(Probe { point, owner }) }
  }

  probes.sort_by_int(probe => probe.point.y)
  for n, to in outline {
    from = outline[if n == 0 { outline.size - 1 } else { n - 1 }]
    if from == to { continue }
    first = probes.partition_point(probe => probe.point.y < min(from.y, to.y) - tolerance)
    for edit probe in probes[first..] {
      if probe.point.y > max(from.y, to.y) + tolerance { break }
      probe.pass(Segment { from, to, line: 0 }, tolerance)
    }
  }

  var verdicts = List.filled(points.size, Verdict.along)
  for probe in probes {
    edit verdict = verdicts[probe.owner]
    if probe.winding == 0 and not probe.is_near { verdict = :outside }
    if probe.winding != 0 and verdict == :along { verdict = :inside }
  }

  verdicts
}

fn Probe.pass(edit self, side: Segment, tolerance: Tolerance) {
  (from, to, point) = (side.from, side.to, @point)
  left = i128(to.x - from.x) * (point.y - from.y) - i128(to.y - from.y) * (point.x - from.x)
  if from.y <= point.y < to.y and left > 0 { @winding += 1 }
  if to.y <= point.y < from.y and left < 0 { @winding -= 1 }
  if side.distance_to(point) <= tolerance { @is_near = true }
}
