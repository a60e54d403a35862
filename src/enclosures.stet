// Works out which figures lie inside which.
import parallel
import ./ends { End, segment_of }
import ./figures { Figure }
import ./geometry { Point, Segment, Tolerance }
import ./network { Network }
import ./octagons { Octagons }
import ./sheet { Sheet }

// A figure is only listed in this many of the closed ones around it, or deep nests would take
// quadratic time. The rest are around those in turn. More than one is for shapes that cross.
const max_around = 4

// How many of a figure's scraps are tried, to see whether it's inside another.
pub const probe_count = 8

// Returns the figures inside each. They have to be in the order that `figures.find` gives.
//
// A figure is *settled* if it's a path of its own, with none listed inside it. It never waits, so
// the order of whole paths already puts it before any one path around it. It's left out of those,
// which is what keeps lettering quick.
pub fn find(figures: [Figure], network: Network, sheet: Sheet) -> List<List<Size>> {
  var settled = Octagons.new(figures.map(figure => figure.extent))
  var unsettled = copy settled
  var insides = List<List<Size>>(), counts = List.filled(figures.size, 0)
  tolerance = sheet.tiles.tolerance
  for number, outer in figures {
    var found = unsettled.inside(outer.extent, tolerance)
    if outer.form != :gapped and not outer.is_own_path {
      found.append(settled.inside(outer.extent, tolerance))
    }

    // A mesh's strands may cross, so it's safer to count all that's in its octagon.
    if outer.form != :mesh and not found.is_empty() {
      probes = parallel.map(found, inner => probes_of(figures[inner], network, sheet))
      verdicts = are_inside(probes, network.route(outer.outline, sheet), tolerance)
      found = List.filled_by(found.size, n => n).filter(n => verdicts[n]).map(n => found[n])
    }

    if outer.form != :gapped {
      for inner in found {
        counts[inner] += 1
        if counts[inner] < max_around { continue }
        settled.put(inner, none)
        unsettled.put(inner, none)
      }

      edit home = if outer.is_own_path and found.is_empty() { settled } else { unsettled }
      home.put(number, outer.extent)
    }

    insides.push(found)
  }

  insides
}

fn probes_of(figure: Figure, network: Network, sheet: Sheet) -> List<Point> {
  probes_along(figure.outline.map(arm => network.strands[segment_of(arm)].entries[..]), sheet)
}

// The middles of some scraps that are spread along these stretches.
pub fn probes_along(stretches: [[End]], sheet: Sheet) -> List<Point> {
  size = stretches.sum(entries => entries.size)
  count = min(size, probe_count)
  var probes = List<Point>(), passed = 0
  for entries in stretches {
    while probes.size * size / count < passed + entries.size {
      Segment { from, to, .. } = sheet.segment(entries[probes.size * size / count - passed] / 2)
      probes.push(Point { x: (from.x + to.x) / 2, y: (from.y + to.y) / 2 })
    }

    passed += entries.size
  }

  probes
}

// `winding` is how often the outline goes around it.
data Probe { point: Point, owner: Size, winding: Int = 0, is_near: Bool = false }

// A figure is inside if the outline winds around some of its probes, and the rest are within the
// tolerance of the outline, where jitter may have pushed them over it.
pub fn are_inside(points: [List<Point>], outline: [Point], tolerance: Tolerance) -> List<Bool> {
  var probes = List<Probe>()
  for owner, own in points {
    for point in own { probes.push(Probe { point, owner }) }
  }

  probes.sort_by_int(probe => probe.point.y)
  for n, to in outline {
    from = outline[if n == 0 { outline.size - 1 } else { n - 1 }]
    if from == to { continue }
    first = probes.partition_point(probe => probe.point.y < min(from.y, to.y) - tolerance)
    for edit probe in probes[first..] {
      if probe.point.y > max(from.y, to.y) + tolerance { break }
      probe.pass(Segment { from, to, line: 0 }, tolerance)
    }
  }

  var has_inner = List.filled(points.size, false), has_outer = List.filled(points.size, false)
  for probe in probes {
    if probe.winding != 0 {
      has_inner[probe.owner] = true
    } else if not probe.is_near {
      has_outer[probe.owner] = true
    }
  }

  List.filled_by(points.size, owner => has_inner[owner] and not has_outer[owner])
}

fn Probe.pass(edit self, side: Segment, tolerance: Tolerance) {
  (from, to, point) = (side.from, side.to, @point)
  left = i128(to.x - from.x) * (point.y - from.y) - i128(to.y - from.y) * (point.x - from.x)
  if from.y <= point.y < to.y and left > 0 { @winding += 1 }
  if to.y <= point.y < from.y and left < 0 { @winding -= 1 }
  if side.distance_to(point) <= tolerance { @is_near = true }
}
