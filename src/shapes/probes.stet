// Tells whether something is inside an outline, by trying a few of its points.
import parallel
import ../geometry/ends { End }
import ../geometry/geometry { Point, Segment, Tolerance }
import ../paths/cuts { Cut }
import ../sheet/sheet { Sheet }

// How many of its scraps are tried.
pub const probe_count = 8

// `points` has the probes of each candidate.
pub fn those_inside(
  candidates: [Size],
  points: [List<Point>],
  outline: [Point],
  tolerance: Tolerance,
) -> List<Size> {
  accepted(candidates, judge(points, outline, tolerance))
}

// All of a path's ends and middles are tried if a few can't tell, so this returns any path that the
// audit finds enclosed.
pub fn paths_inside(paths: [Size], outline: [Point], cuts: [Cut], sheet: Sheet) -> List<Size> {
  // A probe is rounded to a nanometer, which may push it over an outline. A start needs no
  // rounding.
  margin = max(sheet.tiles.tolerance, 1)
  few = parallel.map(paths, path => {
    cut = cuts[path]
    along(cut.runs.map(run => run[..]), sheet) + [sheet.point(cut.start())]
  })

  var verdicts = judge(few, outline, margin)
  unsure = List.filled_by(paths.size, n => n).into_filtered(n => verdicts[n] == :along)
  if not unsure.is_empty() {
    all = unsure.map(n => {
      cut = cuts[paths[n]]
      cut.route(sheet) + cut.entries().map(entry => middle_of(entry, sheet))
    })

    for n, verdict in judge(all, outline, margin) { verdicts[unsure[n]] = verdict }
  }

  accepted(paths, verdicts)
}

fn accepted(candidates: [Size], verdicts: [Verdict]) -> List<Size> {
  var inside = List<Size>()
  for n, candidate in candidates {
    if verdicts[n] == :inside { inside.push(candidate) }
  }

  inside
}

// The middles of some scraps that are spread along these parts of a path.
pub fn along(parts: [[End]], sheet: Sheet) -> List<Point> {
  size = parts.sum(entries => entries.size)
  count = min(size, probe_count)
  var probes = List<Point>(), passed = 0
  for entries in parts {
    while probes.size * size / count < passed + entries.size {
      probes.push(middle_of(entries[probes.size * size / count - passed], sheet))
    }

    passed += entries.size
  }

  probes
}

fn middle_of(entry: End, sheet: Sheet) -> Point {
  Segment { from, to, .. } = sheet.segment(entry / 2)
  Point { x: (from.x + to.x) / 2, y: (from.y + to.y) / 2 }
}

// `winding` is how often the outline goes around it.
data Probe { point: Point, owner: Size, winding: Int = 0, is_near: Bool = false }

// Something is inside if the outline winds around some of its probes, and the rest are within the
// tolerance of the outline, where jitter may have pushed them over it. If that's so of all of them,
// it's along the outline.
type Verdict = inside | along | outside

fn judge(points: [List<Point>], outline: [Point], tolerance: Tolerance) -> List<Verdict> {
  var probes = List<Probe>()
  for owner, own in points {
    for point in own { probes.push(Probe { point, owner }) }
  }

  probes.sort_by_int(probe => probe.point.y)
  for n, to in outline {
    from = outline[if n == 0 { outline.size - 1 } else { n - 1 }]
    if from == to { continue }
    first = probes.partition_point(probe => probe.point.y < min(from.y, to.y) - tolerance)
    for edit probe in probes[first..] {
      if probe.point.y > max(from.y, to.y) + tolerance { break }
      probe.pass(Segment { from, to, line: 0 }, tolerance)
    }
  }

  var verdicts = List.filled(points.size, Verdict.along)
  for probe in probes {
    edit verdict = verdicts[probe.owner]
    if probe.winding == 0 and not probe.is_near { verdict = :outside }
    if probe.winding != 0 and verdict == :along { verdict = :inside }
  }

  verdicts
}

fn Probe.pass(edit self, side: Segment, tolerance: Tolerance) {
  (from, to, point) = (side.from, side.to, @point)
  left = i128(to.x - from.x) * (point.y - from.y) - i128(to.y - from.y) * (point.x - from.x)
  if from.y <= point.y < to.y and left > 0 { @winding += 1 }
  if to.y <= point.y < from.y and left < 0 { @winding -= 1 }
  if side.distance_to(point) <= tolerance { @is_near = true }
}
