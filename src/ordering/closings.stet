// Makes a shape's outline a closed path of its own, where no order of the paths will do.
import ../geometry/ends { End, no_end, opposite, point_of, segment_of }
import ../geometry/geometry { Point, is_within }
import ../geometry/grid { Entry, Grid }
import ../joining/joins
import ../joining/runs { Run, on_sheet }
import ../paths/cuts { MeasuredCut }
import ../shapes/network { Network }
import ../shapes/shapes { Shape }
import ../sheet/sheet { Scrap, Sheet }

// The pairs of ends that have to be joined, and the paths that they're on now.
pub data Closing { corners: List<(End, End)>, paths: List<Size> }

// Returns none if the outline is a path of its own already, or can't be made one. `pinned` has the
// ends of earlier closings. They're never parted, so the closings can't go on forever.
pub fn Closing.of(shape: Shape, network: Network, sheet: Sheet, pinned: Set<End>) -> Closing? {
  arms = shape.outline
  if shape.form == :gapped or Set.of(arms.map(arm => segment_of(arm))).size < arms.size {
    return none
  }

  var corners = List<(End, End)>(), is_closed = true
  for n, arm in arms {
    (exit, entry) = (opposite(arm), arms[(n + 1) % arms.size])
    (a, b) = (network.end(exit), network.end(entry))
    corners.push((a, b))
    if network.partner(exit) == entry { continue }
    is_closed = false

    // Two ends at a node may only meet by way of a third.
    is_joinable =
      a / 2 != b / 2 and is_within(sheet.point(a), sheet.point(b), sheet.tiles.tolerance)
    if not is_joinable or pinned.has(a) or pinned.has(b) { return none }
  }

  if is_closed { none } else { Closing { corners, paths: shape.paths } }
}

// Takes out the paths that the closings may change, and returns them joined anew. They have to
// include the specks, since a freed end may reach one.
pub fn rejoin(
  closings: [Closing],
  edit paths: List<MeasuredCut>,
  sheet: Sheet,
) -> List<MeasuredCut> {
  corners = closings.flat_map(closing => closing.corners)
  tolerance = sheet.tiles.tolerance

  // An end that's freed is within the tolerance of a corner, and may reach one that was open.
  points = corners.flat_map(((a, b)) => [a, b].map(end => sheet.point(end)))
  near = Grid.new(points.map(point => Entry { point, value: true }), 2 * tolerance)
  affected = Set.of(closings.flat_map(closing => closing.paths))
  var taken = List<MeasuredCut>()
  for path, edit measured in paths {
    if affected.has(path) or has_end_in(measured, near, sheet) { taken.push(measured.take_out()) }
  }

  paths.retain(measured => not measured.cut.runs.is_empty())
  var scraps = taken.flat_map(measured => measured.cut.scraps())
  sheet.sort_by_line(edit scraps, scrap => scrap)
  var partners = partners_after(corners, taken, scraps, sheet)
  segments = scraps.map(scrap => sheet.segment(scrap))
  joins.join_rest(segments, tolerance, [], edit partners)

  // With a run for each scrap, no junction can be inside one.
  ends = List.filled_by(partners.size, end => point_of(segments, u32(end)))
  var scratch = List<Point>()
  single =
    List.filled_by(scraps.size, n => Run.new(sheet, scraps, ends, [u32(2 * n)], edit scratch))
  cuts.trace(sheet, single, partners.map(partner => partner else no_end))
}

fn has_end_in(measured: MeasuredCut, near: Grid<Bool>, sheet: Sheet) -> Bool {
  not measured.cut.is_closed
    and [measured.cut.start(), measured.cut.finish()].any(end => near.has_near(sheet.point(end)))
}

// The paths' joins, with the corners in place of any that they clash with. The ends are numbered
// by their positions in `scraps`.
fn partners_after(
  corners: [(End, End)],
  paths: [MeasuredCut],
  scraps: [Scrap],
  sheet: Sheet,
) -> List<End?> {
  var renumbered = List.filled(2 * sheet.scrap_limit(), no_end)
  for end in 0..2 * scraps.size { renumbered[on_sheet(scraps, u32(end))] = u32(end) }
  var partners = List<End?>.filled(2 * scraps.size, none)
  for measured in paths {
    entries = measured.cut.entries().map(entry => renumbered[entry])
    for n in (if measured.cut.is_closed { 0 } else { 1 })..entries.size {
      link(opposite(entries[(n + entries.size - 1) % entries.size]), entries[n], edit partners)
    }
  }

  for (a, b) in corners { link(renumbered[a], renumbered[b], edit partners) }
  partners
}

// Joins two ends, and frees any that they were joined to.
fn link(a: End, b: End, edit partners: [End?]) {
  for end in [a, b] {
    if partners[end] is some(freed) { partners[freed] = none }
  }

  (partners[a], partners[b]) = (b, a)
}
