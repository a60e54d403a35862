// Finds a path that's still uncut inside another. The usual order never has to ask, since it puts a
// path before any that reaches farther, but any other order does.
//
// It stops at the first few, since listing all that's inside shapes that cross takes quadratic
// time.
import random
import ../geometry/extents { Extent }
import ../geometry/octagons { Octagons, Query }
import ../paths/cuts { Cut }
import ../shapes/probes
import ../sheet/sheet { Sheet }

// What a path is taken to shut in.
pub type Interior =
  | nothing
  // The paths that it winds around, with any gap as a straight line.
  | wound
  // Those, and every closed path within its reach.
  | reach

pub fn Interior.of(cut: Cut) -> Interior {
  if cut.size() == 1 { :nothing } else { :wound }
}

pub type Contents {
  cuts: [Cut],
  extents: [Extent],
  interiors: [Interior],
  uncut: Octagons,
  rng: random.Rng = random.new(0),
}

// With nothing cut. The cuts are in the usual order.
pub fn Contents.new(cuts: [Cut], extents: [Extent], interiors: [Interior]) -> Contents {
  var uncut = Octagons.new(extents)
  for path, extent in extents { uncut.put(path, extent) }
  Contents { cuts, extents, interiors, uncut }
}

pub fn Contents.mark_cut(edit self, path: Size) { @uncut.put(path, none) }

// Only the paths that come earlier count.
//
// The choice among them is random. So a caller that waits for it and asks again only has to do so a
// few times, in whatever order they're cut.
pub fn Contents.any_inside(edit self, outer: Size, sheet: Sheet) -> Size? {
  if @interiors[outer] == :nothing { return none }

  var query = Query.new(@extents[outer], max(sheet.tiles.tolerance, 1), flips: @rng.next())

  // Each batch takes a pass along the outline, so it has about as many probes as that has scraps.
  var batch_size = @cuts[outer].size().ceil_div(probes.probe_count)
  while not query.is_over() {
    suspects = @uncut.go_on(edit query, batch_size).into_filtered(inner => inner < outer)
    batch_size *= 2
    if not suspects.is_empty() and @first_inside(outer, suspects, sheet) is some(inner) {
      return inner
    }
  }

  none
}

// The suspects are within the outer path's reach.
fn Contents.first_inside(self, outer: Size, suspects: [Size], sheet: Sheet) -> Size? {
  if @interiors[outer] == :reach
      and suspects.first_where(inner => @cuts[inner].is_closed) is some(inner) {
    return inner
  }

  probes.paths_inside(suspects, @cuts[outer].route(sheet), @cuts, sheet).first()
}
