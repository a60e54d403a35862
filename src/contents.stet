// Finds a path that's still uncut inside another. The usual order never has to ask, since it puts a
// path before any that reaches farther, but any other order does.
//
// It stops at the first few, since listing all that's inside shapes that cross takes quadratic
// time.
import random
import ./cuts { Cut }
import ./extents { Extent }
import ./octagons { Octagons, Search }
import ./probes
import ./sheet { Sheet }

pub type Contents {
  cuts: [Cut],
  extents: [Extent],
  meshes: Set<Size>,
  uncut: Octagons,
  rng: random.Rng = random.new(0),
}

// With nothing cut. The cuts are in the usual order, and `meshes` has those that are taken to hold
// all the closed paths in their octagons.
pub fn Contents.new(cuts: [Cut], extents: [Extent], take meshes: Set<Size>) -> Contents {
  var uncut = Octagons.new(extents)
  for path, extent in extents { uncut.put(path, extent) }
  Contents { cuts, extents, meshes, uncut }
}

pub fn Contents.mark_cut(edit self, path: Size) { @uncut.put(path, none) }

// Only the paths that come earlier count. A gap in the outer one is taken to be a straight line.
//
// The choice among them is random. So a caller that waits for it and asks again only has to do so a
// few times, in whatever order they're cut.
pub fn Contents.any_inside(edit self, outer: Size, sheet: Sheet) -> Size? {
  cut = @cuts[outer]
  if cut.size() == 1 { return none }

  var search = Search.new(@extents[outer], max(sheet.tiles.tolerance, 1), flips: @rng.next())

  // Each batch takes a pass along the outline, so it has about as many probes as that has scraps.
  var batch_size = cut.size().ceil_div(probes.probe_count)
  while not search.is_over() {
    suspects = @uncut.go_on(edit search, batch_size).into_filtered(inner => inner < outer)
    batch_size *= 2
    if suspects.is_empty() { continue }
    if @meshes.has(outer) and suspects.first_where(inner => @cuts[inner].is_closed) is some(inner) {
      return inner
    }

    if probes.paths_inside(suspects, cut.route(sheet), @cuts, sheet) is [inner, ..] { return inner }
  }

  none
}
