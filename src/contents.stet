// Works out which whole paths lie inside which. The usual order never has to ask, since it puts a
// path before any that reaches farther, but any other order does.
import parallel
import ./cuts { Cut }
import ./enclosures
import ./extents { Extent }
import ./geometry { Point }
import ./octagons { Octagons }
import ./sheet { Sheet }

// Lists some of the earlier paths that are inside each path. Following the lists leads to all the
// closed ones, so deep nests don't take quadratic time. An open path is only listed as a way to the
// closed ones inside it, and its gap is taken to be a straight line.
//
// The cuts are in the usual order. `meshes` has those that hold all that's in their octagons.
pub fn find(cuts: [Cut], extents: [Extent], meshes: Set<Size>, sheet: Sheet) -> List<List<Size>> {
  // A path's core fits in any octagon that it does, or that something inside it does.
  var insides = List<List<Size>>(), cores = extents.list()
  var unlisted = Octagons.new(extents), seen_by = List.filled(cuts.size, -1)

  // A probe is rounded to a nanometer, which may push it over an outline.
  margin = max(sheet.tiles.tolerance, 1)
  for outer, cut in cuts {
    reach = extents[outer]
    var found = List<Size>(), suspects = List<Size>()
    if cut.size() > 1 { suspects = unlisted.inside(reach, margin) }
    while not suspects.is_empty() {
      fitting = suspects.filter(inner => extents[inner].nearly_fits_in(reach, margin))
      var others = suspects.into_filtered(inner => not extents[inner].nearly_fits_in(reach, margin))
      if meshes.has(outer) {
        found.extend(fitting)
      } else if not fitting.is_empty() {
        probes = parallel.map(fitting, inner => probes_of(cuts[inner], sheet))
        for n, is_inside in enclosures.are_inside(probes, cut.route(sheet), margin) {
          if is_inside { found.push(fitting[n]) } else { others.push(fitting[n]) }
        }
      }

      // A path that crosses this one may hold some that are inside both.
      suspects = []
      for other in others {
        for inner in insides[other] {
          is_new = replace(edit seen_by[inner], outer) != outer
          if is_new and cores[inner].nearly_fits_in(reach, margin) { suspects.push(inner) }
        }
      }
    }

    for inner in found {
      unlisted.put(inner, none)
      cores[outer] = cores[outer].overlap(cores[inner])
    }

    if cut.is_closed or not found.is_empty() { unlisted.put(outer, cores[outer]) }
    insides.push(found)
  }

  insides
}

// One is halfway from its last point back to its first. So a gap is tried too, and a closed path
// has a probe that needs no rounding.
fn probes_of(cut: Cut, sheet: Sheet) -> List<Point> {
  first = sheet.point(cut.start())
  last = cut.last_point(sheet)
  gap = Point { x: (first.x + last.x) / 2, y: (first.y + last.y) / 2 }
  enclosures.probes_along(cut.runs.map(run => run[..]), sheet) + [gap]
}
