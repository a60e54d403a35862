// Where a mesh's strands cross, its outline can be misjudged, and then a closed path of it doesn't
// wait for those inside it. This makes such a path wait by itself, as a nest of its own.
import ../overtaking/late_paths { Overtaking }
import ../overtaking/overtakings
import ../paths/cuts { MeasuredCut }
import ../plan { Nest }
import ../sheet/sheet { Sheet }
import ./waits { Waits }

// Returns the order that the waits give, once none is missing.
pub fn repaired_order(
  edit waits: Waits,
  edit nests: List<Nest>,
  paths: [MeasuredCut],
  sheet: Sheet,
) -> List<Size> {
  loop {
    order = waits.order()
    if order.size < paths.size { panic("some paths have to wait for each other") }
    found = overtakings_in(order, paths, nests, sheet)
    if found.is_empty() { return order }
    for Overtaking { outer, inners } in found {
      for inner in inners { waits.add(order[inner], order[outer]) }
      inside = inners.flat_map(inner => paths[order[inner]].cut.scraps())
      nests.push(Nest { outline: paths[order[outer]].cut.scraps(), rest: [], inside })
    }
  }
}

fn overtakings_in(
  order: [Size],
  paths: [MeasuredCut],
  nests: [Nest],
  sheet: Sheet,
) -> List<Overtaking> {
  // This is the usual case, and saves copying the cuts.
  if order.filter(path => paths[path].cut.is_closed).is_sorted() { return [] }
  overtakings.find(
    order.map(path => copy paths[path].cut),
    order.map(path => paths[path].extent),
    nests,
    sheet,
  )
}
