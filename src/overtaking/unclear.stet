// Finds out which paths are excused from coming before a closed one around them.
import ../geometry/extents { Extent }
import ../geometry/octagons { Octagons }
import ../paths/cuts { Cut }
import ../plan { Nest }
import ../rules { is_of_outer_shape, runs_into }
import ../sheet/sheet { Scrap, Sheet }
import ./contours { Contour }

// A scrap of a nest's outer shape, by the positions of both.
data Member { nest: Size, position: Size }

// Finds the members that are near a path. It needs no proof, since one that it missed would only
// excuse less.
pub type Members { all: List<Member>, octagons: Octagons }

pub fn Members.new(nests: [Nest], sheet: Sheet) -> Members {
  var all = List<Member>(), extents = List<Extent>()
  for number, nest in nests {
    for position in 0..nest.outline.size + nest.rest.size {
      segment = sheet.segment(scrap_at(nest, position))
      all.push(Member { nest: number, position })

      // The overlap of its two ends runs backward, and so fits in any octagon that it reaches into.
      extents.push(Extent.of(segment.from).overlap(Extent.of(segment.to)))
    }
  }

  var octagons = Octagons.new(extents)
  for number, extent in extents { octagons.put(number, extent) }
  Members { all, octagons }
}

// Each nest's position, in order, with those of its scraps.
fn Members.near(self, extent: Extent, margin: Size) -> List<(Size, List<Size>)> {
  found = @octagons.inside(extent, margin).sorted().map(number => @all[number])
  found
    .chunks_by(member => member.nest)
    .map(own => (own[0].nest, own.map(member => member.position)))
}

fn scrap_at(nest: Nest, position: Size) -> Scrap {
  claim is_of_outer_shape(result, [nest])

  nest.outline.get(position) else nest.rest[position - nest.outline.size]
}

// Returns the positions of the inner cuts that aren't excused.
pub fn clear_ones(
  inners: [Size],
  outer: Cut,
  cuts: [Cut],
  nests: [Nest],
  members: Members,
  sheet: Sheet,
) -> List<Size> {
  claim every inner in inners {
    inner >= cuts.size or rules.is_unclear(cuts[inner], outer, nests, sheet) or result.has(inner)
  }

  (count, scraps) = shapes_into(outer, nests, members, sheet)
  if count >= 4 or cuts_any(outer, scraps, outer, nests, sheet) { return [] }
  var clear = List<Size>()
  for inner in inners {
    if not cuts_any(cuts[inner], scraps, outer, nests, sheet) { clear.push(inner) }
  }

  clear
}

spec fn are_of_shapes_into(scraps: Set<Scrap>, outer: Cut, nests: [Nest], sheet: Sheet) -> Bool {
  every scrap in scraps {
    any nest in nests {
      runs_into(nest, outer, sheet) and is_of_outer_shape(scrap, [nest])
    }
  }
}

fn cuts_any(cut: Cut, scraps: Set<Scrap>, outer: Cut, nests: [Nest], sheet: Sheet) -> Bool {
  proved require are_of_shapes_into(scraps, outer, nests, sheet)
  claim if result {
    any nest in nests {
      runs_into(nest, outer, sheet) and rules.may_wait(cut, [nest])
    }
  }

  cut.entries().any(entry => scraps.has(entry / 2))
}

// Counts the outer shapes that touch a path with scraps that aren't its own, and returns all their
// scraps that are near it.
fn shapes_into(cut: Cut, nests: [Nest], members: Members, sheet: Sheet) -> (Size, Set<Scrap>) {
  claim result.0 <= nests.count(nest => runs_into(nest, cut, sheet))
  claim are_of_shapes_into(result.1, cut, nests, sheet)

  outline = Contour.new(cut, sheet)
  own = Set.of(outline.entries.map(entry => entry / 2))
  var count = 0, found = Set<Scrap>(), passed = 0
  for (number, positions) in members.near(outline.extent, sheet.tiles.tolerance) {
    invariant 0 <= passed <= nests.size
      and 0 <= count <= nests[..passed].count(nest => runs_into(nest, cut, sheet))
    invariant are_of_shapes_into(found, cut, nests, sheet)

    if number < passed { panic("the nests come in order") }
    scraps = positions.map(position => scrap_at(nests[number], position))
    others = scraps.filter(scrap => not own.has(scrap)).map(scrap => 2 * scrap)
    if outline.find_touch(others, sheet) is none { continue }
    prove runs_into(nests[number], cut, sheet)
    count += 1
    passed = number + 1
    found.extend(scraps)
  }

  (count, found)
}
