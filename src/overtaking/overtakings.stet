// Finds the closed paths that are cut after a closed one that they stand clear inside.
//
// The planner uses it to repair its order, and the audit to refuse one. Neither has to trust the
// other for that, since it's proved against rules.stet, which shares no code with it.
import ../geometry/extents { Extent }
import ../paths/cuts { Cut }
import ../plan { Nest }
import ../rules { entries_of, stands_clear_inside }
import ../sheet/sheet { Sheet }
import ./contours { Contour }
import ./late_paths { Inside, Overtaking, could_be_inside }
import ./unclear { Members }

// It works out for itself what they're inside, so it catches a shape that the nests leave out.
pub fn find(cuts: [Cut], octagons: [Extent], nests: [Nest], sheet: Sheet) -> List<Overtaking> {
  require octagons.size == cuts.size
  claim if result.is_empty() {
    every later in 0..cuts.size {
      every earlier in 0..later {
        if could_be_inside(octagons[later], octagons[earlier]) {
          not stands_clear_inside(cuts[later], cuts[earlier], nests, sheet)
        }
      }
    }
  }

  is_closed = cuts.map(cut => cut.is_closed)
  found = late_paths.find(Clear {}, cuts, octagons, is_closed, is_closed, sheet)
  if found.is_empty() { return [] }
  without_excused(found, cuts, nests, sheet)
}

data Clear {}

Clear is Inside {
  spec fn holds(self, inner: Cut, outer: Cut, sheet: Sheet) -> Bool {
    rules.is_inside(inner, outer, sheet)
  }

  fn may_hold(self, inner: Cut, outline: Contour, sheet: Sheet) -> Bool {
    is_inside(inner, outline, sheet)
  }
}

// A path that doesn't touch the outline is inside it if any of its points is.
fn is_inside(cut: Cut, outline: Contour, sheet: Sheet) -> Bool {
  proved require outline.is_on(sheet)
  claim result
    or entries_of(cut)
      .any(entry => rules.winding(sheet.position(entry), outline.entries, sheet) == 0)
    or entries_of(cut).any(entry => rules.touches(entry, outline.entries, sheet))

  outline.winding(sheet.point(cut.start()), sheet) != 0
    and outline.find_touch(cut.entries(), sheet) is none
}

fn without_excused(
  found: [Overtaking],
  cuts: [Cut],
  nests: [Nest],
  sheet: Sheet,
) -> List<Overtaking> {
  claim if result.is_empty() {
    every each in found {
      each.outer < cuts.size and every inner in each.inners {
        inner >= cuts.size or rules.is_unclear(cuts[inner], cuts[each.outer], nests, sheet)
      }
    }
  }

  members = Members.new(nests, sheet)
  var rest = List<Overtaking>()
  for Overtaking { outer, inners } in found {
    clear = unclear.clear_ones(inners, cuts[outer], cuts, nests, members, sheet)
    if not clear.is_empty() { rest.push(Overtaking { outer, inners: clear }) }
  }

  rest
}
