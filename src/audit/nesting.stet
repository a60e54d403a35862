// The part of the audit that checks that inner paths come first.
import parallel
import ../geometry/ends { End }
import ../geometry/extents { Extent, Span, inner_is_due_first }
import ../overtaking/late_paths { could_be_inside }
import ../overtaking/overtakings
import ../paths/cuts { Cut }
import ../plan { Nest, Order }
import ../rules { entries_of, lies_within, stays_behind, surrounds }
import ../sheet/sheet { Sheet }
import ./enclosed
import ./finishes
import ./ties

// Whether it's the smallest octagon around these scraps.
pub spec fn is_extent_of(extent: Extent, entries: [End], sheet: Sheet) -> Bool {
  every outer: Extent { extent.fits_in(outer) == surrounds(outer, entries, sheet) }
}

// `parts` has the extent of each of the cut's runs.
pub proof fn runs_make_up_a_cut(cut: Cut, parts: [Extent], whole: Extent, sheet: Sheet) {
  require parts.size == cut.runs.size
  require every n, run in cut.runs { is_extent_of(parts[n], run, sheet) }
  require every outer: Extent {
    whole.fits_in(outer) == parts.all(part => part.fits_in(outer))
  }

  claim is_extent_of(whole, entries_of(cut), sheet)
}

pub fn are_in_order(
  cuts: [Cut],
  octagons: [Extent],
  nests: [Nest],
  order: Order,
  sheet: Sheet,
) -> Bool {
  proved require octagons.size == cuts.size
  proved require every n, cut in cuts { is_extent_of(octagons[n], entries_of(cut), sheet) }
  claim if result { rules.inner_come_first(cuts, nests, order, sheet) }

  may_wait = finishes.which_may_wait(cuts, nests, sheet)
  (keeps_own_rule, keeps_common_rules) = parallel.both_complete(
    () => match order {
      :usual => are_due_in_order(octagons, may_wait)
      :nearest => not enclosed.any_is_late(cuts, octagons, may_wait, sheet)
    },
    () => overtakings.find(cuts, octagons, nests, sheet).is_empty()
      and ties.are_settled(cuts, octagons, may_wait, order, sheet),
  )

  if not keeps_own_rule or not keeps_common_rules { return false }
  prove every later in 0..cuts.size {
    every earlier in 0..later {
      could_be_inside(octagons[later], octagons[earlier])
        or rules.may_follow(entries_of(cuts[later]), entries_of(cuts[earlier]), sheet)
    }
  } by {
    what_is_not_inside_may_follow(
      entries_of(cuts[later]),
      octagons[later],
      entries_of(cuts[earlier]),
      octagons[earlier],
      sheet,
    )
  }

  true
}

fn are_due_in_order(octagons: [Extent], may_wait: [Bool]) -> Bool {
  proved require may_wait.size == octagons.size
  claim if result {
    every later in 0..octagons.size {
      every earlier in 0..later {
        may_wait[later] or octagons[earlier].due() <= octagons[later].due()
      }
    }
  }

  var latest = Int.min_value()
  for n, octagon in octagons {
    invariant every earlier in 0..n { octagons[earlier].due() <= latest }

    if octagon.due() < latest and not may_wait[n] { return false }
    latest = max(latest, octagon.due())
  }

  true
}

proof fn what_is_not_inside_may_follow(
  later: [End],
  inner: Extent,
  earlier: [End],
  outer: Extent,
  sheet: Sheet,
) {
  require is_extent_of(inner, later, sheet), is_extent_of(outer, earlier, sheet)
  claim could_be_inside(inner, outer) or rules.may_follow(later, earlier, sheet)

  if not lies_within(later, earlier, sheet) { return }
  an_octagon_is_convex(outer, later, earlier, sheet)

  // So its octagon fits in the other's, and a smaller one is due first.
  if inner != outer { inner_is_due_first(inner, outer) }
}

proof fn an_octagon_is_convex(octagon: Extent, inner: [End], outer: [End], sheet: Sheet) {
  require lies_within(inner, outer, sheet), surrounds(octagon, outer, sheet)
  claim surrounds(octagon, inner, sheet)

  a_strip_is_convex(1, 0, octagon.x, inner, outer, sheet)
  a_strip_is_convex(0, 1, octagon.y, inner, outer, sheet)
  a_strip_is_convex(1, 1, octagon.sum, inner, outer, sheet)
  a_strip_is_convex(1, -1, octagon.difference, inner, outer, sheet)
}

proof fn a_strip_is_convex(a: Int, b: Int, span: Span, inner: [End], outer: [End], sheet: Sheet) {
  require -1 <= a <= 1, -1 <= b <= 1, lies_within(inner, outer, sheet)
  require stays_behind(outer, a, b, span.high, sheet), stays_behind(outer, -a, -b, -span.low, sheet)
  claim stays_behind(inner, a, b, span.high, sheet), stays_behind(inner, -a, -b, -span.low, sheet)
}
