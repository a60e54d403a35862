// The part of the audit that accounts for every segment.
import parallel
import ../geometry/geometry { Segment, Tolerance, is_within, squared_distance }
import ../joining/discards { Discard, batch_size }
import ../paths/cuts { Cut }
import ../plan { Plan }
import ../rules { cut_scraps, is_original, used_scraps }
import ../sheet/sheet { Sheet, nothing_is_lost }
import ./scrap_set { ScrapSet }

// How many cores may mark the scraps that are cut, each in a set of its own.
const parts = 4

// Each segment that was read is cut once, or is discarded once, for a reason that fits it.
pub fn accounts_for(plan: Plan, sheet: Sheet) -> Bool {
  claim if result {
    rules.uses_each_once(plan, sheet) and rules.reasons_are_true(plan, sheet)
  }

  if use_count(plan) != sheet.size { return false }
  originals = originals_in(plan, sheet)
  var used = copy originals
  for discard in plan.discards {
    invariant every scrap: Int {
      if used.holds(scrap) { used_scraps(plan).has(scrap) }
    }

    used.add(discard.scrap)
  }

  if not has_every_scrap(used, sheet) { return false }
  proof none_is_used_twice(used_scraps(plan), sheet)
  all_fit(plan, originals, sheet)
}

// If there are as many uses as segments, and no scrap is missed, then each segment is used once.
proof fn none_is_used_twice(uses: [Int], sheet: Sheet) {
  require uses.size == sheet.size,
    every scrap: Int {
      if sheet.has(scrap) { uses.has(scrap) }
    }

  claim is_permutation(uses.map(scrap => sheet.stored(scrap)), sheet.input())

  used = uses.map(scrap => sheet.stored(scrap))
  prove every segment in sheet.input() { used.has(segment) } by { nothing_is_lost(sheet, segment) }
  same_size_leaves_no_room(sheet.input(), used)
}

proof fn same_size_leaves_no_room(distinct: [Segment], other: [Segment]) {
  require distinct.all_distinct(each => each), distinct.size == other.size
  require every each in distinct { other.has(each) }
  claim is_permutation(other, distinct)

  pigeonhole(distinct, each => each, other)
}

fn use_count(plan: Plan) -> Int {
  claim result == used_scraps(plan).size

  var count = plan.discards.size
  for cut in plan.cuts { count += cut.size() }

  count
}

fn has_every_scrap(used: ScrapSet, sheet: Sheet) -> Bool {
  claim if result {
    every scrap: Int {
      if sheet.has(scrap) { used.holds(scrap) }
    }
  }

  for page in 0..sheet.page_count() {
    (first, size) = sheet.span_of(page)
    if not used.has_all(first, size) { return false }
  }

  true
}

// The scraps that a double may name.
fn originals_in(plan: Plan, sheet: Sheet) -> ScrapSet {
  claim only_originals(result, plan)

  count = plan.cuts.size
  shares = parallel.filled_by(parts, part => {
    scraps_cut_by(plan.cuts, part * count / parts, (part + 1) * count / parts, sheet)
  })

  var found = ScrapSet.new(sheet.scrap_limit())
  for share in shares { found.add_all(share) }

  for discard in plan.discards {
    if discard.why == :speck { found.add(discard.scrap) }
  }

  found
}

spec fn only_originals(scraps: ScrapSet, plan: Plan) -> Bool {
  every scrap: Int {
    if scraps.holds(scrap) { is_original(scrap, plan) }
  }
}

fn scraps_cut_by(cuts: [Cut], start: Size, end: Size, sheet: Sheet) -> ScrapSet {
  claim only_cut(result, cuts)

  var found = ScrapSet.new(sheet.scrap_limit())
  for index in start..end {
    for run in cuts[index].runs {
      for entry in run {
        prove rules.all_entries(cuts).has(entry)
        found.add(entry / 2)
      }
    }
  }

  found
}

spec fn only_cut(scraps: ScrapSet, cuts: [Cut]) -> Bool {
  every scrap: Int {
    if scraps.holds(scrap) { cut_scraps(cuts).has(scrap) }
  }
}

fn all_fit(plan: Plan, originals: ScrapSet, sheet: Sheet) -> Bool {
  claim if result and only_originals(originals, plan) { rules.reasons_are_true(plan, sheet) }

  verdicts = parallel.filled_by(
    plan.discards.size.ceil_div(batch_size),
    batch => batch_fits(plan, batch, originals, sheet),
  )
  prove every index, discard in plan.discards {
    if verdicts[index / batch_size] and only_originals(originals, plan) {
      rules.is_true(discard, plan, sheet)
    }
  }

  not verdicts.has(false)
}

fn batch_fits(plan: Plan, batch: Size, originals: ScrapSet, sheet: Sheet) -> Bool {
  claim if result and only_originals(originals, plan) {
    every index, discard in plan.discards {
      if index / batch_size == batch { rules.is_true(discard, plan, sheet) }
    }
  }

  start = batch * batch_size
  for index in start..min(start + batch_size, plan.discards.size) {
    discards.load_ahead(plan.discards, index, sheet)
    if not fits(plan.discards[index], originals, sheet) { return false }
  }

  true
}

fn fits(discard: Discard, originals: ScrapSet, sheet: Sheet) -> Bool {
  segment = sheet.segment(discard.scrap)
  match discard.why {
    :zero_length => segment.from == segment.to
    :speck =>
      segment.from != segment.to and is_within(segment.from, segment.to, sheet.tiles.tolerance)
    :double_of(scrap) => {
      if not originals.has(scrap) { return false }
      original = sheet.segment(scrap)
      original.line < segment.line and are_twins(segment, original, sheet.tiles.tolerance)
    }
  }
}

fn are_twins(a: Segment, b: Segment, tolerance: Tolerance) -> Bool {
  claim result == rules.are_twins(a, b, tolerance)

  forward = max(squared_distance(a.from, b.from), squared_distance(a.to, b.to))
  backward = max(squared_distance(a.from, b.to), squared_distance(a.to, b.from))
  shorter = min(squared_distance(a.from, a.to), squared_distance(b.from, b.to))
  miss = min(forward, backward)
  miss <= i128(tolerance) * tolerance and 4 * miss <= shorter
}
