// Checks a finished plan against the input, so that a bug in the fast code can't spoil a sheet of
// vinyl. A plan that passes is proved to keep the rules in rules.stet.
import parallel
import ../geometry/ends { End }
import ../geometry/extents { Extent }
import ../geometry/geometry { is_within }
import ../paths/cuts { Cut }
import ../plan { Nest, Order, Plan }
import ../rules { are_joinable, entries_of, is_joined_up }
import ../sheet/sheet { Sheet }
import ./accounts
import ./finishes
import ./loose_ends
import ./nesting { is_extent_of }
import ./survey { is_sound }

pub table Flaw  | message: Str {
  bad_accounts  | "loses or repeats a segment, or gives a false reason"
  wide_join     | "joins ends that are too far apart"
  outer_first   | "may cut a shape after one around it"
  copy_cut      | "cuts two segments with the same ends"
  bad_open_ends | "doesn't list just its open ends"
  missed_join   | "leaves ends loose that could be joined"
}

// Fails with a Flaw.
pub fn check(plan: Plan, sheet: Sheet) {
  claim if succeeds { rules.are_kept(plan, sheet) }

  if not accounts.accounts_for(plan, sheet) { fail Flaw.bad_accounts }
  check_cuts(plan.cuts, sheet, plan.nests, plan.order)
  if not finishes.outlines_are_last(plan.cuts, plan.nests, sheet) { fail Flaw.outer_first }
  if not loose_ends.are_listed(plan) { fail Flaw.bad_open_ends }
  if not loose_ends.specks_are_alone(plan, sheet) { fail Flaw.missed_join }
  if loose_ends.has_missed_join(plan, sheet) { fail Flaw.missed_join }
}

fn check_cuts(cuts: [Cut], sheet: Sheet, nests: [Nest] = [], order: Order = :usual) {
  claim if succeeds {
    every cut in cuts { rules.joins_are_close(cut, sheet) }
  }

  claim if succeeds { rules.inner_come_first(cuts, nests, order, sheet) }
  claim if succeeds { rules.have_no_copy(rules.all_entries(cuts), sheet) }

  (runs, firsts) = runs_of(cuts)
  parts = survey.measure(runs, sheet)
  prove every index, cut in cuts {
    every n, run in cut.runs {
      run == runs[firsts[index] + n] and is_sound(run, parts[firsts[index] + n], sheet)
    }
  }

  proof runs_have_every_entry(cuts, runs, firsts)
  if parallel.map(cuts, cut => has_close_seams(cut, sheet)).has(false) { fail Flaw.wide_join }
  octagons = parallel.filled_by(cuts.size, n => octagon_of(cuts[n], parts[firsts[n]..], sheet))
  if not nesting.are_in_order(cuts, octagons, nests, order, sheet) { fail Flaw.outer_first }
}

// `parts` starts with the extent of each of the cut's runs.
fn octagon_of(cut: Cut, parts: [Extent], sheet: Sheet) -> Extent {
  proved require parts.size >= cut.runs.size
  proved require every n, run in cut.runs { is_sound(run, parts[n], sheet) }
  claim is_extent_of(result, entries_of(cut), sheet)

  whole = Extent.around_all(parts[..cut.runs.size])
  proof nesting.runs_make_up_a_cut(cut, parts[..cut.runs.size], whole, sheet)
  whole
}

// Returns all the runs in one list, and the position of each cut's first.
fn runs_of(cuts: [Cut]) -> (List<[End]>, List<Size>) {
  claim result.1.size == cuts.size
  claim every index, cut in cuts { has_runs_at(result.0, result.1[index], cut.runs) }

  var runs = List<[End]>(), firsts = List<Size>()
  for cut in cuts {
    firsts.push(runs.size)
    for run in cut.runs { runs.push(run) }
  }

  (runs, firsts)
}

spec fn has_runs_at(all: [[End]], first: Int, runs: [List<End>]) -> Bool {
  0 <= first <= all.size - runs.size and every n, run in runs { all[first + n] == run }
}

proof fn runs_have_every_entry(cuts: [Cut], runs: [[End]], firsts: [Size]) {
  require firsts.size == cuts.size, every n, cut in cuts { has_runs_at(runs, firsts[n], cut.runs) }
  claim every entry in rules.all_entries(cuts) { runs.flat_map(run => run).has(entry) }

  prove every cut in cuts {
    every run in cut.runs { runs.has(run) }
  }
}

// Looks at the joins between the cut's runs, and the one that closes it.
fn has_close_seams(cut: Cut, sheet: Sheet) -> Bool {
  proved require every run in cut.runs { is_joined_up(run, sheet) }
  claim if result { rules.joins_are_close(cut, sheet) }

  var last = cut.start()
  for index, run in cut.runs {
    invariant is_joined_up(joined(cut.runs[..index]), sheet)
    invariant if index > 0 {
      joined(cut.runs[..index]).last() == last
        and joined(cut.runs[..index]).first() == cut.runs[0][0]
    }

    if index > 0 and not can_join(last, run[0], sheet) { return false }
    last = run[run.size - 1]
  }

  not cut.is_closed or can_join(last, cut.start(), sheet)
}

spec fn joined(runs: [List<End>]) -> [End] { runs.flat_map(run => run) }

fn can_join(entry: End, next: End, sheet: Sheet) -> Bool {
  claim result == are_joinable(entry, next, sheet)

  is_within(sheet.segment_from(entry).to, sheet.point(next), sheet.tiles.tolerance)
}
