// Checks a finished plan against the input, so that a bug in the fast code can't spoil a sheet of
// vinyl.
import parallel
import ./cuts { Cut }
import ./discards { Dropped }
import ./ends { End }
import ./geometry { Segment, Tolerance, is_close, is_within }
import ./plan { Plan }
import ./sheet { Scrap, Sheet }
import ./tiles { Bin, bin_count }

// How many cores may mark the scraps that are cut, each in a set of its own.
const parts = 4

// No join spans more than the tolerance, including the one that closes a cut.
pub fn joins_are_close(plan: Plan, sheet: Sheet, tolerance: Tolerance) -> Bool {
  bins = runs_by_bin(plan.cuts, sheet)
  parallel.find_where(plan.cuts, cut => has_wide_seam(sheet, cut, tolerance)) is none
    and parallel.find_where(bins, bin => has_wide_join(sheet, bin, tolerance)) is none
}

// Looks at the joins between the cut's runs.
fn has_wide_seam(sheet: Sheet, cut: Cut, tolerance: Tolerance) -> Bool {
  for index, run in cut.runs {
    before = if index > 0 {
      cut.end_before(index, 0)
    } else if cut.is_closed {
      cut.finish()
    } else {
      continue
    }

    if not is_within(sheet.point(before), sheet.point(run[0]), tolerance) { return true }
  }

  false
}

// Every run is in one of these. Most lie in one bin, whose scraps are quicker to load together.
data BinRuns { bin: Bin, runs: List<[End]> }

fn runs_by_bin(cuts: [Cut], sheet: Sheet) -> List<BinRuns> {
  var runs = List<[End]>(), found = List.filled_by(bin_count, bin => BinRuns { bin, runs: [] })
  for cut in cuts {
    for run in cut.runs { runs.push(run) }
  }

  bins = parallel.map(runs, run => sheet.bin_of(run[0] / 2))
  for index, run in runs { found[bins[index]].runs.push(run) }
  found
}

// Looks at the joins within each run.
simd fn has_wide_join(sheet: Sheet, group: BinRuns, tolerance: Tolerance) -> Bool {
  if group.runs.is_empty() { return false }
  _ = sheet.prefetch_bin(group.bin)
  for run in group.runs {
    var knife = sheet.point(run[0])
    for entry in run {
      segment = sheet.segment_from(entry)
      if not is_close(knife, segment.from, tolerance) { return true }
      knife = segment.to
    }
  }

  false
}

// Each scrap of the sheet is cut once, or is discarded once, for a reason that fits it.
pub fn accounts_for(plan: Plan, sheet: Sheet) -> Bool {
  // If there are as many uses as scraps, and no scrap is missed, then none is used twice.
  if plan.cuts.sum(cut => cut.size()) + plan.discards.size != sheet.size { return false }
  var used = cut_scraps(plan.cuts, sheet)
  for dropped in plan.discards {
    if dropped.why == :speck { used.add(dropped.scrap) }
  }

  // A double has to name one of those.
  kept = copy used
  for dropped in plan.discards { used.add(dropped.scrap) }
  var is_whole = true
  sheet.each_page((first, size) => { is_whole = is_whole and used.has_all(first, size) })
  batches = plan.discards.chunks(discards.batch_size).list()
  is_whole and parallel.find_where(batches, batch => has_misfit(batch, kept, sheet)) is none
}

fn has_misfit(batch: [Dropped], kept: Scraps, sheet: Sheet) -> Bool {
  var is_found = false
  discards.each_loaded(batch, sheet, dropped => if not fits(dropped, kept, sheet) {
    is_found = true
  })

  is_found
}

fn cut_scraps(cuts: [Cut], sheet: Sheet) -> Scraps {
  parallel.fold(
    cuts.size,
    parts,
    Scraps { words: List.filled(sheet.scrap_limit().ceil_div(64), u64(0)) },
    (edit found, index) => for run in cuts[index].runs {
      for entry in run { found.add(entry / 2) }
    },
    (edit found, take more) => for index, word in more.words { found.words[index] |= word },
  )
}

fn fits(dropped: Dropped, kept: Scraps, sheet: Sheet) -> Bool {
  segment = sheet.segment(dropped.scrap)
  match dropped.why {
    :zero_length => segment.from == segment.to
    :speck => is_within(segment.from, segment.to, sheet.tiles.tolerance)
    :double_of(scrap) => {
      if not kept.has(scrap) { return false }
      original = sheet.segment(scrap)
      original.line < segment.line and has_same_ends(segment, original, sheet.tiles.tolerance)
    }
  }
}

fn has_same_ends(a: Segment, b: Segment, tolerance: Tolerance) -> Bool {
  (is_within(a.from, b.from, tolerance) and is_within(a.to, b.to, tolerance))
    or (is_within(a.from, b.to, tolerance) and is_within(a.to, b.from, tolerance))
}

// A set with a bit for each scrap.
type Scraps { words: List<u64> }

fn Scraps.add(edit self, scrap: Scrap) { @words[scrap / 64] |= u64(1) << (scrap % 64) }

fn Scraps.has(self, scrap: Scrap) -> Bool { (@words[scrap / 64] >> (scrap % 64)) & 1 == 1 }

fn Scraps.has_all(self, first: Scrap, count: Size) -> Bool {
  var scrap = Int(first)
  while scrap < first + count {
    if not @has(u32(scrap)) { return false }
    scrap += if @words[scrap / 64] == u64.max_value() { 64 - scrap % 64 } else { 1 }
  }

  true
}
