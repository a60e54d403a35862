// Checks a finished plan against the input, so that a bug in the fast code can't spoil a sheet of
// vinyl.
import parallel
import ./cuts { Cut }
import ./discards { Dropped }
import ./geometry { Segment, Tolerance, is_within }
import ./plan { Plan }
import ./sheet { Scrap, Sheet }

// How many cores may mark the scraps that are cut, each in a set of its own.
const parts = 4

// No join spans more than the tolerance, including the one that closes a cut.
pub fn joins_are_close(plan: Plan, sheet: Sheet, tolerance: Tolerance) -> Bool {
  parallel.find_where(plan.cuts, cut => has_wide_join(sheet, cut, tolerance)) is none
}

simd fn has_wide_join(sheet: Sheet, cut: Cut, tolerance: Tolerance) -> Bool {
  var knife = sheet.point(if cut.is_closed { cut.finish() } else { cut.start() }), is_wide = false
  for run in cut.runs {
    sheet.each_entered(run, segment => {
      if not is_within(knife, segment.from, tolerance) { is_wide = true }
      knife = segment.to
    })
  }

  is_wide
}

// Each scrap of the sheet is cut once, or is discarded once, for a reason that fits it.
pub fn accounts_for(plan: Plan, sheet: Sheet) -> Bool {
  // If there are as many uses as scraps, and no scrap is missed, then none is used twice.
  if plan.cuts.sum(cut => cut.size()) + plan.discards.size != sheet.size { return false }
  var used = cut_scraps(plan.cuts, sheet)
  for dropped in plan.discards {
    if dropped.why == :speck { used.add(dropped.scrap) }
  }

  // A double has to name one of those.
  kept = copy used
  for dropped in plan.discards { used.add(dropped.scrap) }
  var is_whole = true
  sheet.each_page((first, size) => { is_whole = is_whole and used.has_all(first, size) })
  is_whole and parallel.find_where(plan.discards, dropped => not fits(dropped, kept, sheet)) is none
}

fn cut_scraps(cuts: [Cut], sheet: Sheet) -> Scraps {
  parallel.fold(
    cuts.size,
    parts,
    Scraps { words: List.filled(sheet.scrap_limit().ceil_div(64), u64(0)) },
    (edit found, index) => for run in cuts[index].runs {
      for entry in run { found.add(entry / 2) }
    },
    (edit found, take more) => for index, word in more.words { found.words[index] |= word },
  )
}

fn fits(dropped: Dropped, kept: Scraps, sheet: Sheet) -> Bool {
  segment = sheet.segment(dropped.scrap)
  match dropped.why {
    :zero_length => segment.from == segment.to
    :speck => is_within(segment.from, segment.to, sheet.tiles.tolerance)
    :double_of(scrap) => {
      if not kept.has(scrap) { return false }
      original = sheet.segment(scrap)
      original.line < segment.line and has_same_ends(segment, original, sheet.tiles.tolerance)
    }
  }
}

fn has_same_ends(a: Segment, b: Segment, tolerance: Tolerance) -> Bool {
  (is_within(a.from, b.from, tolerance) and is_within(a.to, b.to, tolerance))
    or (is_within(a.from, b.to, tolerance) and is_within(a.to, b.from, tolerance))
}

// A set with a bit for each scrap.
type Scraps { words: List<u64> }

fn Scraps.add(edit self, scrap: Scrap) { @words[scrap / 64] |= u64(1) << (scrap % 64) }

fn Scraps.has(self, scrap: Scrap) -> Bool { (@words[scrap / 64] >> (scrap % 64)) & 1 == 1 }

fn Scraps.has_all(self, first: Scrap, count: Size) -> Bool {
  var scrap = Int(first)
  while scrap < first + count {
    if not @has(u32(scrap)) { return false }
    scrap += if @words[scrap / 64] == u64.max_value() { 64 - scrap % 64 } else { 1 }
  }

  true
}
