// The part of the audit that looks for two scraps with exactly the same ends. Each bin's are
// compared on a core of their own, and then those that stray out of their bins.
import ../geometry/ends { End }
import ../geometry/geometry { Point }
import ../rules { have_no_copy, have_same_ends }
import ../sheet/sheet { Sheet }
import ../sheet/tiles { Bin }
import ./marks { are_marks_of, has_copy_anywhere, has_marked_copy, mark_at, mark_of }

// The bin that has both of a scrap's ends, or -1.
spec fn home_of(entry: End, sheet: Sheet) -> Int {
  opaque
  common_bin(sheet.position(entry), sheet.far_position(entry), sheet)
}

inline fn common_bin(a: Point, b: Point, sheet: Sheet) -> Int {
  bin = sheet.tiles.bin(a)
  if bin == sheet.tiles.bin(b) { bin } else { -1 }
}

// Collects the scraps of one bin's runs.
pub data Collector {
  bin: Bin,
  entries: List<End> = [],
  marks: List<u32> = [],
  strays: List<End> = [],
}

pub spec fn Collector.is_right(self, sheet: Sheet) -> Bool {
  are_marks_of(@marks, @entries, sheet) and lists_strays(@strays, @entries, @bin, sheet)
}

spec fn lists_strays(strays: [End], entries: [End], bin: Int, sheet: Sheet) -> Bool {
  every entry in entries { home_of(entry, sheet) == bin or strays.has(entry) }
}

pub inline fn Collector.add(edit self, run: [End], route: [Point], sheet: Sheet) {
  proved require @is_right(sheet), sheet.is_route_of(route, run)
  claim @is_right(sheet) and @entries == old @entries + run and @bin == old @bin

  for n, entry in run {
    invariant are_marks_of(@marks, @entries + run[..n], sheet)

    (from, to) = (route[2 * n], route[2 * n + 1])
    prove mark_of(from, to) == mark_at(entry, sheet)
      and common_bin(from, to, sheet) == home_of(entry, sheet)
    @marks.push(mark_of(from, to))
    if common_bin(from, to, sheet) != @bin { @strays.push(entry) }
  }

  @entries.extend(run)
}

// What's left to compare once a bin's scraps have been compared with each other.
pub data Compared { has_copy: Bool, strays: List<End>, entries: ProofOnly<List<End>> }

pub spec fn Compared.is_right(self, bin: Int, sheet: Sheet) -> Bool {
  (@has_copy or have_no_copy(@entries, sheet)) and lists_strays(@strays, @entries, bin, sheet)
}

pub fn Collector.compare(self, sheet: Sheet) -> Compared {
  proved require @is_right(sheet)
  claim result.is_right(@bin, sheet) and result.entries == @entries

  Compared {
    has_copy: has_marked_copy(@entries, @marks, sheet),
    strays: @strays,
    entries: proof_only(@entries),
  }
}

// `bins` has to cover all of the runs.
pub fn has_copy(runs: [[End]], bins: [Compared], sheet: Sheet) -> Bool {
  proved require every bin, compared in bins { compared.is_right(bin, sheet) }
  proved require every run in runs {
    any compared in bins { run.all(entry => compared.entries.has(entry)) }
  }

  claim result or have_no_copy(runs.flat_map(run => run), sheet)

  if bins.any(compared => compared.has_copy) { return true }
  strays = bins.flat_map(compared => compared.strays)

  // Only artwork that went through the full rules whole has runs that go on into other bins.
  if strays.any(entry => has_home(entry, sheet)) {
    return has_copy_anywhere(runs.flat_map(run => copy run), sheet)
  }

  proof bins_and_strays_leave_no_pair(runs.flat_map(run => run), bins, strays, sheet)
  has_copy_anywhere(strays, sheet)
}

proof fn bins_and_strays_leave_no_pair(
  entries: [End],
  bins: [Compared],
  strays: [End],
  sheet: Sheet,
) {
  require every entry in entries {
    any compared in bins { compared.entries.has(entry) }
  }

  require every bin, compared in bins {
    have_no_copy(compared.entries, sheet) and lists_strays(strays, compared.entries, bin, sheet)
  }

  require every entry in strays { home_of(entry, sheet) < 0 }
  claim if have_no_copy(strays, sheet) { have_no_copy(entries, sheet) }

  prove every a in entries {
    every b in entries {
      if have_same_ends(a, b, sheet) { home_of(a, sheet) == home_of(b, sheet) }
    }
  }
}

fn has_home(entry: End, sheet: Sheet) -> Bool {
  claim result == (home_of(entry, sheet) >= 0)

  segment = sheet.segment_from(entry)
  common_bin(segment.from, segment.to, sheet) >= 0
}
