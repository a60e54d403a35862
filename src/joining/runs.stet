// Scraps that are joined one after another. Later steps handle a whole run at a time, so that they
// don't have to look at every scrap again.
import ../geometry/ends { End, no_end, opposite, reverse_chain, segment_of }
import ../geometry/extents { Extent }
import ../geometry/geometry { Point }
import ../sheet/sheet { Scrap, Sheet }
import ./discards { Discard }
import ./shortcuts { Joint }

pub data Run {
  // The end of the sheet at which each scrap is entered. A run that was dropped has none.
  entries: List<End>,
  extent: Extent,
  // The entry of the scrap with the earliest line, and that line.
  earliest: End,
  earliest_line: Int,
  // The first entry that's farthest left, and the one that would be if the run were reversed.
  leftmost: End,
  leftmost_reversed: End,
}

// The artwork once every join is decided. Runs have two ends, numbered as in ends.stet, and
// `partners` has the one that each is joined to, or `no_end`. The discards are in any groups.
pub data Joined {
  runs: List<Run>,
  partners: List<End>,
  discards: List<List<Discard>>,
  // If so, no third end is within the tolerance of a join inside a run.
  has_plain_runs: Bool,
  // If they're plain, the ends of the sheet that were left to the full rules. No other end is at a
  // junction, and none of these is inside a run.
  tangled_ends: Set<End>? = none,
}

// The artwork while some joins are undecided. `joints` has one for each end of a run, and `tangled`
// counts those that only the full rules are likely to decide.
pub data Stitched {
  runs: List<Run> = [],
  joints: List<Joint> = [],
  // For each bin. A copy is in the bin of its original.
  discards: List<List<Discard>> = [],
  tangled: Size = 0,
  // As in `Joined`.
  tangled_ends: Set<End> = Set(),
}

pub fn Stitched.partners(self) -> List<End> {
  @joints.map(joint => if joint is :to(end) { end } else { no_end })
}

// Discards a run of one scrap, as a copy.
pub fn Stitched.drop(edit self, sheet: Sheet, run: Size, original: Scrap) {
  require @runs[run].entries.size == 1

  discard = Discard { scrap: @runs[run].start() / 2, why: :double_of(original) }
  @discards[sheet.bin_of(original)].push(discard)
  @runs[run].entries.clear()
  (@joints[2 * run], @joints[2 * run + 1]) = (:dropped, :dropped)
}

// The end of the sheet that an end of a run is.
pub fn end_of(runs: [Run], run_end: End) -> End {
  if run_end % 2 == 0 {
    runs[segment_of(run_end)].start()
  } else {
    runs[segment_of(run_end)].finish()
  }
}

// `chain` numbers its ends by their positions in `scraps`, which is in the order of the input,
// and in `points`. `scratch` is only there to be used again.
pub simd fn Run.new(
  sheet: Sheet,
  scraps: [Scrap],
  points: [Point],
  chain: [End],
  edit scratch: List<Point>,
) -> Run {
  scratch.grow_to(2 * chain.size, points[0])
  edit route = scratch[..2 * chain.size]
  var entries = List.filled(chain.size, u32(0)), first = chain[0]
  var ahead = Leftmost { point: points[first], end: first }
  var behind = Leftmost { point: points[opposite(first)], end: opposite(first) }
  for index, entry in chain {
    (from, to) = (points[entry], points[opposite(entry)])
    (route[2 * index], route[2 * index + 1]) = (from, to)
    ahead.include(from, entry)
    behind.include(to, opposite(entry))
    first = min(first, entry)
    entries[index] = on_sheet(scraps, entry)
  }

  Run {
    entries,
    extent: Extent.around(route),
    earliest: on_sheet(scraps, first),
    earliest_line: sheet.line(scraps[segment_of(first)]),
    leftmost: on_sheet(scraps, ahead.end),
    leftmost_reversed: on_sheet(scraps, behind.end),
  }
}

// Two ends at one point are only in the same run if it's a whole cut, which is never reversed if
// it's closed. So keeping the first of them is right for both directions.
data Leftmost { point: Point, end: End }

inline fn Leftmost.include(edit self, point: Point, end: End) {
  if point.x <= @point.x and (point.x < @point.x or point.y < @point.y) {
    self = Leftmost { point, end }
  }
}

pub inline fn on_sheet(scraps: [Scrap], end: End) -> End { 2 * scraps[segment_of(end)] + end % 2 }

pub fn Run.empty() -> Run {
  Run {
    entries: [],
    extent: Extent.of(Point { x: 0, y: 0 }),
    earliest: 0,
    earliest_line: 0,
    leftmost: 0,
    leftmost_reversed: 0,
  }
}

pub fn Run.start(self) -> End { @entries[0] }

pub fn Run.finish(self) -> End { opposite(@entries[@entries.size - 1]) }

pub fn Run.reverse(edit self) {
  reverse_chain(edit @entries)
  @earliest = opposite(@earliest)
  swap(edit @leftmost, edit @leftmost_reversed)
}

pub fn Run.position_of(self, entry: End) -> Int {
  @entries.find(entry) else panic("it's in the run")
}
