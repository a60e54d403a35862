// A plan in a form that's easy to test, with each cut in one list and no sheet. `plain` makes one
// in the plainest way, and `make` by way of the real program.
import ../geometry/ends { End, opposite, point_of, segment_of }
import ../geometry/extents { Extent }
import ../geometry/geometry { Point, Segment, Tolerance, is_within, squared_distance }
import ../joining/discards
import ../joining/doubles
import ../joining/joins
import ../joining/runs
import ../ordering/turns
import ../paths/cuts as real
import ../paths/gaps { OpenEnd }
import ../paths/loops
import ../plan
import ../shapes/layout { Layout }
import ../sheet/sheet { Sheet }
import ../sheet/tiles { Tiles }
import ./drawing { drawn, scraps_of, sheet_of }
import ./plain_cover { plain_area, plain_scanned_length }

pub data Plan {
  // What the ends refer to: the input, without its doubles and its zero-length segments.
  segments: List<Segment>,
  cuts: List<Cut>,
  open_ends: List<OpenEnd>,
  discards: List<Discard>,
}

pub data Cut { entries: List<End>, is_closed: Bool }

pub data Discard { line: Int, reason: Reason }

pub type Reason = zero_length | double_of(line: Int) | speck

pub fn make(input: [Segment], tolerance: Tolerance, order: plan.Order = :usual) -> Plan {
  of_sheet(sheet_of(input, Tiles.new(tolerance)), order)
}

// Whether each path of the plan is closed, and its lines in rising order.
pub fn paths_of(
  rows: [[Int; 4]],
  tolerance: Tolerance,
  order: plan.Order = :usual,
) -> List<(Bool, List<Int>)> {
  job = make(drawn(rows), tolerance, order)
  job.cuts.map(
    cut => (cut.is_closed, cut.entries.map(entry => job.segments[entry / 2].line).sorted())
  )
}

// Each path's earliest line, with no tolerance.
pub fn first_lines(rows: [[Int; 4]], order: plan.Order = :usual) -> List<Int> {
  paths_of(rows, 0, order).map(((_, lines)) => lines[0])
}

pub fn of_sheet(sheet: Sheet, order: plan.Order = :usual) -> Plan {
  job = plan.make(sheet, order)
  gone = Set.of(job.discards.filter(dropped => dropped.why != :speck).map(dropped => dropped.scrap))
  kept = scraps_of(sheet).filter(scrap => not gone.has(scrap))
  var ends = Map<End, End>()
  for position, scrap in kept {
    for side in 0..2 { ends[2 * scrap + u32(side)] = u32(2 * position + side) }
  }

  Plan {
    segments: kept.map(scrap => sheet.segment(scrap)),
    cuts: job.cuts.map(cut => Cut {
      entries: cut.entries().map(end => renumbered(end, ends)),
      is_closed: cut.is_closed,
    }),
    open_ends: job.open_ends.map(open => OpenEnd {
      end: renumbered(open.end, ends),
      cut: open.cut,
      nearest: open.nearest.map(end => renumbered(end, ends)),
    }),
    discards: job.discards.map(dropped => by_line(dropped, scrap => sheet.line(scrap))),
  }
}

fn renumbered(end: End, ends: Map<End, End>) -> End { ends.get(end) else panic("it was dropped") }

fn by_line(dropped: discards.Discard, line_of: fn(u32) -> Int) -> Discard {
  reason = match dropped.why {
    :zero_length => Reason.zero_length
    :double_of(scrap) => Reason.double_of(line_of(scrap))
    :speck => Reason.speck
  }

  Discard { line: line_of(dropped.scrap), reason }
}

// Applies the full rules to all of the input at once, a segment at a time.
pub fn plain(input: [Segment], tolerance: Tolerance) -> Plan {
  sifted = doubles.sift(input, tolerance)
  segments = sifted.kept
  var discards = sifted.discards.map(dropped => by_line(dropped, position => input[position].line))

  cuts = in_turn(segments, joins.join(segments, tolerance, sifted.sides), tolerance)
  for position, segment in segments {
    if not cuts.any(cut => cut.entries.any(entry => segment_of(entry) == position)) {
      discards.push(Discard { line: segment.line, reason: :speck })
    }
  }

  open_ends = open_ends_of(segments, cuts)
  Plan { segments, cuts, open_ends, discards: discards.sorted_by(discard => discard.line) }
}

pub fn Cut.start(self) -> End { @entries[0] }

fn Cut.finish(self) -> End { opposite(@entries[@entries.size - 1]) }

fn trace(segments: [Segment], partners: [End?], tolerance: Tolerance) -> List<Cut> {
  var cuts = List<Cut>(), is_traced = List.filled(segments.size, false)
  for end, partner in partners {
    if partner is none and not is_traced[segment_of(u32(end))] {
      cuts.push(follow(u32(end), partners, edit is_traced))
    }
  }

  for index in 0..segments.size {
    if not is_traced[index] { cuts.push(follow(u32(2 * index), partners, edit is_traced)) }
  }

  for edit cut in cuts {
    cut.start_at_left(segments)
    cut.put_outer_last(segments, tolerance)
  }

  cuts
}

fn follow(start: End, partners: [End?], edit is_traced: [Bool]) -> Cut {
  var entries = List<End>(), entry = start
  loop {
    entries.push(entry)
    is_traced[segment_of(entry)] = true
    entry = partners[opposite(entry)] else return Cut { entries, is_closed: false }
    if entry == start { return Cut { entries, is_closed: true } }
  }
}

fn Cut.start_at_left(edit self, segments: [Segment]) {
  if @is_closed {
    leftmost = @entries.find_min_by(entry => left_to_right(point_of(segments, entry)))
    @entries.rotate_left(leftmost else panic("a cut has a segment"))
  } else if left_to_right(point_of(segments, @finish()))
      < left_to_right(point_of(segments, @start())) {
    @reverse()
  }
}

fn Cut.put_outer_last(edit self, segments: [Segment], tolerance: Tolerance) {
  if @is_closed {
    @entries.rotate_left(loops.best_start(@points(segments), tolerance))
  } else if loops.is_better_backward(@points(segments), tolerance) {
    @reverse()
  }
}

fn Cut.reverse(edit self) { @entries = @entries.reversed().map(entry => opposite(entry)) }

fn left_to_right(point: Point) -> (Int, Int) { (point.x, point.y) }

fn Cut.points(self, segments: [Segment]) -> List<Point> {
  @entries.flat_map(entry => [point_of(segments, entry), point_of(segments, opposite(entry))])
}

fn arranged(segments: [Segment], cuts: [Cut]) -> List<Cut> {
  extents = cuts.map(cut => {
    var extent = Extent.of(point_of(segments, cut.start()))
    for point in cut.points(segments) { extent.include(point) }
    extent
  })

  reaches = extents.map(extent => (extent.due(), extent.y.low, extent.y.high))
  keys = List.filled_by(cuts.size, index => {
    is_measured = cuts[index].is_closed and reaches.count(reach => reach == reaches[index]) > 1
    outline = cuts[index].points(segments)
    cover = if is_measured { cover_of(outline) } else { (0.0, 0.0) }
    (reaches[index], cover, index)
  })

  keys.sorted().map(key => cuts[key.2])
}

// The cuts as they'd be on a sheet of their own, with a run for each segment.
fn as_measured(cuts: [Cut], sheet: Sheet) -> List<real.MeasuredCut> {
  scraps = scraps_of(sheet)
  cuts.map(cut => {
    entries = cut.entries.map(entry => runs.on_sheet(scraps, entry))
    real.MeasuredCut {
      cut: real.Cut { runs: entries.map(entry => [entry]), is_closed: cut.is_closed },
      extent: Extent.around(sheet.route(entries)),
      rank: 0,
    }
  })
}

// Leaves out the specks. Who waits for whom, and what has to be closed, is left to the program's
// own search, which touching_shapes.tests judges.
fn in_turn(segments: [Segment], take partners: List<End?>, tolerance: Tolerance) -> List<Cut> {
  sheet = sheet_of(segments, Tiles.new(tolerance))
  scraps = scraps_of(sheet)
  var pinned = Set<End>()
  loop {
    cuts = arranged(segments, trace(segments, partners, tolerance).filter(cut => {
      first = segments[segment_of(cut.start())]
      cut.entries.size > 1 or not is_within(first.from, first.to, tolerance)
    }))

    paths = as_measured(cuts, sheet)
    needed = match take turns.schedule(paths, Layout.of(paths, sheet, none), sheet, pinned) {
      :needs(found) => found
      :ready(schedule) => return schedule.turns.map(turn => {
        var cut = copy cuts[turn.path]
        cut.entries.rotate_left(turn.start.skipped)
        if turn.start.is_reversed { cut.reverse() }
        cut
      })
    }

    for corner in needed.flat_map(closing => closing.corners) {
      pinned.extend([corner.0, corner.1])
      [a, b] = [corner.0, corner.1].map(end => {
        u32(2 * (scraps.find(end / 2) else panic("it's on the sheet"))) + end % 2
      }) else panic("there are two")

      for edit partner in partners {
        if partner == a or partner == b { partner = none }
      }

      (partners[a], partners[b]) = (b, a)
    }

    joins.join_rest(segments, tolerance, [], edit partners)
  }
}

// The area is rounded, so that a float's error doesn't tell equal ones apart.
fn cover_of(outline: [Point]) -> (F64, F64) {
  (plain_scanned_length(outline), (1e6 * plain_area(outline)).round())
}

fn open_ends_of(segments: [Segment], cuts: [Cut]) -> List<OpenEnd> {
  var found = List<OpenEnd>()
  for index, cut in cuts {
    if cut.is_closed { continue }
    for end in [cut.start(), cut.finish()] { found.push(OpenEnd { end, cut: index }) }
  }

  ends = found.map(open => open.end)
  for edit open in found {
    here = point_of(segments, open.end)
    others = ends.filter(end => end / 2 != open.end / 2)
    open.nearest = others.min_by(end => (squared_distance(here, point_of(segments, end)), end))
  }

  found
}
