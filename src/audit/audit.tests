import ../joining/discards { Discard }
import ../plan as plans
import ../sheet/tiles { Tiles }
import ../testing/by_hand { cuts_of, plan_of }
import ../testing/drawing { cup, drawn, overshot_square, polygon, sheet_of, square }
import ./accounts { accounts_for }

// A triangle with gaps of 1, 2 and 3, and then a discard of each kind.
fn sample(tolerance: Int = 3) -> Sheet {
  segments = drawn([
    [0, 0, 100, 0],
    [101, 0, 50, 80],
    [50, 82, 0, 3],
    [100, 0, 0, 0],
    [9, 9, 9, 9],
    [500, 0, 501, 0],
  ])

  sheet_of(segments, Tiles.new(tolerance))
}

test "a join that's too wide is caught, within a run, between two or where it closes" {
  runs: List<List<End>> = if each(false, true) { [[0, 2, 4]] } else { [[0], [2], [4]] }
  (closed, open) = ([Cut { runs, is_closed: true }], [Cut { runs, is_closed: false }])
  expect check_cuts(closed, sample(3)) succeeds
  expect check_cuts(closed, sample(2)) fails :wide_join
  expect check_cuts(open, sample(2)) succeeds
  expect check_cuts(open, sample(1)) fails :wide_join
}

type Slip =
  | segment_skipped
  | segment_cut_twice
  | segment_in_place_of_another
  | segment_invented
  | discard_unlisted
  | discard_listed_twice
  | discard_also_cut
  | not_zero_length
  | not_a_speck
  | not_a_double
  | double_of_a_discard

test "each slip in the accounts is caught" {
  var job = plans.make(sample())
  expect accounts_for(job, sample())
  match each(Slip.all) {
    :segment_skipped => job.cuts[0].runs[0].truncate(2)
    :segment_cut_twice => job.cuts[0].runs[0].push(1)
    :segment_in_place_of_another => job.cuts[0].runs[0][1] = job.cuts[0].runs[0][0]
    :segment_invented => job.cuts[0].runs[0][1] = 2 * 6
    :discard_unlisted => job.discards.truncate(2)
    :discard_listed_twice => job.discards.push(job.discards[2])
    :discard_also_cut => job.cuts.push(Cut { runs: [[6]], is_closed: false })
    :not_zero_length => job.discards[2].why = :zero_length
    :not_a_speck => job.discards[0].why = :speck
    :not_a_double => job.discards[0].why = :double_of(1)
    :double_of_a_discard => job.discards[0].why = :double_of(3)
  }

  expect not accounts_for(job, sample())
}

test "a double has to match within half of the shorter one's length" {
  miss = each(5, 6)
  sheet = sheet_of(drawn([[0, 0, 10, 0], [10 + miss, 0, 0, 0]]), Tiles.new(9))
  job = Plan {
    cuts: [Cut { runs: [[0]], is_closed: false }],
    open_ends: [],
    discards: [Discard { scrap: 1, why: :double_of(0) }],
  }

  expect accounts_for(job, sheet) == (miss == 5)
}

test "a shape that's cut after the one around it is caught" {
  side = 1_000_000
  inner = match each(0..3) {
    0 => square(10, 10, 500)
    // These have the frame's own octagon, and the last has its scan lines too.
    depth => polygon([
      (0, 0),
      (side / 2, if depth == 1 { 100_000 } else { 1 }),
      (side, 0),
      (side, side / 2),
      (side, side),
      (side / 2, side),
      (0, side),
      (0, side / 2),
    ])
  }

  sheet = sheet_of(drawn(square(0, 0, side) + inner), Tiles.new(0))
  frame = Cut { runs: [[0, 2], [4, 6]], is_closed: true }
  hole = Cut { runs: List.filled_by(inner.size, n => [u32(8 + 2 * n)]), is_closed: true }
  order = each(Order.all)
  expect check_cuts([hole, frame], sheet, order: order) succeeds
  expect check_cuts([frame, hole], sheet, order: order) fails :outer_first
}

// A frame's four sides, which run on, and then a panel inside it, in this order.
fn framed_panel(order: [Int]) -> (Plan, Sheet) {
  sides = overshot_square(0, 0, 100).chunks(3).map(side => side.list())
  (cuts, sheet) = cuts_of(sides + [square(2, 2, 96)])
  nest = Nest {
    outline: cuts[..4].map(side => side.scraps()[1]),
    rest: [],
    inside: cuts[4].scraps(),
  }

  (Plan { ..plan_of(order.map(n => copy cuts[n]), sheet), nests: [nest] }, sheet)
}

test "a shape that's finished after a frame of several paths is caught" {
  (sound, sheet) = framed_panel([4, 3, 1, 0, 2])
  expect check(sound, sheet) succeeds
  var (job, _) = framed_panel([3, 1, 0, 2, 4])
  if each(false, true) { swap(edit job.nests[0].inside, edit job.nests[0].rest) }
  expect check(job, sheet) fails :outer_first
}

test "the nearest order may cut a neighbor late, but not a hole, an open path inside or a panel" {
  var (cuts, sheet) = cuts_of([square(0, 0, 100), square(each(10, -50), 10, 20)])
  cuts[1].is_closed = each(false, true)

  expect check_cuts(cuts, sheet) fails :outer_first
  if sheet.point(cuts[1].start()).x > 0 {
    expect check_cuts(cuts, sheet, order: :nearest) fails :outer_first
  } else {
    expect check_cuts(cuts, sheet, order: :nearest) succeeds
  }

  (job, framed) = framed_panel([3, 1, 0, 2, 4])
  expect check(Plan { ..job, order: :nearest }, framed) fails :outer_first
}

test "in the nearest order, a path is caught after an outline that it touches, but not in its hollow" {
  outline = cup()[..each(8, 7)].list()
  (inner, is_inside) = each(
    ([[10, 10, 80, 20]].list(), true),
    ([[45, 0, 45, each(30, 32)]].list(), true),
    (polygon([(10, 0), (30, 30), (10, 90)]), true),
    ([[40, 50, 50, 50]].list(), false),
    ([[each(10, 30), 50, 60, 50]].list(), false),
    ([[45, 0, 45, 33]].list(), false),
  )

  (cuts, sheet) = cuts_of([outline, inner], 4)
  (first, second) = (cuts[0], cuts[1])
  expect check_cuts([second, first], sheet, order: :nearest) succeeds
  if is_inside {
    expect check_cuts([first, second], sheet, order: :nearest) fails :outer_first
  } else {
    expect check_cuts([first, second], sheet, order: :nearest) succeeds
  }
}

test "only the paths of a nest's outer shape may wait" {
  var (job, sheet) = framed_panel([4, 3, 1, 0, 2])
  _ = job.nests[0].outline.remove(each(0..4))
  expect check(job, sheet) fails :outer_first
}

test "two exact copies are caught, whichever bins and runs they're in" (offset: i8) {
  rows = [[Int(offset), 0, 200, 0], [200, 0, 201, each(1, 90)]]
  sheet = sheet_of(drawn(rows[..] + [rows[1]]), Tiles.of_cells(3, each(0, 6)))
  second = Cut { runs: [[u32(each(4, 5))]], is_closed: false }
  first: List<End> = if each(false, true) { [0, 2] } else { [2] }
  expect check_cuts([Cut { runs: [first], is_closed: false }, second], sheet) fails :copy_cut
}

// Cuts some scraps by themselves, and calls the others specks.
fn unjoined(sheet: Sheet, cut: [u32], specks: [u32]) -> Plan {
  cuts = cut.map(scrap => Cut { runs: [[2 * scrap]], is_closed: false })
  discards = specks.map(scrap => Discard { scrap, why: :speck })
  Plan { ..plan_of(cuts, sheet), discards }
}

test "a speck or an open end that could have been joined is caught" {
  (gap, left, right) = (each(5, 6), each(2, 50), each(2, 50))
  sheet = sheet_of(drawn([[-left, 0, 0, 0], [gap, 0, gap + right, 0]]), Tiles.new(5))
  lengths = [left, right]
  scraps: List<u32> = [0, 1]
  job = unjoined(sheet, scraps.filter(n => lengths[n] > 5), scraps.filter(n => lengths[n] <= 5))
  if gap == 5 {
    expect check(job, sheet) fails :missed_join
  } else {
    expect check(job, sheet) succeeds
  }
}

test "an open end that's unlisted, misplaced or invented is caught" {
  sheet = sheet_of(drawn([[0, 0, 50, 0], [90, 0, 150, 0]]), Tiles.new(5))
  var job = plans.make(sheet)
  index = each(0..4)
  match each(0..4) {
    0 => { _ = job.open_ends.remove(index) }
    1 => job.open_ends[index].end ^= 1
    2 => job.open_ends[index].cut ^= 1
    else => job.open_ends.push(job.open_ends[index])
  }

  expect check(job, sheet) fails :bad_open_ends
}
