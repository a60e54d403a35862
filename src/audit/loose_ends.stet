// The part of the audit that looks at the ends that are joined to nothing.
import parallel
import ../geometry/cells { Cells, Shift }
import ../geometry/ends { End }
import ../geometry/geometry { Point, is_within, near_along_each_axis }
import ../plan { Plan }
import ../rules { are_apart }
import ../sheet/sheet { Sheet }

pub fn are_listed(plan: Plan) -> Bool {
  claim if result { rules.open_ends_are_listed(plan) }

  var count = 0
  for index, cut in plan.cuts {
    if cut.is_closed { continue }
    if count + 2 > plan.open_ends.size { return false }
    (first, second) = (plan.open_ends[count], plan.open_ends[count + 1])
    if first.cut != index or first.end != cut.start() { return false }
    if second.cut != index or second.end != cut.finish() { return false }
    count += 2
  }

  count == plan.open_ends.size
}

// Whether some open end could have been joined to the one that's listed as its nearest.
pub fn has_missed_join(plan: Plan, sheet: Sheet) -> Bool {
  missed = parallel.find_where(plan.open_ends, open => {
    open.nearest is some(end)
      and is_within(sheet.point(open.end), sheet.point(end), sheet.tiles.tolerance)
  })

  missed is not none
}

// An end of a speck. They're sorted into columns, and each column from the bottom up.
data Dot { column: Int, y: Int, end: End }

fn Dot.is_before(self, column: Int, y: Int) -> Bool {
  @column < column or (@column == column and @y < y)
}

spec fn are_sorted(dots: [Dot]) -> Bool {
  every later in 0..dots.size {
    every earlier in 0..later {
      not dots[later].is_before(dots[earlier].column, dots[earlier].y)
    }
  }
}

fn dot_at(point: Point, end: End, shift: Shift) -> Dot {
  Dot { column: point.x >> shift, y: point.y, end }
}

pub fn specks_are_alone(plan: Plan, sheet: Sheet) -> Bool {
  claim if result { rules.specks_are_alone(plan, sheet) }

  specks = ends_of_specks(plan)
  if specks.is_empty() { return true }
  are_clear_of(specks, specks + plan.open_ends.map(open => open.end), sheet)
}

fn ends_of_specks(plan: Plan) -> List<End> {
  claim every end: End {
    if rules.is_speck_end(end, plan.discards) { result.has(end) }
  }

  var found = List<End>()
  for discard in plan.discards {
    if discard.why == :speck { found.extend([2 * discard.scrap, 2 * discard.scrap + 1]) }
  }

  found
}

fn are_clear_of(specks: [End], loose: [End], sheet: Sheet) -> Bool {
  claim if result {
    every end in loose {
      every speck in specks { are_apart(end, speck, sheet) }
    }
  }

  shift = Cells.for_radius(sheet.tiles.tolerance).shift
  dots = sorted_dots(specks, shift, sheet)
  verdicts = parallel.filled_by(loose.size, n => is_clear(loose[n], dots, shift, sheet))
  not verdicts.has(false)
}

fn sorted_dots(specks: [End], shift: Shift, sheet: Sheet) -> List<Dot> {
  claim are_sorted(result)
  claim every end in specks { result.has(dot_at(sheet.position(end), end, shift)) }

  var dots = specks.map(end => dot_at(sheet.point(end), end, shift))
  parallel.sort_with(edit dots, (a, b) => a.is_before(b.column, b.y))
  dots
}

spec fn misses_dots(end: End, dots: [Dot], shift: Shift, sheet: Sheet) -> Bool {
  every dot in dots {
    if dot == dot_at(sheet.position(dot.end), dot.end, shift) { are_apart(end, dot.end, sheet) }
  }
}

fn is_clear(end: End, dots: [Dot], shift: Shift, sheet: Sheet) -> Bool {
  proved require are_sorted(dots)
  claim if result { misses_dots(end, dots, shift, sheet) }

  (point, tolerance) = (sheet.point(end), sheet.tiles.tolerance)
  (left, right) = ((point.x - tolerance) >> shift, (point.x + tolerance) >> shift)
  (low, high) = (point.y - tolerance, point.y + tolerance)
  for column in left..right + 1 {
    invariant every dot in dots {
      if left <= dot.column < column and low <= dot.y <= high { are_apart(end, dot.end, sheet) }
    }

    if not is_clear_in_column(end, dots, column, low, high, sheet) { return false }
  }

  prove every dot in dots {
    are_apart(end, dot.end, sheet)
      or (left <= sheet.position(dot.end).x >> shift <= right
        and low <= sheet.position(dot.end).y <= high)
  } by {
    near_along_each_axis(point, sheet.position(dot.end), tolerance)
  }

  true
}

fn is_clear_in_column(
  end: End,
  dots: [Dot],
  column: Int,
  low: Int,
  high: Int,
  sheet: Sheet,
) -> Bool {
  proved require are_sorted(dots)
  claim if result {
    every dot in dots {
      if dot.column == column and low <= dot.y <= high { are_apart(end, dot.end, sheet) }
    }
  }

  start = dots.partition_point(dot => dot.is_before(column, low))
  for n in start..dots.size {
    dot = dots[n]
    if not dot.is_before(column, high + 1) { return true }
    if dot.end / 2 == end / 2 { continue }
    if is_within(sheet.point(end), sheet.point(dot.end), sheet.tiles.tolerance) { return false }
  }

  true
}
