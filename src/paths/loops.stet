// Where shapes touch, the joins can make one path of them, in which each is a loop. This chooses
// where such a path starts, so that a loop isn't closed before one that lies inside it.
import ../geometry/extents { Extent }
import ../geometry/geometry { Point, Tolerance, is_far, is_within, signed_area }
import ../sheet/sheet { Sheet }
import ./cuts { Cut }

// Near misses can change a shape's `Extent.due` by up to this many tolerances.
const due_margin = 18

// `has_plain_runs` is as in `Joined`.
pub fn put_outer_last(edit cut: Cut, sheet: Sheet, has_plain_runs: Bool) {
  if has_plain_runs and not has_seam_at_an_end(cut, sheet) { return }
  (route, tolerance) = (cut.route(sheet), sheet.tiles.tolerance)
  if cut.is_closed {
    cut.rotate(best_start(route, tolerance))
  } else if is_better_backward(route, tolerance) {
    cut.reverse()
  }
}

// Whether two of its runs meet within the tolerance of its start or its finish.
fn has_seam_at_an_end(cut: Cut, sheet: Sheet) -> Bool {
  for run in 1..cut.runs.size {
    for seam in [cut.end_before(run, 0), cut.runs[run][0]] {
      for end in [cut.start(), cut.finish()] {
        if is_within(sheet.point(seam), sheet.point(end), sheet.tiles.tolerance) { return true }
      }
    }
  }

  false
}

// How many scraps of a closed route to put off until its end. If it passes its start again, the
// outermost of the loops that meet there is then the last.
pub fn best_start(route: [Point], tolerance: Tolerance) -> Size {
  ends = returns(route, tolerance)
  if ends.size < 2 { return 0 }
  var outer = (0, ends[0])
  for n in 1..ends.size {
    if goes_before(route[outer.0..outer.1], route[ends[n - 1]..ends[n]], tolerance) {
      outer = (ends[n - 1], ends[n])
    }
  }

  outer.1 / 2 % (route.size / 2)
}

// Compares the loops that an open route starts and finishes with. If it has only one of those, the
// rest of the route stands for the other.
pub fn is_better_backward(route: [Point], tolerance: Tolerance) -> Bool {
  head = returns(route, tolerance).last()
  tail = returns(route.reversed(), tolerance).last().map(size => route.size - size)
  first = route[..head else tail else return false]
  last = route[tail else first.size..]
  goes_before(last, first, tolerance)
}

// How many points the route has passed each time that it comes back to its start. It has to have
// been well away first, or the jitter of tiny scraps would pass for a loop.
fn returns(route: [Point], tolerance: Tolerance) -> List<Size> {
  var found = List<Size>(), is_away = false
  for index, point in route {
    if is_far(route[0], point, 2 * tolerance) {
      is_away = true
    } else if is_away and is_within(route[0], point, tolerance) {
      found.push(index + 1)
      is_away = false
    }
  }

  found
}

// Whether `a` would be cut before `b`, as it has to be if it lies inside. Loops that share a
// stretch may reach equally far, give or take their near misses, and then the smaller goes first.
fn goes_before(a: [Point], b: [Point], tolerance: Tolerance) -> Bool {
  lead = Extent.around(b).due() - Extent.around(a).due()
  if lead.abs() > due_margin * tolerance {
    lead > 0
  } else {
    signed_area(a).abs() < signed_area(b).abs()
  }
}
