// The part of the audit that looks at closed paths which have waited past their turn. It works out
// for itself what they're inside, so it catches a shape that the planner's nests leave out.
import ./cuts { Cut }
import ./ends { End }
import ./extents { Extent }
import ./finishes
import ./geometry { Point }
import ./plan { Nest }
import ./rules { entries_of, runs_into, stands_clear_inside }
import ./sheet { Sheet }
import ./touches { Stroke, leftward }

pub spec fn could_be_inside(inner: Extent, outer: Extent) -> Bool {
  inner.fits_in(outer) and inner.due() < outer.due()
}

// A closed path, and its position among the cuts.
data Turn { time: Size, octagon: Extent }

// A closed path, and those that stand clear inside it but come after it, by their positions.
pub data Overtaking { outer: Size, inners: List<Size> }

pub fn find(cuts: [Cut], octagons: [Extent], nests: [Nest], sheet: Sheet) -> List<Overtaking> {
  require octagons.size == cuts.size
  claim if result.is_empty() {
    every later in 0..cuts.size {
      every earlier in 0..later {
        if could_be_inside(octagons[later], octagons[earlier]) {
          not stands_clear_inside(cuts[later], cuts[earlier], nests, sheet)
        }
      }
    }
  }

  late = late_turns(cuts, octagons)
  if late.is_empty() { return [] }
  find_among(late, closed_turns(cuts, octagons), cuts, nests, sheet)
}

// The closed paths that come after a closed one that's due later.
fn late_turns(cuts: [Cut], octagons: [Extent]) -> List<Turn> {
  proved require octagons.size == cuts.size
  claim every later in 0..cuts.size {
    every earlier in 0..later {
      if cuts[later].is_closed
          and cuts[earlier].is_closed
          and octagons[later].due() < octagons[earlier].due() {
        result.has(Turn { time: later, octagon: octagons[later] })
      }
    }
  }

  var late = List<Turn>(), latest = Int.min_value()
  for time, octagon in octagons {
    invariant every earlier in 0..time {
      not cuts[earlier].is_closed or octagons[earlier].due() <= latest
    }

    if not cuts[time].is_closed { continue }
    if octagon.due() < latest { late.push(Turn { time, octagon }) }
    latest = max(latest, octagon.due())
  }

  late
}

// They're in columns, so that those which are close in the list are close on the sheet.
fn closed_turns(cuts: [Cut], octagons: [Extent]) -> List<Turn> {
  proved require octagons.size == cuts.size
  claim every time, cut in cuts {
    if cut.is_closed { result.has(Turn { time, octagon: octagons[time] }) }
  }

  var closed = List<Turn>()
  for time, octagon in octagons {
    if cuts[time].is_closed { closed.push(Turn { time, octagon }) }
  }

  lefts = closed.map(turn => turn.octagon.x.low).sorted()
  bits = closed.size.bit_width() / 2
  closed.sorted_by(
    turn => (lefts.partition_point(left => left < turn.octagon.x.low) >> bits, turn.octagon.y.low)
  )
}

spec fn is_in_time(inner: Turn, outer: Turn, cuts: [Cut], nests: [Nest], sheet: Sheet) -> Bool {
  not (outer.time < inner.time < cuts.size
    and inner.octagon.fits_in(outer.octagon)
    and stands_clear_inside(cuts[inner.time], cuts[outer.time], nests, sheet))
}

// Halves the outer paths, and keeps only the inner ones that could be late for each half.
fn find_among(
  inners: [Turn],
  outers: [Turn],
  cuts: [Cut],
  nests: [Nest],
  sheet: Sheet,
) -> List<Overtaking> {
  claim if result.is_empty() {
    every inner in inners {
      every outer in outers { is_in_time(inner, outer, cuts, nests, sheet) }
    }
  }

  if inners.is_empty() or outers.is_empty() { return [] }
  (first, whole) = bounds_of(outers)
  suspects = inners.filter(inner => inner.time > first and inner.octagon.nearly_fits_in(whole, 0))
  if suspects.is_empty() { return [] }
  if outers is [outer] {
    inside = clear_inside(suspects, cuts[outer.time], cuts, nests, sheet)
    if inside.is_empty() { return [] }
    return [Overtaking { outer: outer.time, inners: inside.map(inner => inner.time) }]
  }

  half = outers.size / 2
  find_among(suspects, outers[..half], cuts, nests, sheet)
    + find_among(suspects, outers[half..], cuts, nests, sheet)
}

// The earliest time, and an octagon around them all.
fn bounds_of(turns: [Turn]) -> (Size, Extent) {
  require not turns.is_empty()
  claim every turn in turns { result.0 <= turn.time and turn.octagon.fits_in(result.1) }

  var first = turns[0].time, whole = turns[0].octagon
  for turn in turns {
    first = min(first, turn.time)
    whole.include_all(turn.octagon)
  }

  (first, whole)
}

fn clear_inside(
  inners: [Turn],
  outer: Cut,
  cuts: [Cut],
  nests: [Nest],
  sheet: Sheet,
) -> List<Turn> {
  claim every inner in inners {
    if inner.time < cuts.size and stands_clear_inside(cuts[inner.time], outer, nests, sheet) {
      result.has(inner)
    }
  }

  outline = Stroke.new(finishes.in_order([outer]), sheet)
  var inside = List<Turn>()
  for inner in inners {
    if is_inside(cuts[inner.time], outline, sheet) { inside.push(inner) }
  }

  if inside.is_empty() { return [] }
  is_unclear = which_are_unclear(cuts, outer, outline, nests, sheet)
  inside.filter(inner => not is_unclear[inner.time])
}

fn which_are_unclear(
  cuts: [Cut],
  outer: Cut,
  outline: Stroke,
  nests: [Nest],
  sheet: Sheet,
) -> List<Bool> {
  proved require outline.entries == entries_of(outer)
  claim result.size == cuts.size
  claim every n, cut in cuts {
    if result[n] { rules.is_unclear(cut, outer, nests, sheet) }
  }

  crossing = nests_into(outer, outline, nests, sheet)
  if crossing.size >= 4 or finishes.which_may_wait([outer], crossing, sheet)[0] {
    return List.filled(cuts.size, true)
  }

  finishes.which_may_wait(cuts, crossing, sheet)
}

// A path that doesn't touch the outline is inside it if any of its points is.
fn is_inside(cut: Cut, outline: Stroke, sheet: Sheet) -> Bool {
  proved require sheet.is_route_of(outline.route, outline.entries)
  claim result
    or entries_of(cut)
      .any(entry => rules.winding(sheet.position(entry), outline.entries, sheet) == 0)
    or entries_of(cut).any(entry => rules.touches(entry, outline.entries, sheet))

  winding(sheet.point(cut.start()), outline, sheet) != 0
    and outline.find_touch(finishes.in_order([cut]), sheet) is none
}

fn winding(point: Point, outline: Stroke, sheet: Sheet) -> Int {
  proved require sheet.is_route_of(outline.route, outline.entries)
  claim result == rules.winding(point, outline.entries, sheet)

  (route, size) = (outline.route, outline.entries.size)
  var total = 0
  for n in 0..size {
    invariant total == range_list(0, n).sum(k => rules.passes_at(k, point, outline.entries, sheet))

    next = route[if n + 1 < size { 2 * (n + 1) } else { 0 }]
    total += passes(point, route[2 * n], route[2 * n + 1]) + passes(point, route[2 * n + 1], next)
  }

  total
}

fn passes(point: Point, from: Point, to: Point) -> Int {
  claim result == rules.passes(point, from, to)

  if (from.y <= point.y) == (to.y <= point.y) { return 0 }
  side = leftward(from, to, point)
  if from.y < to.y { Int(side > 0) } else { -Int(side < 0) }
}

// The nests whose outer shapes touch a path, with scraps that aren't its own.
fn nests_into(cut: Cut, outline: Stroke, nests: [Nest], sheet: Sheet) -> List<Nest> {
  proved require outline.entries == entries_of(cut)
  claim result.size <= nests.count(nest => runs_into(nest, cut, sheet))
  claim every nest in result { nests.has(nest) and runs_into(nest, cut, sheet) }

  own = Set.of(outline.entries.map(entry => entry / 2))
  var found = List<Nest>()
  for n, nest in nests {
    invariant found.size <= nests[..n].count(each => runs_into(each, cut, sheet))

    others = (nest.outline + nest.rest).filter(scrap => not own.has(scrap)).map(scrap => 2 * scrap)
    if outline.find_touch(others, sheet) is not none { found.push(nest) }
  }

  found
}
