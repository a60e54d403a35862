// The part of the audit that looks at closed paths which have waited past their turn. It works out
// for itself what they're inside, so it catches a shape that the planner's nests leave out.
import ./cuts { Cut }
import ./extents { Extent }
import ./finishes
import ./plan { Nest }
import ./rules { entries_of, stands_clear_inside }
import ./sheet { Sheet }
import ./strokes { Stroke }
import ./unclear { Members }

pub spec fn could_be_inside(inner: Extent, outer: Extent) -> Bool {
  inner.fits_in(outer) and inner.due() < outer.due()
}

// A closed path, and its position among the cuts.
data Turn { time: Size, octagon: Extent }

// A closed path, and those that stand clear inside it but come after it, by their positions.
pub data Overtaking { outer: Size, inners: List<Size> }

pub fn find(cuts: [Cut], octagons: [Extent], nests: [Nest], sheet: Sheet) -> List<Overtaking> {
  require octagons.size == cuts.size
  claim if result.is_empty() {
    every later in 0..cuts.size {
      every earlier in 0..later {
        if could_be_inside(octagons[later], octagons[earlier]) {
          not stands_clear_inside(cuts[later], cuts[earlier], nests, sheet)
        }
      }
    }
  }

  late = late_turns(cuts, octagons)
  if late.is_empty() { return [] }
  found = find_among(late, closed_turns(cuts, octagons), cuts, sheet)
  if found.is_empty() { return [] }
  without_excused(found, cuts, nests, sheet)
}

spec fn lists(found: [Overtaking], inner: Int, outer: Int) -> Bool {
  any each in found { each.outer == outer and each.inners.any(own => own == inner) }
}

fn without_excused(
  found: [Overtaking],
  cuts: [Cut],
  nests: [Nest],
  sheet: Sheet,
) -> List<Overtaking> {
  claim if result.is_empty() {
    every each in found {
      each.outer < cuts.size and every inner in each.inners {
        inner >= cuts.size or rules.is_unclear(cuts[inner], cuts[each.outer], nests, sheet)
      }
    }
  }

  members = Members.new(nests, sheet)
  var rest = List<Overtaking>()
  for Overtaking { outer, inners } in found {
    clear = unclear.clear_ones(inners, cuts[outer], cuts, nests, members, sheet)
    if not clear.is_empty() { rest.push(Overtaking { outer, inners: clear }) }
  }

  rest
}

// The closed paths that come after a closed one that's due later.
fn late_turns(cuts: [Cut], octagons: [Extent]) -> List<Turn> {
  proved require octagons.size == cuts.size
  claim every later in 0..cuts.size {
    every earlier in 0..later {
      if cuts[later].is_closed
          and cuts[earlier].is_closed
          and octagons[later].due() < octagons[earlier].due() {
        result.has(Turn { time: later, octagon: octagons[later] })
      }
    }
  }

  var late = List<Turn>(), latest = Int.min_value()
  for time, octagon in octagons {
    invariant every earlier in 0..time {
      not cuts[earlier].is_closed or octagons[earlier].due() <= latest
    }

    if not cuts[time].is_closed { continue }
    if octagon.due() < latest { late.push(Turn { time, octagon }) }
    latest = max(latest, octagon.due())
  }

  late
}

// They're in columns, so that those which are close in the list are close on the sheet.
fn closed_turns(cuts: [Cut], octagons: [Extent]) -> List<Turn> {
  proved require octagons.size == cuts.size
  claim every time, cut in cuts {
    if cut.is_closed { result.has(Turn { time, octagon: octagons[time] }) }
  }

  var closed = List<Turn>()
  for time, octagon in octagons {
    if cuts[time].is_closed { closed.push(Turn { time, octagon }) }
  }

  lefts = closed.map(turn => turn.octagon.x.low).sorted()
  bits = closed.size.bit_width() / 2
  closed.sorted_by(
    turn => (lefts.partition_point(left => left < turn.octagon.x.low) >> bits, turn.octagon.y.low)
  )
}

spec fn is_overtaken(inner: Turn, outer: Turn, cuts: [Cut], sheet: Sheet) -> Bool {
  outer.time < inner.time < cuts.size
    and inner.octagon.fits_in(outer.octagon)
    and rules.is_inside(cuts[inner.time], cuts[outer.time], sheet)
}

// Halves the outer paths, and keeps only the inner ones that could be late for each half.
fn find_among(inners: [Turn], outers: [Turn], cuts: [Cut], sheet: Sheet) -> List<Overtaking> {
  claim every inner in inners {
    every outer in outers {
      if is_overtaken(inner, outer, cuts, sheet) { lists(result, inner.time, outer.time) }
    }
  }

  if inners.is_empty() or outers.is_empty() { return [] }
  (first, whole) = bounds_of(outers)
  suspects = inners.filter(inner => inner.time > first and inner.octagon.nearly_fits_in(whole, 0))
  if suspects.is_empty() { return [] }
  if outers is [outer] {
    inside = times_inside(suspects, cuts[outer.time], cuts, sheet)
    if inside.is_empty() { return [] }
    return [Overtaking { outer: outer.time, inners: inside }]
  }

  half = outers.size / 2
  find_among(suspects, outers[..half], cuts, sheet)
    + find_among(suspects, outers[half..], cuts, sheet)
}

// The earliest time, and an octagon around them all.
fn bounds_of(turns: [Turn]) -> (Size, Extent) {
  require not turns.is_empty()
  claim every turn in turns { result.0 <= turn.time and turn.octagon.fits_in(result.1) }

  var first = turns[0].time, whole = turns[0].octagon
  for turn in turns {
    first = min(first, turn.time)
    whole.include_all(turn.octagon)
  }

  (first, whole)
}

fn times_inside(inners: [Turn], outer: Cut, cuts: [Cut], sheet: Sheet) -> List<Size> {
  claim every inner in inners {
    if inner.time < cuts.size and rules.is_inside(cuts[inner.time], outer, sheet) {
      result.has(inner.time)
    }
  }

  outline = Stroke.new(outer, sheet)
  var inside = List<Size>()
  for inner in inners {
    if is_inside(cuts[inner.time], outline, sheet) { inside.push(inner.time) }
  }

  inside
}

// A path that doesn't touch the outline is inside it if any of its points is.
fn is_inside(cut: Cut, outline: Stroke, sheet: Sheet) -> Bool {
  proved require outline.is_on(sheet)
  claim result
    or entries_of(cut)
      .any(entry => rules.winding(sheet.position(entry), outline.entries, sheet) == 0)
    or entries_of(cut).any(entry => rules.touches(entry, outline.entries, sheet))

  outline.winding(sheet.point(cut.start()), sheet) != 0
    and outline.find_touch(finishes.in_order([cut]), sheet) is none
}
