// The part of the audit that looks at paths which have waited past their turn. It works out for
// itself what they're inside, so it catches a shape that the planner's nests leave out.
import ./cover
import ./cuts { Cut }
import ./ends { End }
import ./extents { Extent }
import ./geometry { Point, Segment }
import ./plan { Nest }
import ./rules { entries_of, stands_clear_inside }
import ./sheet { Sheet }
import ./strokes { Stroke }
import ./unclear { Members }

pub spec fn could_be_inside(inner: Extent, outer: Extent) -> Bool {
  inner.fits_in(outer) and inner.due() < outer.due()
}

// A path, and its position among the cuts.
data Turn { time: Size, octagon: Extent }

// A path, and those that are inside it but come after it, by their positions.
pub data Overtaking { outer: Size, inners: List<Size> }

// The two ways to be inside, as in `rules.is_inside` and `rules.is_enclosed`.
type Fit = clear | enclosed

spec fn Fit.holds(self, inner: Cut, outer: Cut, sheet: Sheet) -> Bool {
  match self {
    :clear => rules.is_inside(inner, outer, sheet)
    :enclosed => rules.is_enclosed(inner, outer, sheet)
  }
}

// Looks for closed paths that stand clear inside closed ones.
pub fn find(cuts: [Cut], octagons: [Extent], nests: [Nest], sheet: Sheet) -> List<Overtaking> {
  require octagons.size == cuts.size
  claim if result.is_empty() {
    every later in 0..cuts.size {
      every earlier in 0..later {
        if could_be_inside(octagons[later], octagons[earlier]) {
          not stands_clear_inside(cuts[later], cuts[earlier], nests, sheet)
        }
      }
    }
  }

  is_closed = cuts.map(cut => cut.is_closed)
  late = late_turns(octagons, is_closed, is_closed, with_ties: false)
  if late.is_empty() { return [] }
  found = find_among(late, in_columns(octagons, is_closed), :clear, cuts, sheet)
  if found.is_empty() { return [] }
  without_excused(found, cuts, nests, sheet)
}

// Whether any path, apart from those that may wait, follows an outline that encloses it.
pub fn has_enclosed(cuts: [Cut], octagons: [Extent], may_wait: [Bool], sheet: Sheet) -> Bool {
  require octagons.size == cuts.size, may_wait.size == cuts.size
  claim result or every later in 0..cuts.size {
    every earlier in 0..later {
      if could_be_inside(octagons[later], octagons[earlier]) and not may_wait[later] {
        not rules.is_enclosed(cuts[later], cuts[earlier], sheet)
      }
    }
  }

  is_outline = cuts.map(cut => cut.size() > 1)
  late = late_turns(octagons, may_wait.map(may => not may), is_outline, with_ties: true)
  outlines = in_columns(octagons, is_outline)
  found = find_among(late, outlines, :enclosed, cuts, sheet)
  prove every later in 0..cuts.size {
    every earlier in 0..later {
      if could_be_inside(octagons[later], octagons[earlier])
          and not may_wait[later]
          and rules.is_enclosed(cuts[later], cuts[earlier], sheet) {
        lists(found, later, earlier)
      }
    }
  }

  found.any(each => each.inners.any(inner => {
    octagons[inner].due() < octagons[each.outer].due()
      or (not may_wait[each.outer]
        and covers_less(cuts[inner], cuts[each.outer], octagons[inner], sheet))
  }))
}

// For two paths that reach exactly as far. As in the usual order, that one has to go first.
fn covers_less(cut: Cut, other: Cut, octagon: Extent, sheet: Sheet) -> Bool {
  cover.is_less(cut.outline(sheet), other.outline(sheet), octagon.y)
}

spec fn lists(found: [Overtaking], inner: Int, outer: Int) -> Bool {
  any each in found { each.outer == outer and each.inners.any(own => own == inner) }
}

fn without_excused(
  found: [Overtaking],
  cuts: [Cut],
  nests: [Nest],
  sheet: Sheet,
) -> List<Overtaking> {
  claim if result.is_empty() {
    every each in found {
      each.outer < cuts.size and every inner in each.inners {
        inner >= cuts.size or rules.is_unclear(cuts[inner], cuts[each.outer], nests, sheet)
      }
    }
  }

  members = Members.new(nests, sheet)
  var rest = List<Overtaking>()
  for Overtaking { outer, inners } in found {
    clear = unclear.clear_ones(inners, cuts[outer], cuts, nests, members, sheet)
    if not clear.is_empty() { rest.push(Overtaking { outer, inners: clear }) }
  }

  rest
}

// The inner paths that come after an outer one that's due later, or `with_ties`, no sooner.
fn late_turns(
  octagons: [Extent],
  is_inner: [Bool],
  is_outer: [Bool],
  with_ties: Bool,
) -> List<Turn> {
  proved require is_inner.size == octagons.size, is_outer.size == octagons.size
  claim every later in 0..octagons.size {
    every earlier in 0..later {
      if is_inner[later] and is_outer[earlier] and octagons[later].due() < octagons[earlier].due() {
        result.has(Turn { time: later, octagon: octagons[later] })
      }
    }
  }

  var late = List<Turn>(), latest = Int.min_value()
  for time, octagon in octagons {
    invariant every earlier in 0..time {
      not is_outer[earlier] or octagons[earlier].due() <= latest
    }

    is_late = octagon.due() < latest or (with_ties and octagon.due() == latest)
    if is_inner[time] and is_late { late.push(Turn { time, octagon }) }
    if is_outer[time] { latest = max(latest, octagon.due()) }
  }

  late
}

// The outer paths, sorted so that those which are close in the list are close on the sheet.
fn in_columns(octagons: [Extent], is_outer: [Bool]) -> List<Turn> {
  proved require is_outer.size == octagons.size
  claim every time, octagon in octagons {
    if is_outer[time] { result.has(Turn { time, octagon }) }
  }

  var outers = List<Turn>()
  for time, octagon in octagons {
    if is_outer[time] { outers.push(Turn { time, octagon }) }
  }

  lefts = outers.map(turn => turn.octagon.x.low).sorted()
  bits = outers.size.bit_width() / 2
  outers.sorted_by(
    turn => (lefts.partition_point(left => left < turn.octagon.x.low) >> bits, turn.octagon.y.low)
  )
}

spec fn is_overtaken(inner: Turn, outer: Turn, fit: Fit, cuts: [Cut], sheet: Sheet) -> Bool {
  outer.time < inner.time < cuts.size
    and inner.octagon.fits_in(outer.octagon)
    and fit.holds(cuts[inner.time], cuts[outer.time], sheet)
}

// Halves the outer paths, and keeps only the inner ones that could be late for each half.
fn find_among(
  inners: [Turn],
  outers: [Turn],
  fit: Fit,
  cuts: [Cut],
  sheet: Sheet,
) -> List<Overtaking> {
  claim every inner in inners {
    every outer in outers {
      if is_overtaken(inner, outer, fit, cuts, sheet) { lists(result, inner.time, outer.time) }
    }
  }

  if inners.is_empty() or outers.is_empty() { return [] }
  (first, whole) = bounds_of(outers)
  suspects = inners.filter(inner => inner.time > first and inner.octagon.nearly_fits_in(whole, 0))
  if suspects.is_empty() { return [] }
  if outers is [outer] {
    inside = times_inside(suspects, cuts[outer.time], fit, cuts, sheet)
    if inside.is_empty() { return [] }
    return [Overtaking { outer: outer.time, inners: inside }]
  }

  half = outers.size / 2
  find_among(suspects, outers[..half], fit, cuts, sheet)
    + find_among(suspects, outers[half..], fit, cuts, sheet)
}

// The earliest time, and an octagon around them all.
fn bounds_of(turns: [Turn]) -> (Size, Extent) {
  require not turns.is_empty()
  claim every turn in turns { result.0 <= turn.time and turn.octagon.fits_in(result.1) }

  var first = turns[0].time, whole = turns[0].octagon
  for turn in turns {
    first = min(first, turn.time)
    whole.include_all(turn.octagon)
  }

  (first, whole)
}

fn times_inside(inners: [Turn], outer: Cut, fit: Fit, cuts: [Cut], sheet: Sheet) -> List<Size> {
  claim every inner in inners {
    if inner.time < cuts.size and fit.holds(cuts[inner.time], outer, sheet) {
      result.has(inner.time)
    }
  }

  outline = Stroke.new(outer, sheet)
  var inside = List<Size>()
  for inner in inners {
    fits = match fit {
      :clear => is_inside(cuts[inner.time], outline, sheet)
      :enclosed => is_enclosed(cuts[inner.time], outline, sheet)
    }

    if fits { inside.push(inner.time) }
  }

  inside
}

// A path that doesn't touch the outline is inside it if any of its points is.
fn is_inside(cut: Cut, outline: Stroke, sheet: Sheet) -> Bool {
  proved require outline.is_on(sheet)
  claim result
    or entries_of(cut)
      .any(entry => rules.winding(sheet.position(entry), outline.entries, sheet) == 0)
    or entries_of(cut).any(entry => rules.touches(entry, outline.entries, sheet))

  outline.winding(sheet.point(cut.start()), sheet) != 0
    and outline.find_touch(cut.entries(), sheet) is none
}

fn is_enclosed(cut: Cut, outline: Stroke, sheet: Sheet) -> Bool {
  proved require outline.is_on(sheet)
  claim result
    or entries_of(cut).any(
      entry => rules.samples(entry, sheet)
        .any(point => rules.is_outside(point, outline.entries, sheet))
    )
    or not entries_of(cut).any(
      entry => rules.samples(entry, sheet)
        .any(point => rules.winding(point, outline.entries, sheet) != 0)
    )

  // This nearly always settles it, and saves listing the scraps.
  if outline.has_outside(sheet.point(cut.start()), sheet) { return false }
  var is_wound_around = false
  for entry in cut.entries() {
    for point in samples(entry, sheet) {
      if outline.has_outside(point, sheet) { return false }
      if outline.winding(point, sheet) != 0 { is_wound_around = true }
    }
  }

  is_wound_around
}

fn samples(entry: End, sheet: Sheet) -> [Point; 3] {
  claim result == rules.samples(entry, sheet)

  Segment { from, to, .. } = sheet.segment_from(entry)
  [from, Point { x: (from.x + to.x) / 2, y: (from.y + to.y) / 2 }, to]
}
