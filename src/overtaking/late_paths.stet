// Searches for paths that are cut after one that they're inside. The caller says what "inside"
// means, and the search is proved to miss no such pair.
import ../geometry/extents { Extent }
import ../paths/cuts { Cut }
import ../rules { entries_of }
import ../sheet/sheet { Sheet }
import ./contours { Contour }

pub spec fn could_be_inside(inner: Extent, outer: Extent) -> Bool {
  inner.fits_in(outer) and inner.due() < outer.due()
}

// A path, and its position among the cuts.
data TimedPath { time: Size, octagon: Extent }

// A path, and those that are inside it but come after it, by their positions.
pub data Overtaking { outer: Size, inners: List<Size> }

// A way for one path to be inside another.
pub trait Inside {
  spec holds(self, inner: Cut, outer: Cut, sheet: Sheet) -> Bool

  // The test that runs, with the outer path loaded.
  may_hold(self, inner: Cut, outline: Contour, sheet: Sheet) -> Bool
    proved require outline.is_on(sheet)
    claim result or every outer: Cut {
      entries_of(outer) != outline.entries or not @holds(inner, outer, sheet)
    }
}

// Only looks at the paths that are marked as inner ones, and as outer ones.
pub fn find(
  inside: any Inside,
  cuts: [Cut],
  octagons: [Extent],
  is_inner: [Bool],
  is_outer: [Bool],
  sheet: Sheet,
) -> List<Overtaking> {
  require octagons.size == cuts.size, is_inner.size == cuts.size, is_outer.size == cuts.size
  claim every later in 0..cuts.size {
    every earlier in 0..later {
      if is_inner[later]
          and is_outer[earlier]
          and could_be_inside(octagons[later], octagons[earlier])
          and inside.holds(cuts[later], cuts[earlier], sheet) {
        lists(result, later, earlier)
      }
    }
  }

  late = late_ones(octagons, is_inner, is_outer)
  if late.is_empty() { return [] }
  find_among(late, in_columns(octagons, is_outer), inside, cuts, sheet)
}

pub spec fn lists(found: [Overtaking], inner: Int, outer: Int) -> Bool {
  any each in found { each.outer == outer and each.inners.any(own => own == inner) }
}

// The inner paths that come after an outer one that's due later.
fn late_ones(octagons: [Extent], is_inner: [Bool], is_outer: [Bool]) -> List<TimedPath> {
  proved require is_inner.size == octagons.size, is_outer.size == octagons.size
  claim every later in 0..octagons.size {
    every earlier in 0..later {
      if is_inner[later] and is_outer[earlier] and octagons[later].due() < octagons[earlier].due() {
        result.has(TimedPath { time: later, octagon: octagons[later] })
      }
    }
  }

  var late = List<TimedPath>(), latest = Int.min_value()
  for time, octagon in octagons {
    invariant every earlier in 0..time {
      not is_outer[earlier] or octagons[earlier].due() <= latest
    }

    if is_inner[time] and octagon.due() < latest { late.push(TimedPath { time, octagon }) }
    if is_outer[time] { latest = max(latest, octagon.due()) }
  }

  late
}

// The outer paths, sorted so that those which are close in the list are close on the sheet.
fn in_columns(octagons: [Extent], is_outer: [Bool]) -> List<TimedPath> {
  proved require is_outer.size == octagons.size
  claim every time, octagon in octagons {
    if is_outer[time] { result.has(TimedPath { time, octagon }) }
  }

  var outers = List<TimedPath>()
  for time, octagon in octagons {
    if is_outer[time] { outers.push(TimedPath { time, octagon }) }
  }

  lefts = outers.map(path => path.octagon.x.low).sorted()
  bits = outers.size.bit_width() / 2
  outers.sorted_by(
    path => (lefts.partition_point(left => left < path.octagon.x.low) >> bits, path.octagon.y.low)
  )
}

spec fn is_overtaken(
  inner: TimedPath,
  outer: TimedPath,
  inside: any Inside,
  cuts: [Cut],
  sheet: Sheet,
) -> Bool {
  outer.time < inner.time < cuts.size
    and could_be_inside(inner.octagon, outer.octagon)
    and inside.holds(cuts[inner.time], cuts[outer.time], sheet)
}

// Halves the outer paths, and keeps only the inner ones that could be late for each half.
fn find_among(
  inners: [TimedPath],
  outers: [TimedPath],
  inside: any Inside,
  cuts: [Cut],
  sheet: Sheet,
) -> List<Overtaking> {
  claim every inner in inners {
    every outer in outers {
      if is_overtaken(inner, outer, inside, cuts, sheet) { lists(result, inner.time, outer.time) }
    }
  }

  if inners.is_empty() or outers.is_empty() { return [] }
  (first, whole) = bounds_of(outers)
  suspects = inners.filter(inner => inner.time > first and inner.octagon.nearly_fits_in(whole, 0))
  if suspects.is_empty() { return [] }
  if outers is [outer] {
    smaller = suspects.filter(inner => inner.octagon != outer.octagon)
    if smaller.is_empty() { return [] }
    times = times_inside(smaller, cuts[outer.time], inside, cuts, sheet)
    if times.is_empty() { return [] }
    return [Overtaking { outer: outer.time, inners: times }]
  }

  half = outers.size / 2
  find_among(suspects, outers[..half], inside, cuts, sheet)
    + find_among(suspects, outers[half..], inside, cuts, sheet)
}

// The earliest time, and an octagon around them all.
fn bounds_of(paths: [TimedPath]) -> (Size, Extent) {
  require not paths.is_empty()
  claim every path in paths { result.0 <= path.time and path.octagon.fits_in(result.1) }

  var first = paths[0].time, whole = paths[0].octagon
  for path in paths {
    first = min(first, path.time)
    whole.include_all(path.octagon)
  }

  (first, whole)
}

fn times_inside(
  inners: [TimedPath],
  outer: Cut,
  inside: any Inside,
  cuts: [Cut],
  sheet: Sheet,
) -> List<Size> {
  claim every inner in inners {
    if inner.time < cuts.size and inside.holds(cuts[inner.time], outer, sheet) {
      result.has(inner.time)
    }
  }

  outline = Contour.new(outer, sheet)
  var times = List<Size>()
  for inner in inners {
    if inside.may_hold(cuts[inner.time], outline, sheet) { times.push(inner.time) }
  }

  times
}
