// The rules that every plan is proved to keep. None of this runs, so it's written to be read.
import ./geometry/ends { End }
import ./geometry/extents { Extent }
import ./geometry/geometry { Point, Segment, no_farther, squared_gap }
import ./joining/discards { Discard }
import ./paths/cuts { Cut }
import ./plan { Nest, Order, Plan }
import ./sheet/sheet { Sheet }

pub spec fn are_kept(plan: Plan, sheet: Sheet) -> Bool {
  uses_each_once(plan, sheet)
    and reasons_are_true(plan, sheet)
    and plan.cuts.all(cut => joins_are_close(cut, sheet))
    and specks_are_alone(plan, sheet)
    and open_ends_are_listed(plan)
    and plan.nests.all(nest => outline_is_last(nest, all_entries(plan.cuts)))
    and inner_come_first(plan.cuts, plan.nests, plan.order, sheet)
    and have_no_copy(all_entries(plan.cuts), sheet)
}

// The end at which the knife enters each of a cut's scraps, in order.
pub spec fn entries_of(cut: Cut) -> [End] { cut.runs.flat_map(run => run) }

pub spec fn all_entries(cuts: [Cut]) -> [End] { cuts.flat_map(cut => entries_of(cut)) }

pub spec fn cut_scraps(cuts: [Cut]) -> [Int] { all_entries(cuts).map(entry => entry / 2) }

pub spec fn used_scraps(plan: Plan) -> [Int] {
  cut_scraps(plan.cuts) + plan.discards.map(discard => Int(discard.scrap))
}

// What's cut and what's discarded are together just the segments that were read, each with its own
// ends and its own line.
pub spec fn uses_each_once(plan: Plan, sheet: Sheet) -> Bool {
  is_permutation(used_scraps(plan).map(scrap => sheet.stored(scrap)), sheet.input())
}

pub spec fn reasons_are_true(plan: Plan, sheet: Sheet) -> Bool {
  every discard in plan.discards { is_true(discard, plan, sheet) }
}

pub spec fn is_true(discard: Discard, plan: Plan, sheet: Sheet) -> Bool {
  segment = sheet.stored(discard.scrap)
  match discard.why {
    :zero_length => segment.from == segment.to
    :speck =>
      segment.from != segment.to and no_farther(segment.from, segment.to, sheet.tiles.tolerance)
    :double_of(scrap) => is_original(scrap, plan)
      and sheet.stored(scrap).line < segment.line
      and are_twins(segment, sheet.stored(scrap), sheet.tiles.tolerance)
  }
}

// A double has to name a segment that's cut, or a speck.
pub spec fn is_original(scrap: Int, plan: Plan) -> Bool {
  cut_scraps(plan.cuts).has(scrap)
    or any discard in plan.discards { discard.scrap == scrap and discard.why == :speck }
}

pub spec fn are_twins(a: Segment, b: Segment, tolerance: Int) -> Bool {
  shorter = min(squared_gap(a.from, a.to), squared_gap(b.from, b.to))
  (ends_match(a.from, b.from, shorter, tolerance) and ends_match(a.to, b.to, shorter, tolerance))
    or (ends_match(a.from, b.to, shorter, tolerance)
      and ends_match(a.to, b.from, shorter, tolerance))
}

// They're within the tolerance, and within half of the length.
pub spec fn ends_match(a: Point, b: Point, squared_length: Int, tolerance: Int) -> Bool {
  no_farther(a, b, tolerance) and 4 * squared_gap(a, b) <= squared_length
}

// No join spans more than the tolerance, including the one that closes a cut.
pub spec fn joins_are_close(cut: Cut, sheet: Sheet) -> Bool {
  entries = entries_of(cut)
  entries.size > 0
    and is_joined_up(entries, sheet)
    and (not cut.is_closed or are_joinable(entries[entries.size - 1], entries[0], sheet))
}

pub spec fn is_joined_up(entries: [End], sheet: Sheet) -> Bool {
  every n in 1..entries.size { are_joinable(entries[n - 1], entries[n], sheet) }
}

// Whether the knife leaves one scrap within the tolerance of where it enters the next.
pub spec fn are_joinable(entry: End, next: End, sheet: Sheet) -> Bool {
  no_farther(sheet.far_position(entry), sheet.position(next), sheet.tiles.tolerance)
}

// All that's in the outline has been cut by the time that some scrap of the outline is.
pub spec fn outline_is_last(nest: Nest, entries: [End]) -> Bool {
  any time in 0..entries.size {
    nest.outline.has(entries[time] / 2)
      and are_cut_by(nest.rest, time, entries)
      and are_cut_by(nest.inside, time, entries)
  }
}

pub spec fn are_cut_by(scraps: [u32], deadline: Int, entries: [End]) -> Bool {
  every scrap in scraps { is_cut_by(scrap, deadline, entries) }
}

pub spec fn is_cut_by(scrap: Int, deadline: Int, entries: [End]) -> Bool {
  any time in 0..entries.size { time <= deadline and entries[time] / 2 == scrap }
}

// Whole paths go from the inside out too, except that one may wait for the shapes in a nest. It may
// also wait for the knife to come near, but not past an outline that encloses it. Either way, it
// never follows a closed path that it stands clear inside.
pub spec fn inner_come_first(cuts: [Cut], nests: [Nest], order: Order, sheet: Sheet) -> Bool {
  every later in 0..cuts.size {
    every earlier in 0..later {
      may_follow(entries_of(cuts[later]), entries_of(cuts[earlier]), sheet)
        or ((may_wait(cuts[later], nests)
            or (order == :nearest and not is_enclosed(cuts[later], cuts[earlier], sheet)))
          and not stands_clear_inside(cuts[later], cuts[earlier], nests, sheet))
    }
  }
}

pub spec fn may_wait(cut: Cut, nests: [Nest]) -> Bool {
  any entry in entries_of(cut) { is_of_outer_shape(entry / 2, nests) }
}

pub spec fn is_of_outer_shape(scrap: Int, nests: [Nest]) -> Bool {
  any nest in nests {
    nest.outline.any(own => own == scrap) or nest.rest.any(own => own == scrap)
  }
}

// Either path may be open, and they may touch. The outer one, with any gap as a straight line,
// winds around some of the inner one's ends and middles, and has none of them outside it.
pub spec fn is_enclosed(inner: Cut, outer: Cut, sheet: Sheet) -> Bool {
  outline = entries_of(outer)
  outline.size > 1
    and entries_of(inner)
      .any(entry => samples(entry, sheet).any(point => winding(point, outline, sheet) != 0))
    and not entries_of(inner)
      .any(entry => samples(entry, sheet).any(point => is_outside(point, outline, sheet)))
}

pub spec fn samples(entry: End, sheet: Sheet) -> [Point; 3] {
  (from, to) = (sheet.position(entry), sheet.far_position(entry))
  [from, Point { x: (from.x + to.x) / 2, y: (from.y + to.y) / 2 }, to]
}

pub spec fn is_outside(point: Point, outline: [End], sheet: Sheet) -> Bool {
  winding(point, outline, sheet) == 0 and every entry in outline { is_off(point, entry, sheet) }
}

// Whether a point misses a scrap, even if it moves by half the tolerance along each axis.
pub spec fn is_off(point: Point, entry: End, sheet: Sheet) -> Bool {
  (from, to, margin) = (sheet.position(entry), sheet.far_position(entry), sheet.tiles.tolerance / 2)
  is_beyond(point, point, from, to, margin) or is_beyond(from, to, point, point, margin)
}

pub spec fn stands_clear_inside(inner: Cut, outer: Cut, nests: [Nest], sheet: Sheet) -> Bool {
  is_inside(inner, outer, sheet) and not is_unclear(inner, outer, nests, sheet)
}

// Both are closed, and the outer winds around the inner without touching it.
pub spec fn is_inside(inner: Cut, outer: Cut, sheet: Sheet) -> Bool {
  inner.is_closed
    and outer.is_closed
    and entries_of(inner)
      .all(entry => winding(sheet.position(entry), entries_of(outer), sheet) != 0)
    and not entries_of(inner).any(entry => touches(entry, entries_of(outer), sheet))
}

// These are README.md's limits on meshes and on shapes that cross. One of the two paths is only
// part of a shape that touches the outer one, or else four shapes touch that.
pub spec fn is_unclear(inner: Cut, outer: Cut, nests: [Nest], sheet: Sheet) -> Bool {
  nests.count(nest => runs_into(nest, outer, sheet)) >= 4 or any nest in nests {
    runs_into(nest, outer, sheet) and (may_wait(inner, [nest]) or may_wait(outer, [nest]))
  }
}

// Whether the nest's outer shape touches a path, with a scrap that isn't that path's.
pub spec fn runs_into(nest: Nest, cut: Cut, sheet: Sheet) -> Bool {
  any end: End {
    is_of_outer_shape(end / 2, [nest])
      and entries_of(cut).all(entry => entry / 2 != end / 2)
      and touches(end, entries_of(cut), sheet)
  }
}

// Whether a scrap crosses one of these, or comes within the tolerance of it along both axes.
pub spec fn touches(end: End, entries: [End], sheet: Sheet) -> Bool {
  (a, b) = (sheet.position(end), sheet.far_position(end))
  any entry in entries {
    not is_beyond(a, b, sheet.position(entry), sheet.far_position(entry), sheet.tiles.tolerance)
      and not is_beyond(
        sheet.position(entry),
        sheet.far_position(entry),
        a,
        b,
        sheet.tiles.tolerance,
      )
  }
}

// Whether both `a` and `b` are right of a segment, above it or to one side of its line, even if
// they move by `margin` along each axis.
pub spec fn is_beyond(a: Point, b: Point, from: Point, to: Point, margin: Int) -> Bool {
  reach = margin * ((to.x - from.x).abs() + (to.y - from.y).abs())
  min(a.x, b.x) > max(from.x, to.x) + margin
    or min(a.y, b.y) > max(from.y, to.y) + margin
    or min(leftward(from, to, a), leftward(from, to, b)) > reach
    or max(leftward(from, to, a), leftward(from, to, b)) < -reach
}

// How far a point is to the left of a segment's line, times the segment's length.
pub spec fn leftward(from: Point, to: Point, point: Point) -> Int {
  (to.x - from.x) * (point.y - from.y) - (to.y - from.y) * (point.x - from.x)
}

// How many times a closed path goes counterclockwise around a point.
pub spec fn winding(point: Point, entries: [End], sheet: Sheet) -> Int {
  range_list(0, entries.size).sum(n => passes_at(n, point, entries, sheet))
}

// For one scrap, and the bridge to the next.
pub spec fn passes_at(n: Int, point: Point, entries: [End], sheet: Sheet) -> Int {
  entry = entries.get(n) else return 0
  next = entries.get(n + 1) else entries[0]
  passes(point, sheet.position(entry), sheet.far_position(entry))
    + passes(point, sheet.far_position(entry), sheet.position(next))
}

// It's 1 for a side that goes up past the point's right, and -1 for one that goes down there.
pub spec fn passes(point: Point, from: Point, to: Point) -> Int {
  if from.y <= point.y < to.y and leftward(from, to, point) > 0 { return 1 }
  if to.y <= point.y < from.y and leftward(from, to, point) < 0 { -1 } else { 0 }
}

// A shape may only follow one that it lies within if it reaches as far in all eight directions.
pub spec fn may_follow(later: [End], earlier: [End], sheet: Sheet) -> Bool {
  not lies_within(later, earlier, sheet) or every octagon: Extent {
    surrounds(octagon, later, sheet) == surrounds(octagon, earlier, sheet)
  }
}

// Whether `inner` is in the convex hull of `outer`: it stays behind every straight line that
// `outer` does. That's so of any shape that's inside another, however "inside" is defined.
pub spec fn lies_within(inner: [End], outer: [End], sheet: Sheet) -> Bool {
  every a: Int {
    every b: Int {
      every limit: Int {
        if stays_behind(outer, a, b, limit, sheet) { stays_behind(inner, a, b, limit, sheet) }
      }
    }
  }
}

// Whether ax + by is at most the limit at both ends of each scrap.
pub spec fn stays_behind(entries: [End], a: Int, b: Int, limit: Int, sheet: Sheet) -> Bool {
  every entry in entries {
    a * sheet.position(entry).x + b * sheet.position(entry).y <= limit
      and a * sheet.far_position(entry).x + b * sheet.far_position(entry).y <= limit
  }
}

pub spec fn surrounds(octagon: Extent, entries: [End], sheet: Sheet) -> Bool {
  every entry in entries {
    octagon.holds(sheet.position(entry)) and octagon.holds(sheet.far_position(entry))
  }
}

// No two of these scraps have exactly the same ends.
pub spec fn have_no_copy(entries: [End], sheet: Sheet) -> Bool {
  every a in entries {
    every b in entries {
      if have_same_ends(a, b, sheet) { a / 2 == b / 2 }
    }
  }
}

pub spec fn have_same_ends(a: End, b: End, sheet: Sheet) -> Bool {
  (one, other) = (sheet.stored(a / 2), sheet.stored(b / 2))
  (one.from == other.from and one.to == other.to) or (one.from == other.to and one.to == other.from)
}

// No other speck, and no open end, is near enough to have been joined to a speck.
pub spec fn specks_are_alone(plan: Plan, sheet: Sheet) -> Bool {
  every speck: End {
    if is_speck_end(speck, plan.discards) {
      (every open in plan.open_ends { are_apart(open.end, speck, sheet) }) and every end: End {
        if is_speck_end(end, plan.discards) { are_apart(end, speck, sheet) }
      }
    }
  }
}

pub spec fn is_speck_end(end: End, discards: [Discard]) -> Bool {
  any discard in discards { discard.why == :speck and discard.scrap == end / 2 }
}

// Whether two ends can't be joined.
pub spec fn are_apart(a: End, b: End, sheet: Sheet) -> Bool {
  a / 2 == b / 2 or not no_farther(sheet.position(a), sheet.position(b), sheet.tiles.tolerance)
}

pub spec fn open_ends_are_listed(plan: Plan) -> Bool {
  every index, cut in plan.cuts { are_listed(cut, index, plan) }
}

// An open cut's first and last ends are both listed, with the cut's position.
pub spec fn are_listed(cut: Cut, index: Int, plan: Plan) -> Bool {
  cut.is_closed
    or (plan.open_ends.any(open => open.cut == index and cut.starts_at(open.end))
      and plan.open_ends.any(open => open.cut == index and cut.finishes_at(open.end)))
}
