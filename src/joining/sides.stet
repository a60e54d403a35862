// Tells the two sides of a sharp point or notch from a stroke and its copy. Both are twins, so the
// difference is in where they lead: sides meet at a tip one way, and part company the other way.
import ../geometry/ends { End, opposite, point_of, segment_of }
import ../geometry/geometry { Segment, Tolerance, distance }
import ./neighbors { Neighbors, are_twins }

// How many steps a quick look takes. Copies whose ends are jittered nearly always merge by then.
const glance_steps = 8

// As many as each piece has where a point is drawn twice.
const few_twins = 3

// What becomes of two strokes that run together.
type Ending =
  | meet(miss: Size)
  | part(width: Size)
  // They merge, one stops, they go round for ever, or their misses are too wide to say.
  | unclear
  // They lead out of the segments that were given, so there's no telling.
  | cut_off

// Two ends that are being followed side by side, each out of its own segment.
type Fronts = (End, End)

type Step = go_on(Fronts) | stop(Ending)

// A copy lies about as far from its original as its ends miss by, so a width has to be well over
// that.
fn is_clear(miss: Size, width: Size) -> Bool { 2 * miss < width }

// Strokes that part both ways may be the edges of two shapes, or else a neck in one outline.
fn are_sides(ahead: Ending, behind: Ending, is_one_outline: Bool) -> Bool {
  match (ahead, behind) {
    (:meet(miss), :part(width)) | (:part(width), :meet(miss)) => is_clear(miss, width)
    (:part(_), :part(_)) => is_one_outline
    else => false
  }
}

pub data Strokes { segments: [Segment], neighbors: [Neighbors], tolerance: Tolerance }

// Whether a few steps show that twins, with these matching ends, aren't sides.
pub fn Strokes.are_plainly_copies(self, a: End, b: End) -> Bool {
  ahead = @glance((a, b))
  if ahead == :unclear { return true }
  behind = @glance((opposite(a), opposite(b)))
  behind == :unclear or (ahead is some(:meet(_)) and behind is some(:meet(_)))
}

fn Strokes.glance(self, start: Fronts) -> Ending? {
  var fronts = start
  for _ in 0..glance_steps {
    match @step(fronts) {
      // Strokes whose pieces meet exactly don't merge by chance, so they're likely to go on.
      :go_on(_) if @miss(fronts.0) == 0 and @miss(fronts.1) == 0 => return none
      :go_on(next) => fronts = next
      :stop(ending) => return ending
    }
  }

  none
}

fn Strokes.step(self, fronts: Fronts) -> Step {
  (a, b) = fronts
  if a == b { return :stop(:unclear) }
  if @tip_between(a, b) is some(miss) { return :stop(:meet(miss)) }

  // The sides may be split at different places. Unless they're level, only the one behind moves.
  is_level = @gap(a, b) <= min(@slack(a), @slack(b))
  a_offset = @offset(a, b)
  b_offset = @offset(b, a)
  var next = [a, b], widest_miss = 0
  for index, moves in [is_level or a_offset <= b_offset, is_level or b_offset <= a_offset] {
    if not moves { continue }
    entry = @neighbors[next[index]].next else return :stop(:unclear)
    widest_miss = max(widest_miss, @gap(next[index], entry))
    next[index] = opposite(entry)
  }

  if next[0] != next[1] and next.any(end => @neighbors[end].is_cut_off) { return :stop(:cut_off) }

  // They're still together if any of their ends could be joined, including the next pieces'.
  reach = @tolerance + (@miss(next[0]) else 0) + (@miss(next[1]) else 0)
  if min(@offset(next[0], next[1]), @offset(next[1], next[0])) <= reach {
    return :go_on((next[0], next[1]))
  }

  width = min(a_offset, b_offset)
  :stop(if is_clear(widest_miss, width) { :part(width) } else { :unclear })
}

// If the strokes run into each other here, returns how far they miss by.
fn Strokes.tip_between(self, a: End, b: End) -> Size? {
  // At a blunt tip, they've crossed the same piece from its two ends, or it and its copy. A walk
  // is remembered for both orders of `a` and `b`, so the answer mustn't depend on that.
  if are_twins(@segments, a, opposite(b), @tolerance) {
    return max(@gap(a, opposite(b)), @gap(opposite(a), b))
  }

  gap = @gap(a, b)
  is_tip = gap == 0
    or @leads_to(a, b)
    or @leads_to(b, a)
    or (gap <= @tolerance and @miss(a) is none and @miss(b) is none)
  if is_tip { gap } else { none }
}

// Whether the next piece is the other end's segment, or a copy of it.
fn Strokes.leads_to(self, end: End, other: End) -> Bool {
  @neighbors[end].next is some(next) and are_twins(@segments, next, other, @tolerance)
}

// How far an end is from the next piece, if there is one.
fn Strokes.miss(self, end: End) -> Size? { @gap(end, try @neighbors[end].next) }

// How far an end is from the other end's segment.
fn Strokes.offset(self, end: End, other: End) -> Size {
  @segments[segment_of(other)].distance_to(point_of(@segments, end))
}

fn Strokes.gap(self, a: End, b: End) -> Size {
  distance(point_of(@segments, a), point_of(@segments, b))
}

fn Strokes.slack(self, end: End) -> Size { @segments[segment_of(end)].slack(@tolerance) }

// Follows twins as far as it takes, and remembers the way, so that no stretch is followed twice.
pub type Walks {
  // The position in `places` of each one that has been passed.
  positions: Map<Fronts, u32> = Map(),
  places: List<Place> = [],
  endings: List<Ending> = [],
}

// `ending` and `next` are positions in `endings` and `places`. The last place is its own next.
data Place { ending: u32, next: u32, is_along_sides: Bool = false }

pub fn Walks.new() -> Walks { Walks {} }

// Whether twins, with these matching ends, are the two sides of a point, a notch or a neck.
pub fn Walks.find_sides(edit self, strokes: Strokes, a: End, b: End, is_one_outline: Bool) -> Bool {
  (@may_have_side(strokes, a, is_one_outline) or @may_have_side(strokes, b, is_one_outline))
    and @follow_both_ways(strokes, a, b, is_one_outline)
}

// A stroke that's drawn many times has too many pairs to follow them all. If it has another side,
// that's farther away than its copies.
fn Walks.may_have_side(edit self, strokes: Strokes, end: End, is_one_outline: Bool) -> Bool {
  near = strokes.neighbors[end]
  farthest = near.farthest_twin else return false
  near.twin_count <= few_twins or @follow_both_ways(strokes, end, farthest, is_one_outline)
}

fn Walks.follow_both_ways(
  edit self,
  strokes: Strokes,
  a: End,
  b: End,
  is_one_outline: Bool,
) -> Bool {
  ahead = @follow(strokes, (a, b))
  behind = @follow(strokes, (opposite(a), opposite(b)))
  if not are_sides(@ending_from(ahead), @ending_from(behind), is_one_outline) { return false }
  @mark_sides_from(ahead)
  @mark_sides_from(behind)
  true
}

fn Walks.ending_from(self, place: u32) -> Ending { @endings[@places[place].ending] }

// It goes on along any earlier walk's track, so the order in which twins are tried doesn't matter.
fn Walks.mark_sides_from(edit self, start: u32) {
  var place = start
  while not @places[place].is_along_sides {
    @places[place].is_along_sides = true
    place = @places[place].next
  }
}

pub fn Walks.was_cut_off(self) -> Bool { @endings.has(:cut_off) }

// Passes on the position of each segment along the sides that were found, whether or not it's a
// twin.
pub fn Walks.each_side(self, visit: fn(Int)) {
  for (a, b), place in @positions {
    if not @places[place].is_along_sides { continue }
    visit(segment_of(a))
    visit(segment_of(b))
  }
}

// Returns the position of `start` among the places.
fn Walks.follow(edit self, strokes: Strokes, start: Fronts) -> u32 {
  first = u32(@places.size)
  known = @positions.get_or_insert(sorted(start), first)
  if known != first { return known }
  walk = u32(@endings.size)
  @endings.push(:unclear)  // This stands if it comes round to its own track.
  var fronts = start
  loop {
    place = u32(@places.size)
    @places.push(Place { ending: walk, next: place })
    match strokes.step(fronts) {
      :go_on(onward) => fronts = onward
      :stop(ending) => {
        @endings[walk] = ending
        return first
      }
    }

    next = @positions.get_or_insert(sorted(fronts), place + 1)
    @places[place].next = next
    if next <= place {
      @endings[walk] = @ending_from(next)
      return first
    }
  }
}

fn sorted(fronts: Fronts) -> Fronts { (min(fronts.0, fronts.1), max(fronts.0, fronts.1)) }
