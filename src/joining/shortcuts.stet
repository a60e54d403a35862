// Settles the joins and the doubles where the full rules can only come out one way, which in
// most artwork is nearly all of them. It looks at nothing but the ends within the tolerance.
//
// A change to doubles.stet, sides.stet or joins.stet has to keep the reasons given here true.
import cpu/simd512
import ../geometry/cells { Cells }
import ../geometry/ends { End, no_end, opposite }
import ../geometry/geometry {
  Point, Segment, Tolerance, distance, is_close, is_far, squared_distance,
}
import ./neighbors { max_in_cell }
import ./sweep { TooDense }

// What's known about an end beforehand.
pub type Role =
  // It's left out, and only gives its segment a direction.
  | absent
  // Some of the ends around it may have been left out.
  | outer
  // All the ends around it are here.
  | inner
  // So they are, apart from that of its own copy, which has been dropped.
  | doubled

// What becomes of an end.
pub type Joint =
  | open
  | to(End)
  // Its segment is a copy.
  | dropped
  // It's undecided, and no twin was found.
  | loose
  // The same, and its segment has a copy that was dropped.
  | doubled
  // It's undecided, and its segment may be a twin.
  | twinned

pub fn Joint.is_undecided(self) -> Bool { self is :loose | :doubled | :twinned }

// Two positions among the segments.
pub data Double { original: u32, repeat: u32 }

// A copy, and an original and its copy on the other side of the junction.
const max_listed = 3

// The ends within the tolerance of each end. Each has `max_listed` places in `listed`, so they're
// only all there if its count is at most that.
type Near { counts: List<u16>, listed: List<End> }

fn Near.new(ends: Size) -> Near {
  Near { counts: List.filled(ends, u16(0)), listed: List.filled(max_listed * ends, u32(0)) }
}

// The first places of all the ends are together, since most ends use no other.
inline fn Near.place(self, end: End, index: Int) -> Int { index * @counts.size + end }

inline fn Near.get(self, end: End, index: Int) -> End { @listed[@place(end, index)] }

inline fn Near.add(edit self, end: End, other: End) {
  count = @counts[end]
  @listed[@place(end, min(count, max_listed - 1))] = other
  @counts[end] = count + 1
}

fn Near.remove(edit self, end: End, other: End) {
  count = Int(@counts[end])
  if count > max_listed { return }
  for index in 0..count {
    if @get(end, index) != other { continue }
    @listed[@place(end, index)] = @get(end, count - 1)
    @counts[end] -= 1
    return
  }
}

inline fn Near.any(self, end: End, test: fn(End) -> Bool) -> Bool {
  for index in 0..Int(@counts[end]) {
    if test(@get(end, index)) { return true }
  }

  false
}

inline fn Role.is_whole(self) -> Bool { (self == :inner) | (self == :doubled) }

// Ends are numbered as in ends.stet, and each list but `doubles` has an item for each.
pub type Shortcuts {
  points: [Point],
  tolerance: Tolerance,
  roles: List<Role>,
  near: Near,
  // How many of the ends around it have far ends that are within the tolerance too, up to 2.
  twins: List<u8>,
  // The end that it's joined to, or `no_end`. A copy's two ends have each other.
  pub readonly partners: List<End> = [],
  pub readonly doubles: List<Double> = [],
}

// The segments that have inner ends have to be in the order of the input, and have a length. Fails
// if there's a crowd.
pub fn Shortcuts.settle(
  points: [Point],
  take roles: List<Role>,
  tolerance: Tolerance,
) -> Shortcuts {
  require roles.size == points.size

  if has_crowd(points, Cells.for_radius(tolerance)) { fail TooDense {} }
  var near = Near.new(points.size)
  var twins = List.filled(points.size, u8(0))
  var pairs = find_neighbors(points, roles, tolerance, edit near, edit twins)
  var shortcuts = Shortcuts { points, tolerance, roles, near, twins }
  pairs.retain(((a, b)) => shortcuts.is_plain_double(a, b))
  for (original, repeat) in pairs {
    shortcuts.drop_end(original, repeat)
    shortcuts.drop_end(opposite(original), opposite(repeat))
    shortcuts.doubles.push(Double { original: original / 2, repeat: repeat / 2 })
  }

  shortcuts.partners = sole_partners(shortcuts.near, shortcuts.twins, shortcuts.roles)
  for (_, repeat) in pairs {
    (shortcuts.partners[repeat], shortcuts.partners[opposite(repeat)]) = (opposite(repeat), repeat)
  }

  shortcuts
}

pub fn Shortcuts.joint(self, end: End) -> Joint {
  partner = @partners[end]
  if partner == opposite(end) { return :dropped }
  if partner != no_end { return :to(partner) }
  if @near.counts[end] == 0 and @roles[end].is_whole() { return :open }
  if @twins[end] > 0 { :twinned } else if @roles[end] == :doubled { :doubled } else { :loose }
}

// Whether an end has a twin or several choices, so that only the full rules are likely to decide
// it.
pub fn Shortcuts.is_tangled(self, end: End) -> Bool {
  @roles[end].is_whole()
    and (@near.counts[end] > 1 or @twins[end] > 0)
    and @joint(end).is_undecided()
}

// The full rules treat a crowd differently, so artwork that may have one is left to them whole.
// This counts the points in each cell by its hash, so a count can only be too high.
simd fn has_crowd(points: [Point], cells: Cells) -> Bool {
  if points.size <= max_in_cell { return false }
  simd512.enable()
  bits = points.size.bit_width().clamp(1, 32)
  var buckets = List.filled(points.size, u32(0))
  for index in 0..points.size {
    column = u32.wrap(points[index].x >> cells.shift)
    row = u32.wrap(points[index].y >> cells.shift)
    buckets[index] = (column *% 0x9e37_79b9 +% row *% 0x6c8e_9cf5) >> (32 - bits)
  }

  var counts = List.filled(1 << bits, u8(0))
  for bucket in buckets {
    if counts[bucket] == max_in_cell { return true }
    counts[bucket] += 1
  }

  false
}

// Returns the matching ends of the segments that may be twins, with the earlier one's `from` first.
// Where a segment has several, it lists at most one.
simd fn find_neighbors(
  points: [Point],
  roles: [Role],
  tolerance: Tolerance,
  edit near: Near,
  edit twins: [u8],
) -> List<(End, End)> {
  require roles.size == points.size, near.counts.size == points.size, twins.size == points.size

  simd512.enable()
  var pairs = List<(End, End)>()
  sweep.each_pair(points, end => roles[end] != :absent, tolerance, (a, b) => {
    near.add(a, b)
    near.add(b, a)
    if is_far(points[opposite(a)], points[opposite(b)], tolerance) { return }
    (twins[a], twins[b]) = (min(twins[a] + 1, 2), min(twins[b] + 1, 2))
    if min(a, b) % 2 == 0 and twins[min(a, b)] == 1 { pairs.push((min(a, b), max(a, b))) }
  })

  pairs
}

// Two ends that reach nothing else are joined, whichever pairs go first. If neither is a twin's,
// both segments are kept.
simd fn sole_partners(near: Near, twins: [u8], roles: [Role]) -> List<End> {
  require twins.size == near.counts.size, roles.size == twins.size

  // An end that doesn't have just one choice chooses a spare place at the end of the list.
  (size, firsts) = (twins.size, near.listed[..twins.size])
  spare = u32(size)
  var choices = List.filled(size + 1, u32(0)), partners = List.filled(size, u32(0))
  for end in 0..size {
    has_one = (near.counts[end] == 1) & (twins[end] == 0) & roles[end].is_whole()
    first = firsts[end]
    choices[end] = if has_one { first } else { spare }
  }

  choices[size] = spare
  for end in 0..size {
    choice = choices[end]
    partners[end] = choice | (no_end * u32(choices[choice] != end))
  }

  partners
}

// Whether `doubles.plain_fate` is sure to drop the later of two segments, with these matching ends,
// as a copy of the earlier.
fn Shortcuts.is_plain_double(self, a: End, b: End) -> Bool {
  (far_a, far_b) = (opposite(a), opposite(b))
  if b == far_a or not @are_alike(a, b) or not @are_alike(far_a, far_b) { return false }
  if @points[a] == @points[b] and @points[far_a] == @points[far_b] { return true }

  // They have to be real twins, in different outlines, that merge at once in some direction.
  slack = min(@slack(a), @slack(b))
  is_close(@points[a], @points[b], slack)
    and is_close(@points[far_a], @points[far_b], slack)
    and not @hides_copy(a)
    and not @hides_copy(far_a)
    and (@is_own_outline(b) or @is_own_outline(a))
    and (@merge(a, b) or @merge(far_a, far_b))
}

// Whether each is the other's only twin, and they reach the same other ends. So dropping one
// doesn't separate anything.
inline fn Shortcuts.are_alike(self, a: End, b: End) -> Bool {
  @roles[a] == :inner
    and @roles[b] == :inner
    and @twins[a] == 1
    and @twins[b] == 1
    and @near.counts[a] == @near.counts[b]
    and @near.counts[a] <= max_listed
    and not @near.any(a, end => end != b and not @near.any(b, other => other == end))
}

inline fn Shortcuts.hides_copy(self, end: End) -> Bool {
  @near.any(end, other => @roles[other] == :doubled)
}

// Whether the end's segment meets nothing exactly.
inline fn Shortcuts.is_own_outline(self, end: End) -> Bool {
  not [end, opposite(end)].any(own => @near.any(own, other => @points[other] == @points[own]))
}

// Whether twins go on into the same piece, without meeting at a tip.
inline fn Shortcuts.merge(self, a: End, b: End) -> Bool {
  @points[a] != @points[b] and @next(a, b) is some(end) and @next(b, a) == end
}

// As in `Neighbors.next`, except that it's none for a tie.
inline fn Shortcuts.next(self, end: End, twin: End) -> End? {
  var best: End? = none, least = i128.max_value()
  for index in 0..Int(@near.counts[end]) {
    other = @near.get(end, index)
    if other == twin { continue }
    if not is_close(@points[end], @points[other], min(@slack(end), @slack(other))) { continue }
    gap = squared_distance(@points[end], @points[other])
    if gap == least { return none }
    if gap < least { (best, least) = (other, gap) }
  }

  best
}

inline fn Shortcuts.slack(self, end: End) -> Size {
  claim result == min(@tolerance, distance(@points[end], @points[opposite(end)]) / 2)

  // Most segments are so long that their length needn't be worked out.
  if is_far(@points[end], @points[opposite(end)], 2 * @tolerance + 2) { return @tolerance }
  Segment { from: @points[end], to: @points[opposite(end)], line: 0 }.slack(@tolerance)
}

fn Shortcuts.drop_end(edit self, original: End, repeat: End) {
  for index in 0..Int(@near.counts[repeat]) { @near.remove(@near.get(repeat, index), repeat) }
  @near.counts[repeat] = 0
  (@twins[original], @roles[original]) = (0, :doubled)
}
