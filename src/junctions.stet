// Settles the junctions and the doubles where the full rules can only come out one way, which in
// most artwork is nearly all of them. It looks at nothing but the ends within the tolerance.
//
// A change to doubles.stet, sides.stet or joins.stet has to keep the reasons given here true.
import ./ends { End, opposite, segment_of }
import ./geometry { Point, Segment, Tolerance, is_within, squared_distance }
import ./sweep

// What's known about an end beforehand.
pub type Role =
  // It's left out, and only gives its segment a direction.
  | absent
  // Some of the ends around it may have been left out.
  | outer
  // All the ends around it are here.
  | inner
  // So they are, apart from that of its own copy, which has been dropped.
  | doubled

// What becomes of an end.
pub type Joint =
  | open
  | to(End)
  // Its segment is a copy.
  | dropped
  // It's undecided, and no twin was found.
  | loose
  // The same, and its segment has a copy that was dropped.
  | doubled
  // It's undecided, and its segment may be a twin.
  | twinned

pub inline fn Joint.partner(self) -> End? {
  if self is :to(end) { end } else { none }
}

pub fn Joint.is_undecided(self) -> Bool { self is :loose | :doubled | :twinned }

// Two positions among the segments.
pub data Double { original: u32, repeat: u32 }

// `tangled` counts the inner ends that are undecided.
pub data Settled { joints: List<Joint>, doubles: List<Double>, tangled: Size }

// A copy, and an original and its copy on the other side of the junction.
const max_listed = 3

// The ends within the tolerance of one end. `twins` counts those whose far ends are too, up to 2.
// `ends` is only complete if `count` is at most `max_listed`.
data Near { ends: [End; max_listed] = [0; max_listed], count: u16 = 0, twins: u8 = 0, role: Role }

inline fn Near.add(edit self, end: End) {
  @ends[min(@count, max_listed - 1)] = end
  @count += 1
}

fn Near.remove(edit self, end: End) {
  if @count > max_listed { return }
  position = @ends[..@count].find(end) else return
  @count -= 1
  @ends[position] = @ends[@count]
}

inline fn Near.is_whole(self) -> Bool { @role is :inner | :doubled }

inline fn Near.has_one_choice(self) -> Bool { (@count == 1) & (@twins == 0) & @is_whole() }

// Ends are numbered as in ends.stet.
pub type Junctions { pub readonly points: List<Point>, near: List<Near>, tolerance: Tolerance }

pub fn Junctions.new(tolerance: Tolerance, capacity: Size) -> Junctions {
  var junctions = Junctions { points: [], near: [], tolerance }
  junctions.points.reserve_exact(2 * capacity)
  junctions.near.reserve_exact(2 * capacity)
  junctions
}

// Segments with inner ends have to be added in the order of the input, and have a length.
pub inline fn Junctions.add(edit self, segment: Segment, from: Role, to: Role) {
  @points.push(segment.from)
  @points.push(segment.to)
  @near.push(Near { role: from })
  @near.push(Near { role: to })
}

// No end may be in a crowd, as neighbors.stet counts them.
pub fn Junctions.settle(edit self) -> Settled {
  var twins = @find_neighbors()
  twins.retain(((a, b)) => @is_plain_double(a, b))
  for (original, repeat) in twins {
    @drop_end(original, repeat)
    @drop_end(opposite(original), opposite(repeat))
  }

  var tangled = 0
  var joints = @near.map(near => {
    // Two ends that reach nothing else are joined, whichever pairs go first. Neither is a twin's,
    // so both segments are kept.
    if near.has_one_choice() and @near[near.ends[0]].has_one_choice() { return :to(near.ends[0]) }
    if near.count == 0 and near.is_whole() { return :open }
    tangled += Int(near.is_whole())
    if near.twins > 0 { Joint.twinned } else if near.role == :doubled { :doubled } else { :loose }
  })

  doubles = twins.map(((original, repeat)) => {
    (joints[repeat], joints[opposite(repeat)]) = (:dropped, :dropped)
    Double { original: original / 2, repeat: repeat / 2 }
  })

  Settled { joints, doubles, tangled }
}

// Returns the matching ends of the segments that may be twins, with the earlier one's `from` first.
// Where a segment has several, it lists at most one.
simd fn Junctions.find_neighbors(edit self) -> List<(End, End)> {
  var near = @near.take(), twins = List<(End, End)>()
  roles = near.map(each => each.role)
  sweep.each_pair(@points, end => roles[end] != :absent, @tolerance, (a, b) => {
    near[a].add(b)
    near[b].add(a)
    if not is_within(@points[opposite(a)], @points[opposite(b)], @tolerance) { return }
    for end in [a, b] { near[end].twins = min(near[end].twins + 1, 2) }
    if min(a, b) % 2 == 0 and near[min(a, b)].twins == 1 { twins.push((min(a, b), max(a, b))) }
  })

  @near = near
  twins
}

// Whether `doubles.plain_fate` is sure to drop the later of two segments, with these matching ends,
// as a copy of the earlier.
fn Junctions.is_plain_double(self, a: End, b: End) -> Bool {
  (far_a, far_b) = (opposite(a), opposite(b))
  if b == far_a or not @are_alike(a, b) or not @are_alike(far_a, far_b) { return false }
  if @points[a] == @points[b] and @points[far_a] == @points[far_b] { return true }

  // They have to be real twins, in different outlines, that merge at once in some direction.
  slack = min(@slack(a), @slack(b))
  is_within(@points[a], @points[b], slack)
    and is_within(@points[far_a], @points[far_b], slack)
    and not @hides_copy(a)
    and not @hides_copy(far_a)
    and (@is_own_outline(b) or @is_own_outline(a))
    and (@merge(a, b) or @merge(far_a, far_b))
}

// Whether each is the other's only twin, and they reach the same other ends. So dropping one
// doesn't separate anything.
inline fn Junctions.are_alike(self, a: End, b: End) -> Bool {
  (first, second) = (@near[a], @near[b])
  first.role == :inner
    and second.role == :inner
    and first.twins == 1
    and second.twins == 1
    and first.count == second.count
    and first.count <= max_listed
    and first.ends[..first.count].all(end => end == b or second.ends[..second.count].has(end))
}

inline fn Junctions.any_near(self, end: End, test: fn(End) -> Bool) -> Bool {
  @near[end].ends[..@near[end].count].any(test)
}

inline fn Junctions.hides_copy(self, end: End) -> Bool {
  @any_near(end, other => @near[other].role == :doubled)
}

// Whether the end's segment meets nothing exactly.
inline fn Junctions.is_own_outline(self, end: End) -> Bool {
  not [end, opposite(end)].any(own => @any_near(own, other => @points[other] == @points[own]))
}

// Whether twins go on into the same piece, without meeting at a tip.
inline fn Junctions.merge(self, a: End, b: End) -> Bool {
  @points[a] != @points[b] and @next(a, b) is some(end) and @next(b, a) == end
}

// As in `Neighbors.next`, except that it's none for a tie.
inline fn Junctions.next(self, end: End, twin: End) -> End? {
  var best: End? = none, least = i128.max_value()
  for other in @near[end].ends[..@near[end].count] {
    if other == twin { continue }
    if not is_within(@points[end], @points[other], min(@slack(end), @slack(other))) { continue }
    gap = squared_distance(@points[end], @points[other])
    if gap == least { return none }
    if gap < least { (best, least) = (other, gap) }
  }

  best
}

inline fn Junctions.slack(self, end: End) -> Size {
  Segment { from: @points[end], to: @points[opposite(end)], line: 0 }.slack(@tolerance)
}

fn Junctions.drop_end(edit self, original: End, repeat: End) {
  near = @near[repeat]
  for other in near.ends[..near.count] { @near[other].remove(repeat) }
  @near[repeat] = Near { role: :inner }
  (@near[original].twins, @near[original].role) = (0, :doubled)
}
