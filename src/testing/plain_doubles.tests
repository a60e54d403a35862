// README.md's rules for doubles and sharp points, applied by trying every pair. It has no hashing
// and no shortcuts, remembers no walk, and calls none of the program's code.
import ../geometry/geometry { Point, Segment }
import ../joining/discards { Discard }
import ../joining/doubles { Sifted }
import ./drawing { squared }
import ./plain_joins { plain_join }

pub fn plain_sift(input: [Segment], tolerance: Int) -> Sifted {
  segments = input.filter(segment => segment.from != segment.to)
  art = Art.new(segments, tolerance)
  rings = art.outlines.filter(outline => art.degrees(outline).all(degree => degree == 2))
  first_try = art.decide(rings)
  opened = Set.of(art.outlines).keys().filter(outline => art.opens(outline, first_try))
  verdict = art.decide(rings + opened)
  var sifted = Sifted { kept: [], discards: [], sides: [], was_cut_off: false }
  for position, segment in input {
    scrap = u32(position)
    index = segments.find(segment) else {
      sifted.discards.push(Discard { scrap, why: :zero_length })
      continue
    }

    if verdict.originals[index] != index {
      original = input.find(segments[verdict.originals[index]]) else panic("it's in the input")
      sifted.discards.push(Discard { scrap, why: :double_of(u32(original)) })
      continue
    }

    if verdict.sides.has(index) { sifted.sides.push(sifted.kept.size) }
    sifted.kept.push(segment)
  }

  sifted
}

// Segment n has ends 2n and 2n + 1.
data Art {
  segments: List<Segment>,
  tolerance: Int,
  // For each end.
  points: List<Point>,
  nexts: List<Int?> = [],
  // For each segment, the first one that it's linked to by ends that meet exactly.
  outlines: List<Int> = [],
}

fn Art.new(segments: [Segment], tolerance: Int) -> Art {
  points = segments.flat_map(segment => [segment.from, segment.to])
  ends = List.filled_by(points.size, end => end)
  var art = Art { segments, tolerance, points, outlines: ends[..segments.size] }
  art.nexts = ends.map(end => {
    others = ends.filter(other => art.are_matched(end, other) and not art.are_twins(end, other))
    others.min_by(other => squared(points[end], points[other]))
  })

  for a in ends {
    for b in ends {
      if points[a] != points[b] { continue }
      (one, other) = (art.outlines[a / 2], art.outlines[b / 2])
      for edit outline in art.outlines {
        if outline == max(one, other) { outline = min(one, other) }
      }
    }
  }

  art
}

fn Art.squared_gap(self, a: Int, b: Int) -> Int { squared(@points[a], @points[b]) }

fn Art.gap(self, a: Int, b: Int) -> Int { @squared_gap(a, b).isqrt() }

fn Art.slack(self, a: Int, b: Int) -> Int {
  min(@tolerance, min(@gap(a, a ^ 1), @gap(b, b ^ 1)) / 2)
}

fn Art.are_matched(self, a: Int, b: Int) -> Bool { @squared_gap(a, b) <= @slack(a, b).pow(2) }

fn Art.are_twins(self, a: Int, b: Int) -> Bool { @are_matched(a, b) and @are_matched(a ^ 1, b ^ 1) }

fn Art.misfit(self, a: Int, b: Int) -> Int { @squared_gap(a, b) + @squared_gap(a ^ 1, b ^ 1) }

fn Art.miss(self, end: Int) -> Int { @gap(end, @nexts[end] else end) }

// From an end to the other end's segment, to the nearest whole number.
fn Art.offset(self, end: Int, other: Int) -> Int {
  (point, from, to) = (@points[end], @points[other], @points[other ^ 1])
  (near, far, length) = (squared(point, from), squared(point, to), squared(from, to))
  across = (to.x - from.x) * (point.y - from.y) - (to.y - from.y) * (point.x - from.x)
  is_beside = (near - far).abs() < length
  (if is_beside { 4 * across * across / length } else { 4 * min(near, far) }).isqrt().ceil_div(2)
}

// How many pieces meet at each corner of an outline, not counting exact copies.
fn Art.degrees(self, outline: Int) -> List<Int> {
  var rays = Set<(Point, Point)>(), degrees = Map<Point, Int>()
  for end, point in @points {
    if @outlines[end / 2] == outline and rays.add((point, @points[end ^ 1])) {
      degrees.increment(point)
    }
  }

  degrees.values()
}

type Ending = meet(miss: Int) | part(width: Int) | unclear

// Follows two strokes out of these ends, and notes the segments that it passes.
fn Art.follow(self, first: Int, second: Int, edit passed: List<Int>) -> Ending {
  var a = first, b = second, seen = Set<(Int, Int)>()
  while a != b and seen.add((a, b)) {
    passed.extend([a / 2, b / 2])
    if @are_twins(a, b ^ 1) { return :meet(max(@gap(a, b ^ 1), @gap(a ^ 1, b))) }
    if @is_tip(a, b) { return :meet(@gap(a, b)) }
    (a_moves, b_moves) = (@is_not_ahead(a, b), @is_not_ahead(b, a))
    next_a = if a_moves { (@nexts[a] else return :unclear) ^ 1 } else { a }
    next_b = if b_moves { (@nexts[b] else return :unclear) ^ 1 } else { b }
    if @width(next_a, next_b) > @tolerance + @miss(next_a) + @miss(next_b) {
      miss = max(Int(a_moves) * @miss(a), Int(b_moves) * @miss(b))
      return if 2 * miss < @width(a, b) { :part(@width(a, b)) } else { :unclear }
    }

    (a, b) = (next_a, next_b)
  }

  :unclear
}

fn Art.is_tip(self, a: Int, b: Int) -> Bool {
  @gap(a, b) == 0
    or (@nexts[a] is some(after_a) and @are_twins(after_a, b))
    or (@nexts[b] is some(after_b) and @are_twins(after_b, a))
    or (@nexts[a] is none and @nexts[b] is none and @gap(a, b) <= @tolerance)
}

fn Art.is_not_ahead(self, a: Int, b: Int) -> Bool {
  @gap(a, b) <= @slack(a, b) or @offset(a, b) <= @offset(b, a)
}

fn Art.width(self, a: Int, b: Int) -> Int { min(@offset(a, b), @offset(b, a)) }

// Whether twins are the sides of a point, a notch or a neck. If so, adds all that's along them.
fn Art.are_sides(self, a: Int, b: Int, is_one_outline: Bool, edit sides: List<Int>) -> Bool {
  var passed = List<Int>()
  are_sides = match (@follow(a, b, edit passed), @follow(a ^ 1, b ^ 1, edit passed)) {
    (:meet(miss), :part(width)) | (:part(width), :meet(miss)) => 2 * miss < width
    (:part(_), :part(_)) => is_one_outline
    else => false
  }

  if are_sides { sides.extend(passed) }
  are_sides
}

// A stroke with over three twins only has another side if the one that fits worst is such a side.
fn Art.may_have_side(self, end: Int, is_one_outline: Bool, edit sides: List<Int>) -> Bool {
  ends = List.filled_by(@points.size, other => other)
  twins = ends.filter(other => other != end and @are_twins(end, other))
  worst = twins.max_by(twin => (@misfit(end, twin), twin)) else panic("it has a twin")
  twins.size <= 3 or @are_sides(end, worst, is_one_outline, edit sides)
}

fn Art.are_both_cut(self, a: Int, b: Int, whole: [Int], edit sides: List<Int>) -> Bool {
  if @misfit(a, b) == 0 { return false }
  is_one = @outlines[a / 2] == @outlines[b / 2]
  may_be_sides = @may_have_side(a, is_one, edit sides) or @may_have_side(b, is_one, edit sides)
  (may_be_sides and @are_sides(a, b, is_one, edit sides))
    or (is_one and whole.has(@outlines[a / 2]))
}

// A segment that's kept is its own original.
data Verdict { originals: List<Int>, sides: List<Int> }

// The outlines in `whole` lose none of their pieces to each other.
fn Art.decide(self, whole: [Int]) -> Verdict {
  var originals = List<Int>(), sides = List<Int>()
  for end in 0..@points.size by 2 {
    var copied = List<Int>(), beside = List<Int>()
    for twin in 0..end {
      if originals[twin / 2] != twin / 2 or not @are_twins(end, twin) { continue }
      if @are_both_cut(end, twin, whole, edit sides) {
        beside.push(twin / 2)
      } else {
        copied.push(twin)
      }
    }

    if copied.is_empty() and not beside.is_empty() { sides.push(end / 2) }
    sides.extend(beside)
    like_first = copied.filter(twin => @are_twins(twin, copied[0]))
    originals.push((like_first.min_by(twin => @misfit(end, twin)) else end) / 2)
  }

  Verdict { sides: sides.map(side => originals[side]), originals }
}

// Whether the outline was closed, and dropping near copies has left it with an open end.
fn Art.opens(self, outline: Int, verdict: Verdict) -> Bool {
  if @degrees(outline).any(degree => degree % 2 == 1) { return false }
  var kept = List<Segment>(), sides = List<Int>(), has_lost_piece = false
  for index, segment in @segments {
    if @outlines[index] != outline { continue }
    if verdict.sides.has(index) { sides.push(kept.size) }
    if verdict.originals[index] == index {
      kept.push(segment)
    } else if List.filled_by(2 * index, end => @misfit(2 * index, end)).all(misfit => misfit > 0) {
      has_lost_piece = true
    }
  }

  has_lost_piece and plain_join(kept, @tolerance, sides).has(none)
}
