// Draws shapes inside others that they touch, and checks that the knife finishes the inner ones
// first. These tests go by the shapes that were drawn, whatever paths the joins make of them.
import math { tau }
import random
import ../input/dxf/samples { pieces_of }
import ../plan { Order }
import ../testing/drawing { boxes, drawn, polygon, square, squared }
import ../testing/flat

const default_tolerance = 50_000

type Owner = outer | inner | slit | tip

// The corners are in tenths of a millimeter. The slit, if there is one, is drawn there and back.
data Sketch { outer: List<(Int, Int)>, inner: List<(Int, Int)>, slit: List<(Int, Int)> = [] }

type Contact = corner | stretch | keyhole

// The frame has a corner at the origin, which may point either way or be flat.
fn sketch(contact: Contact, edit rng: random.Rng) -> Sketch {
  (back, right) = (rng.between(-20, 20), rng.between(50, 70))
  outer: List<(Int, Int)> = [
    (0, 0),
    (back, -20),
    (back, -30),
    (right, -30),
    (right, 30),
    (back, 20),
  ]
  far = [(rng.between(35, 45), rng.between(-14, -8)), (rng.between(35, 45), rng.between(8, 14))]
  match contact {
    :corner => Sketch { outer, inner: [(0, 0), far[0], far[1]] }
    :stretch => Sketch { outer, inner: [(0, 0), (back, -20), far[0], far[1]] }
    :keyhole => Sketch { outer, inner: [(20, 0), far[0], far[1]], slit: [(0, 0), (20, 0)] }
  }
}

fn turned(x: F64, y: F64, angle: F64) -> [Int; 2] {
  [nanometers(x * angle.cos() - y * angle.sin()), nanometers(x * angle.sin() + y * angle.cos())]
}

fn nanometers(tenths: F64) -> Int { (tenths * 1e5).round().to_int() else panic("it's finite") }

// Splits a side into equal scraps, of at least `step` tenths of a millimeter.
fn scraps_along(side: [Int; 4], step: F64, angle: F64) -> List<[Int; 4]> {
  (x, y, dx, dy) = (F64(side[0]), F64(side[1]), F64(side[2] - side[0]), F64(side[3] - side[1]))
  count = ((dx * dx + dy * dy).sqrt() / step).to_int_clamped(1, 1000)
  points = List.filled_by(count + 1, n => {
    turned(x + dx * F64(n) / F64(count), y + dy * F64(n) / F64(count), angle)
  })

  List.filled_by(count, n => [points[n][0], points[n][1], points[n + 1][0], points[n + 1][1]])
}

// When each line is cut. A double is cut along with its original.
fn times_of(job: flat.Plan) -> Map<Int, Int> {
  var times = Map<Int, Int>()
  for time, entry in job.cuts.flat_map(cut => cut.entries) {
    times[job.segments[entry / 2].line] = time
  }

  for discard in job.discards {
    :double_of(original) = discard.reason else panic("only doubles are dropped")
    times[discard.line] = times.get(original) else panic("an original is cut")
  }

  times
}

// Jitters, reverses and shuffles the pieces, and plans them in each order.
fn scrambled_plan<T: Plain>(
  edit pieces: [(T, [Int; 4])],
  jitter: Int,
  edit rng: random.Rng,
) -> flat.Plan {
  for edit piece in pieces {
    for edit number in piece.1 { number += rng.between(-jitter, jitter) }
    if rng.chance(0.5) { piece.1.rotate_left(2) }
  }

  rng.shuffle(edit pieces)
  order = each(Order.all)
  if order == :nearest {
    // This has the knife come from any side, and not just from the middle.
    shift = List.filled_by(2, _ => rng.between(-1000, 1000) * 10.pow(rng.between(3, 8)))
    for edit piece in pieces {
      for n, edit number in piece.1 { number += shift[n % 2] }
    }
  }

  flat.make(drawn(pieces.map(piece => piece.1)), default_tolerance, order)
}

// When the last of each owner's pieces is cut.
fn finishing_times<T: Key + Plain>(
  take pieces: List<(T, [Int; 4])>,
  jitter: Int,
  edit rng: random.Rng,
) -> Map<T, Int> {
  job = scrambled_plan(edit pieces, jitter, edit rng)
  var finished = Map<T, Int>()
  for line, time in times_of(job) {
    edit last = finished.get_or_insert(pieces[line - 1].0, time)
    last = max(last, time)
  }

  finished
}

test "a shape that touches the one around it is finished first" (seed: u64, contact: Contact) {
  expect_inner_first(seed, contact)
}

test "a shape is finished first, though its tip is left as a sliver on the outline's path" {
  expect_inner_first(2720810116339864136, :corner)
}

fn expect_inner_first(seed: u64, contact: Contact) {
  var rng = random.new(seed), pieces = List<(Owner, [Int; 4])>()
  Sketch { outer, inner, slit } = sketch(contact, edit rng)

  // The shortest scraps are tiny.
  step = rng.choice([0.8, 3.0, 100.0]) else panic("there are choices")
  jitter = 2000 * rng.between(0, 6)
  angle = tau * rng.float()
  for (owner, corners) in [(Owner.outer, outer), (Owner.inner, inner), (Owner.slit, slit)] {
    for side in polygon(corners) {
      for scrap in scraps_along(side, step, angle) { pieces.push((owner, scrap)) }
    }
  }

  // Two tiny scraps at a tip may make a sliver within their own jitter, which is no closed shape.
  if step < 1.0 and contact == :corner {
    for edit piece in pieces {
      if piece.0 == :inner and (piece.1[..2] == [0, 0] or piece.1[2..] == [0, 0]) { piece.0 = :tip }
    }
  }

  finished = finishing_times(pieces, jitter, edit rng)
  expect finished.get(:inner) is some(first)
    and finished.get(:outer) is some(last)
    and first <= last
}

// In scraps of about 1 mm. Its center is `distance` from the origin, at `angle`. Its first corner
// is `phase` of a scrap past the point that's farthest out. The lengths are in tenths of a
// millimeter.
fn circle(radius: F64, distance: F64, angle: F64, phase: F64) -> List<[Int; 4]> {
  count = (tau * radius / 10.0).to_int_clamped(3, 1000)
  polygon(List.filled_by(count, n => {
    way = tau * (F64(n) + phase) / F64(count)
    [x, y] = turned(distance + radius * way.cos(), radius * way.sin(), angle)
    (x, y)
  }))
}

// Whether these lines are still a ring, with each double's original in its place.
fn is_ring(lines: [Int], job: flat.Plan) -> Bool {
  var kept = Map.of(job.segments, segment => (segment.line, segment))
  for discard in job.discards {
    :double_of(original) = discard.reason else panic("only doubles are dropped")
    kept[discard.line] = kept.get(original) else panic("an original is kept")
  }

  ring = lines.map(line => kept.get(line) else panic("it's kept or a double"))
  List.filled_by(ring.size, n => (ring[n], ring[(n + 1) % ring.size])).all(((a, b)) => {
    [a.from, a.to].any(end => {
      min(squared(end, b.from), squared(end, b.to)) <= default_tolerance.pow(2)
    })
  })
}

test "a circle is finished after those that touch its inside" (seed: u64) {
  var rng = random.new(seed), circles = [circle(200.0, 0.0, 0.0, 0.0)].list()
  (count, first) = (rng.between(2, 3), rng.below(125))
  for n in 0..count {
    // Each touches at or near a corner of the outer one, and they don't reach each other.
    (radius, angle) = (F64(rng.between(30, 90)), tau * F64(first + n * 125 / count) / 125.0)
    phase = if rng.chance(0.7) { 0.0 } else { rng.float() / 10.0 }
    circles.push(circle(radius, 200.0 - radius, angle, phase))
  }

  var pieces = List<((Int, Int), [Int; 4])>(), lines = circles.map(rows => rows.map(_ => 0))
  for owner, rows in circles {
    for n, row in rows { pieces.push(((owner, n), row)) }
  }

  job = scrambled_plan(edit pieces, 10_000, edit rng)
  for index, ((owner, n), _) in pieces { lines[owner][n] = index + 1 }
  times = times_of(job)
  finished = lines.map(own => own.filter_map(line => times.get(line)).max() else panic("it's cut"))

  // Where they run together, dropping a twin can open either. It's no closed shape then.
  for inner in 1..=count {
    if is_ring(lines[0], job) and is_ring(lines[inner], job) {
      expect finished[inner] <= finished[0]
    }
  }
}

// Up to five shapes of eight corners, one inside the next, each with its depth. Each may be joined
// to one around it, at a notch or by a slit. Strokes, whose depth is -1, run on from their sides or
// lead anywhere from their corners. It's so large that nothing else meets by chance.
fn nest(edit rng: random.Rng) -> List<(Int, [Int; 4])> {
  angle = tau * rng.float()
  var shapes = List.filled_by(rng.between(2, 5), depth => {
    List.filled_by(8, n => {
      [x, y] = turned(1e4 * 3.0.powi(depth), 0.0, angle + tau * (F64(n) + rng.float() / 5.0) / 8.0)
      (x, y)
    })
  })

  var pieces = List<(Int, [Int; 4])>()
  for depth in 0..shapes.size {
    corners = copy shapes[depth]
    for side in polygon(corners) { pieces.push((depth, side)) }
    if depth + 1 == shapes.size { continue }
    (corner, link) = (rng.below(8), rng.below(3))
    if link == 0 { shapes[depth + 1][corner] = corners[corner] }
    if link == 1 {
      ((x1, y1), outer) = (corners[corner], shapes[rng.between(depth + 1, shapes.size - 1)])
      (x2, y2) = outer[(corner + rng.below(2)) % 8]
      pieces.push((-1, [x1, y1, x2, y2]))
    }
  }

  var strokes = List<(Int, [Int; 4])>()
  share = rng.float() / 2.0
  for (_, row) in pieces {
    for [x1, y1, x2, y2] in [row, [row[2], row[3], row[0], row[1]]] {
      if not rng.chance(share) { continue }
      length = rng.between(100_000, if rng.chance(0.8) { 300_000 } else { 4_000_000 })
      (dx, dy) = ((x2 - x1) / 1_000_000 * length, (y2 - y1) / 1_000_000 * length)
      bend = if rng.chance(0.7) { 0 } else { rng.between(-9, 9) }
      strokes.push((-1, [x2, y2, x2 + dx - bend * dy / 9, y2 + dy + bend * dx / 9]))
    }
  }

  pieces + strokes
}

test "nested shapes are finished from the inside out, whatever is joined to them" (seed: u64) {
  var rng = random.new(seed)
  finished = finishing_times(nest(edit rng), 10_000 * rng.below(2), edit rng)
  for depth, time in finished {
    if depth >= 0 and finished.get(depth + 1) is some(outer) { expect time < outer }
  }
}

fn in_millimeters<T: Plain>(pieces: [(T, [Int; 4])]) -> List<(T, [Int; 4])> {
  mm = 1_000_000
  pieces.map(((owner, [x1, y1, x2, y2])) => (owner, [x1 * mm, y1 * mm, x2 * mm, y2 * mm]))
}

test "a shape that's tied to another in two places is first, though both are tied to a third" {
  var rng = random.new(each(0, 1, 2)), pieces = List<(Int, [Int; 4])>()
  for depth, side in [20, 60, 100] {
    for row in square(-side / 2, -side / 2, side) { pieces.push((depth, row)) }
  }

  // The innermost has a stroke that reaches past them all.
  ties = [[10, 10, 30, 30], [-10, 10, -30, 30], [30, -30, 50, -50], [-30, -30, -50, -50]]
  for row in ties[..2] + [[10, -10, 300, -10]] { pieces.push((-1, row)) }
  for [x1, y1, x2, y2] in ties[2..] {
    pieces.extend([(-1, [x1, y1, x1 / 2, -40]), (-1, [x1 / 2, -40, x2, y2])])
  }

  finished = finishing_times(in_millimeters(pieces), 0, edit rng)
  expect [0, 1, 2].filter_map(depth => finished.get(depth)).is_sorted()
}

test "a grid finishes each decal before its box, and each box before its outline" (seed: u64) {
  var rng = random.new(seed), pieces = List<((Int, Int), [Int; 4])>(), centers = List<(Int, Int)>()
  (columns, rows) = if rng.chance(0.1) { (11, 10) } else { (rng.between(1, 4), rng.between(1, 3)) }
  (width, height) = (100 * columns, 100 * rows)

  // A side is known by its middle, and a decal by its box's. Some sides run on past the outline.
  var outline = List<(Int, Int)>()
  for [x1, y1, x2, y2] in boxes(columns, rows, 100) {
    (x, y) = ((x1 + x2) / 2, (y1 + y2) / 2)
    pieces.push(((x, y), [x1, y1, x2, y2]))
    if x % width == 0 or y % height == 0 { outline.push((x, y)) }
    if x < width and y1 == y2 and y < height { centers.push((x, y + 50)) }
    if ((x2 == width and y1 == y2) or (y2 == height and x1 == x2)) and rng.chance(0.5) {
      far = rng.between(1, 20)
      pieces.push(((-1, -1), [x2, y2, x2 + far * (x2 - x), y2 + far * (y2 - y)]))
    }
  }

  for (x, y) in centers {
    half = rng.between(1, 49)
    for row in square(x - half, y - half, 2 * half) { pieces.push(((x, y), row)) }
  }

  times = finishing_times(in_millimeters(pieces), 10_000 * rng.below(2), edit rng)
  last = outline.filter_map(side => times.get(side)).max() else panic("it's cut")
  for (x, y) in centers {
    sides = [(x - 50, y), (x + 50, y), (x, y - 50), (x, y + 50)]
    box = sides.filter_map(side => times.get(side)).max() else panic("it's cut")
    expect times.get((x, y)) is some(decal) and decal < box <= last
  }
}

test "an outline with a gap follows a frame that has to wait" {
  var rng = random.new(each(0, 1, 2)), pieces = List<(Int, [Int; 4])>()
  for depth, side in [20, 60, 100] {
    for row in square(-side / 2, -side / 2, side) { pieces.push((depth, row)) }
  }

  pieces[pieces.size - 1].1[3] += each(1, 99)
  pieces.push((-1, [10, -10, 300, -10]))
  finished = finishing_times(in_millimeters(pieces), 0, edit rng)
  expect [0, 1, 2].filter_map(depth => finished.get(depth)).is_sorted()
}

test "a box that stands on its frame's side is finished first, however they're shuffled" (
  seed: u64,
) {
  // In hundredths of a millimeter, and in an order that once had the frame finished first.
  rows: List<(Owner, [Int; 4])> = [
    (:outer, [12_000, 0, 12_000, 6000]),
    (:inner, [1000, 4000, 1000, 0]),
    (:outer, [2000, 0, 7000, 0]),
    (:outer, [0, 6000, 0, 0]),
    (:inner, [1000, 0, 2003, 0]),
    (:inner, [10_000, 0, 10_000, 4000]),
    (:inner, [10_000, 4000, 1000, 4000]),
    (:outer, [12_000, 6000, 0, 6000]),
    (:inner, [7000, 0, 10_000, 0]),
    (:outer, [7000, 0, 12_000, 0]),
    (:outer, [0, 0, 2000, 0]),
    (:inner, [2003, 0, 7000, 0]),
  ]

  var pieces = copy rows, rng = random.new(seed)
  for edit piece in pieces {
    for edit number in piece.1 { number *= 10_000 }
  }

  job = flat.make(drawn(pieces.map(piece => piece.1)), default_tolerance, each(Order.all))
  expect times_of(job).entry_list().max_by(entry => entry.value) is some(last)
    and rows[last.key - 1].0 == :outer
  finished = finishing_times(pieces, 0, edit rng)
  expect finished.get(:inner) is some(first) and finished.get(:outer) is some(last) and first < last
}

// Each circle's pieces, as a DXF gives them, with its depth. All pass through the origin, and have
// their centers this way from it.
fn touching_circles(radii: [F64], x: F64, y: F64) -> List<(Int, [Int; 4])> {
  var pieces = List<(Int, [Int; 4])>()
  for depth, radius in radii.sorted_by(radius => radius) {
    for [x1, y1, x2, y2] in pieces_of("0 CIRCLE 10 {x * radius} 20 {y * radius} 40 {radius}") {
      pieces.push((depth, [x1, y1, x2, y2]))
    }
  }

  pieces
}

fn expect_inside_out(pieces: [(Int, [Int; 4])], jitter: Int, edit rng: random.Rng) {
  finished = finishing_times(pieces.list(), jitter, edit rng)
  expect finished.keys().sorted().filter_map(depth => finished.get(depth)).is_sorted()
}

test "any number of circles that touch at one point are finished from the inside out" (seed: u64) {
  var rng = random.new(seed), steps = List.filled_by(12, n => F64(n))
  rng.shuffle(edit steps)
  (largest, step) = (F64(rng.between(15, 50)), F64(rng.between(1, 4)) / 4.0)
  radii = steps[..rng.between(2, 5)].map(n => largest - step * n)
  expect_inside_out(touching_circles(radii, -1.0, 0.0), 0, edit rng)
}

test "three circles go from the inside out, though only the smallest and largest share corners" {
  var rng = random.new(each(0, 1, 2))
  expect_inside_out(touching_circles([17.0, 17.5, 18.5], 0.0, -1.0), 0, edit rng)
}

test "a box is finished before the frame that it stands on, however their side is split" (
  seed: u64,
) {
  var rng = random.new(seed), pieces = List<(Int, [Int; 4])>()

  // In tenths of a millimeter. They're split at the same places, give or take a near miss.
  (width, height, angle) =
    (10 * rng.between(60, 200), 10 * rng.between(20, 150), each(0.0, tau * rng.float()))
  (left, right) = (10 * rng.between(1, 20), width - 10 * rng.between(1, 20))
  splits = Set.of(List.filled_by(rng.between(1, 5), _ => 10 * rng.between(21, width / 10 - 21)))
    .keys()
    .sorted()
  for depth, (from, to, top) in [(left, right, rng.between(10, height - 10)), (0, width, height)] {
    side = splits.map(x => (F64(x) + F64(depth) * 0.1 * F64(rng.between(-3, 3)), 0.0))
    corners = side + [(to, 0), (to, top), (from, top), (from, 0)].map(((x, y)) => (F64(x), F64(y)))
    for row in polygon(corners.map(((x, y)) => {
      [turned_x, turned_y] = turned(x, y, angle)
      (turned_x, turned_y)
    })) {
      pieces.push((depth, row))
    }
  }

  expect_inside_out(pieces, 5000 * rng.below(2), edit rng)
}
