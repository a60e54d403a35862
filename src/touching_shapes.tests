// Draws shapes inside others that they touch, and checks that the knife finishes the inner ones
// first. These tests go by the shapes that were drawn, whatever paths the joins make of them.
import math { tau }
import random
import ./drawing { drawn, polygon, square }
import ./flat

const default_tolerance = 50_000

type Owner = outer | inner | slit

// The corners are in tenths of a millimeter. The slit, if there is one, is drawn there and back.
data Sketch { outer: List<(Int, Int)>, inner: List<(Int, Int)>, slit: List<(Int, Int)> = [] }

type Contact = corner | stretch | keyhole

// The frame has a corner at the origin, which may point either way or be flat.
fn sketch(contact: Contact, edit rng: random.Rng) -> Sketch {
  (back, right) = (rng.between(-20, 20), rng.between(50, 70))
  outer: List<(Int, Int)> = [
    (0, 0),
    (back, -20),
    (back, -30),
    (right, -30),
    (right, 30),
    (back, 20),
  ]
  far = [(rng.between(35, 45), rng.between(-14, -8)), (rng.between(35, 45), rng.between(8, 14))]
  match contact {
    :corner => Sketch { outer, inner: [(0, 0), far[0], far[1]] }
    :stretch => Sketch { outer, inner: [(0, 0), (back, -20), far[0], far[1]] }
    :keyhole => Sketch { outer, inner: [(20, 0), far[0], far[1]], slit: [(0, 0), (20, 0)] }
  }
}

fn turned(x: F64, y: F64, angle: F64) -> [Int; 2] {
  [nanometers(x * angle.cos() - y * angle.sin()), nanometers(x * angle.sin() + y * angle.cos())]
}

fn nanometers(tenths: F64) -> Int { (tenths * 1e5).round().to_int() else panic("it's finite") }

// Splits a side into equal scraps, of at least `step` tenths of a millimeter.
fn scraps_along(side: [Int; 4], step: F64, angle: F64) -> List<[Int; 4]> {
  (x, y, dx, dy) = (F64(side[0]), F64(side[1]), F64(side[2] - side[0]), F64(side[3] - side[1]))
  count = ((dx * dx + dy * dy).sqrt() / step).to_int_clamped(1, 1000)
  points = List.filled_by(count + 1, n => {
    turned(x + dx * F64(n) / F64(count), y + dy * F64(n) / F64(count), angle)
  })

  List.filled_by(count, n => [points[n][0], points[n][1], points[n + 1][0], points[n + 1][1]])
}

// When each line is cut. A double is cut along with its original.
fn times_of(job: flat.Plan) -> Map<Int, Int> {
  var times = Map<Int, Int>()
  for time, entry in job.cuts.flat_map(cut => cut.entries) {
    times[job.segments[entry / 2].line] = time
  }

  for discard in job.discards {
    :double_of(original) = discard.reason else panic("only doubles are dropped")
    times[discard.line] = times.get(original) else panic("an original is cut")
  }

  times
}

// Jitters, reverses and shuffles the pieces. Returns when the last of each owner's is cut.
fn finishing_times<T: Key + Plain>(
  take pieces: List<(T, [Int; 4])>,
  jitter: Int,
  edit rng: random.Rng,
) -> Map<T, Int> {
  for edit piece in pieces {
    for edit number in piece.1 { number += rng.between(-jitter, jitter) }
    if rng.chance(0.5) { piece.1.rotate_left(2) }
  }

  rng.shuffle(edit pieces)
  job = flat.make(drawn(pieces.map(piece => piece.1)), default_tolerance)
  var finished = Map<T, Int>()
  for line, time in times_of(job) {
    edit last = finished.get_or_insert(pieces[line - 1].0, time)
    last = max(last, time)
  }

  finished
}

test "a shape that touches the one around it is finished first" (seed: u64, contact: Contact) {
  var rng = random.new(seed), pieces = List<(Owner, [Int; 4])>()
  Sketch { outer, inner, slit } = sketch(contact, edit rng)

  // The shortest scraps are tiny. If those are doubled too, more jitter leaves stray copies or
  // divides a shape between paths, and what to do then is the first open question in NOTES.md.
  step = rng.choice([0.8, 3.0, 100.0]) else panic("there are choices")
  jitter = 2000 * rng.between(0, if step < 1.0 and contact != :corner { 2 } else { 6 })
  angle = tau * rng.float()
  for (owner, corners) in [(Owner.outer, outer), (Owner.inner, inner), (Owner.slit, slit)] {
    for side in polygon(corners) {
      for scrap in scraps_along(side, step, angle) { pieces.push((owner, scrap)) }
    }
  }

  finished = finishing_times(pieces, jitter, edit rng)
  expect finished.get(:inner) is some(first)
    and finished.get(:outer) is some(last)
    and first <= last
}

// In scraps of about 1 mm. Its center is `distance` from the origin, at `angle`. Its first corner
// is `phase` of a scrap past the point that's farthest out. The lengths are in tenths of a
// millimeter.
fn circle(radius: F64, distance: F64, angle: F64, phase: F64) -> List<[Int; 4]> {
  count = (tau * radius / 10.0).to_int_clamped(3, 1000)
  polygon(List.filled_by(count, n => {
    way = tau * (F64(n) + phase) / F64(count)
    [x, y] = turned(distance + radius * way.cos(), radius * way.sin(), angle)
    (x, y)
  }))
}

test "a circle is finished after those that touch its inside" (seed: u64) {
  var rng = random.new(seed)
  (count, first) = (rng.between(2, 3), rng.below(125))
  var pieces = circle(200.0, 0.0, 0.0, 0.0).map(row => (Owner.outer, row))
  for n in 0..count {
    // Each touches at or near a corner of the outer one, and they don't reach each other.
    (radius, angle) = (F64(rng.between(30, 90)), tau * F64(first + n * 125 / count) / 125.0)
    phase = if rng.chance(0.7) { 0.0 } else { rng.float() / 10.0 }
    for row in circle(radius, 200.0 - radius, angle, phase) { pieces.push((Owner.inner, row)) }
  }

  finished = finishing_times(pieces, 10_000, edit rng)
  expect finished.get(:inner) is some(inner)
    and finished.get(:outer) is some(outer)
    and inner <= outer
}

// Up to five shapes of eight corners, one inside the next, each with its depth. Each may be joined
// to one around it, at a notch or by a slit. Strokes, whose depth is -1, run on from their sides or
// lead anywhere from their corners. It's so large that nothing else meets by chance.
fn nest(edit rng: random.Rng) -> List<(Int, [Int; 4])> {
  angle = tau * rng.float()
  var shapes = List.filled_by(rng.between(2, 5), depth => {
    List.filled_by(8, n => {
      [x, y] = turned(1e4 * 3.0.powi(depth), 0.0, angle + tau * (F64(n) + rng.float() / 5.0) / 8.0)
      (x, y)
    })
  })

  var pieces = List<(Int, [Int; 4])>()
  for depth in 0..shapes.size {
    corners = copy shapes[depth]
    for side in polygon(corners) { pieces.push((depth, side)) }
    if depth + 1 == shapes.size { continue }
    (corner, link) = (rng.below(8), rng.below(3))
    if link == 0 { shapes[depth + 1][corner] = corners[corner] }
    if link == 1 {
      ((x1, y1), outer) = (corners[corner], shapes[rng.between(depth + 1, shapes.size - 1)])
      (x2, y2) = outer[(corner + rng.below(2)) % 8]
      pieces.push((-1, [x1, y1, x2, y2]))
    }
  }

  var strokes = List<(Int, [Int; 4])>()
  share = rng.float() / 2.0
  for (_, row) in pieces {
    for [x1, y1, x2, y2] in [row, [row[2], row[3], row[0], row[1]]] {
      if not rng.chance(share) { continue }
      length = rng.between(100_000, if rng.chance(0.8) { 300_000 } else { 4_000_000 })
      (dx, dy) = ((x2 - x1) / 1_000_000 * length, (y2 - y1) / 1_000_000 * length)
      bend = if rng.chance(0.7) { 0 } else { rng.between(-9, 9) }
      strokes.push((-1, [x2, y2, x2 + dx - bend * dy / 9, y2 + dy + bend * dx / 9]))
    }
  }

  pieces + strokes
}

test "nested shapes are finished from the inside out, whatever is joined to them" (seed: u64) {
  var rng = random.new(seed)
  finished = finishing_times(nest(edit rng), 10_000 * rng.below(2), edit rng)
  for depth, time in finished {
    if depth >= 0 and finished.get(depth + 1) is some(outer) { expect time < outer }
  }
}

test "a shape that's tied to another in two places is first, though both are tied to a third" {
  var rng = random.new(each(0, 1, 2)), pieces = List<(Int, [Int; 4])>()
  for depth, side in [20, 60, 100] {
    for row in square(-side / 2, -side / 2, side) { pieces.push((depth, row)) }
  }

  // The innermost has a stroke that reaches past them all.
  ties = [[10, 10, 30, 30], [-10, 10, -30, 30], [30, -30, 50, -50], [-30, -30, -50, -50]]
  for row in ties[..2] + [[10, -10, 300, -10]] { pieces.push((-1, row)) }
  for [x1, y1, x2, y2] in ties[2..] {
    pieces.extend([(-1, [x1, y1, x1 / 2, -40]), (-1, [x1 / 2, -40, x2, y2])])
  }

  for edit piece in pieces {
    for edit number in piece.1 { number *= 1_000_000 }
  }

  finished = finishing_times(pieces, 0, edit rng)
  expect [0, 1, 2].filter_map(depth => finished.get(depth)).is_sorted()
}
