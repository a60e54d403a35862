// Draws one shape inside another that it touches, and checks that the knife finishes the inner one
// first. These tests go by the shapes that were drawn, whatever paths the joins make of them.
import math { tau }
import random
import ./drawing { drawn, polygon }
import ./flat

const default_tolerance = 50_000

type Owner = outer | inner | slit

// The corners are in tenths of a millimeter. The slit, if there is one, is drawn there and back.
data Sketch { outer: List<(Int, Int)>, inner: List<(Int, Int)>, slit: List<(Int, Int)> = [] }

type Contact = corner | stretch | keyhole

// The frame has a corner at the origin, which may point either way or be flat.
fn sketch(contact: Contact, edit rng: random.Rng) -> Sketch {
  (back, right) = (rng.between(-20, 20), rng.between(50, 70))
  outer: List<(Int, Int)> = [
    (0, 0),
    (back, -20),
    (back, -30),
    (right, -30),
    (right, 30),
    (back, 20),
  ]
  far = [(rng.between(35, 45), rng.between(-14, -8)), (rng.between(35, 45), rng.between(8, 14))]
  match contact {
    :corner => Sketch { outer, inner: [(0, 0), far[0], far[1]] }
    :stretch => Sketch { outer, inner: [(0, 0), (back, -20), far[0], far[1]] }
    :keyhole => Sketch { outer, inner: [(20, 0), far[0], far[1]], slit: [(0, 0), (20, 0)] }
  }
}

fn turned(x: F64, y: F64, angle: F64) -> [Int; 2] {
  [nanometers(x * angle.cos() - y * angle.sin()), nanometers(x * angle.sin() + y * angle.cos())]
}

fn nanometers(tenths: F64) -> Int { (tenths * 1e5).round().to_int() else panic("it's finite") }

// Splits a side into equal scraps, of at least `step` tenths of a millimeter.
fn scraps_along(side: [Int; 4], step: F64, angle: F64) -> List<[Int; 4]> {
  (x, y, dx, dy) = (F64(side[0]), F64(side[1]), F64(side[2] - side[0]), F64(side[3] - side[1]))
  count = ((dx * dx + dy * dy).sqrt() / step).to_int_clamped(1, 1000)
  points = List.filled_by(count + 1, n => {
    turned(x + dx * F64(n) / F64(count), y + dy * F64(n) / F64(count), angle)
  })

  List.filled_by(count, n => [points[n][0], points[n][1], points[n + 1][0], points[n + 1][1]])
}

// When each line is cut. A double is cut along with its original.
fn times_of(job: flat.Plan) -> Map<Int, Int> {
  var times = Map<Int, Int>()
  for time, entry in job.cuts.flat_map(cut => cut.entries) {
    times[job.segments[entry / 2].line] = time
  }

  for discard in job.discards {
    :double_of(original) = discard.reason else panic("only doubles are dropped")
    times[discard.line] = times.get(original) else panic("an original is cut")
  }

  times
}

test "a shape that touches the one around it is finished first" (seed: u64, contact: Contact) {
  var rng = random.new(seed), pieces = List<(Owner, [Int; 4])>()
  Sketch { outer, inner, slit } = sketch(contact, edit rng)

  // The shortest scraps are tiny. If those are doubled too, more jitter leaves stray copies or
  // divides a shape between paths, and what to do then is the first open question in NOTES.md.
  step = rng.choice([0.8, 3.0, 100.0]) else panic("there are choices")
  jitter = 2000 * rng.between(0, if step < 1.0 and contact != :corner { 2 } else { 6 })
  angle = tau * rng.float()
  for (owner, corners) in [(Owner.outer, outer), (Owner.inner, inner), (Owner.slit, slit)] {
    for side in polygon(corners) {
      for scrap in scraps_along(side, step, angle) { pieces.push((owner, scrap)) }
    }
  }

  for edit piece in pieces {
    for edit number in piece.1 { number += rng.between(-jitter, jitter) }
    if rng.chance(0.5) { piece.1.rotate_left(2) }
  }

  rng.shuffle(edit pieces)
  job = flat.make(drawn(pieces.map(piece => piece.1)), default_tolerance)
  var finished = Map<Owner, Int>()
  for line, time in times_of(job) {
    edit last = finished.get_or_insert(pieces[line - 1].0, time)
    last = max(last, time)
  }

  expect finished.get(:inner) is some(first)
    and finished.get(:outer) is some(last)
    and first <= last
}
