import math { tau }
import random
import ../../sheet/records { Ends }
import ./dxf
import ./samples { expect_close, file_of, millimeters_of, pieces_of }
import ./syntax { Refusal }

fn on_circle(x: F64, y: F64, radius: F64, degrees: F64) -> (F64, F64) {
  (x + radius * degrees.to_radians().cos(), y + radius * degrees.to_radians().sin())
}

test "an arc gets the fewest equal pieces that are close enough, as a bulge or an ARC" (seed: u64) {
  var rng = random.new(seed)
  (radius, start) = (10.0.pow(5.0 * rng.float() - 2.5), 1440.0 * rng.float() - 720.0)
  sweep = 1.0 + 358.0 * rng.float()
  (from, to) = (on_circle(3.0, 4.0, radius, start), on_circle(3.0, 4.0, radius, start + sweep))
  bulge = (sweep / 4.0).to_radians().tan()
  pieces = pieces_of(
    each(
      "0 ARC 10 3 20 4 40 {radius} 50 {start} 51 {(start + sweep).floor_mod(360.0)}",
      "0 LWPOLYLINE 10 {from.0} 20 {from.1} 42 {bulge} 10 {to.0} 20 {to.1} 42 9",
    )
  )

  var count = 1.0
  while sweep / count > 90.0 or radius * (1.0 - (sweep / count / 2.0).to_radians().cos()) > 0.01 {
    count += 1.0
  }

  expect F64(pieces.size) == count
  for n, [_, _, x, y] in pieces {
    (true_x, true_y) = on_circle(3.0, 4.0, radius, start + sweep * F64(n + 1) / count)
    expect (millimeters_of(x) - true_x).hypot(millimeters_of(y) - true_y) < 1e-6
  }
}

test "an ellipse stays close, whichever way it faces" (seed: u64) {
  var rng = random.new(seed)
  (x, y, ratio) = (40.0 * rng.float() - 20.0, 40.0 * rng.float(), 1.2 * rng.float() + 0.001)
  (start, sweep, side) = (7.0 * rng.float(), 0.01 + 6.2 * rng.float(), each(1.0, -1.0))
  groups = "10 5 20 6 11 {x} 21 {y} 40 {ratio} 41 {start} 42 {start + sweep} 230 {side}"
  expect_close(pieces_of("0 ELLIPSE {groups}"), along => {
    (major, minor) = ((start + along * sweep).cos(), side * ratio * (start + along * sweep).sin())
    (5.0 + major * x - minor * y, 6.0 + major * y + minor * x)
  })
}

test "a circle starts at its angle 0, and even the smallest has four pieces" {
  expect pieces_of("0 CIRCLE 10 1 20 0 40 0.001") == [
    [1_001_000, 0, 1_000_000, 1000],
    [1_000_000, 1000, 999_000, 0],
    [999_000, 0, 1_000_000, -1000],
    [1_000_000, -1000, 1_001_000, 0],
  ]
  expect pieces_of("0 ARC 10 0 20 0 40 0.001 50 30.1 51 120.1").size == 1
}

test "a whole turn ends exactly where it starts, however its angles are rounded" {
  pieces = pieces_of(
    each(
      "0 ARC 10 0 20 0 40 100 {each("50 0 51 360", "50 30.1 51 390.1", "50 9 51 9", "50 360 51 0")}",
      "0 ELLIPSE 10 0 20 0 11 60 21 80 40 0.5 {each("", "42 6.283185", "42 6.2832", "41 -3.141593 42 3.141593")}",
    )
  )

  expect pieces.size == 223 and pieces[0][..2] == pieces[222][2..]
  expect pieces_of("0 ARC 10 0 20 0 40 100 50 1 51 1.0001").size == 1
  expect pieces_of("0 ARC 10 0 20 0 40 100 50 0 51 359.999")[222][3] == -1745
}

// The length in mm of an ARC or a round ELLIPSE with a radius of 1 m. The angles are in radians.
fn length_between(start: F64, end: F64) -> F64 {
  pieces = pieces_of(
    each(
      "0 ARC 10 0 20 0 40 1000 50 {start.to_degrees()} 51 {end.to_degrees()}",
      "0 ELLIPSE 10 0 20 0 11 1000 21 0 40 1 41 {start} 42 {end}",
    )
  )

  pieces.sum(([x1, y1, x2, y2]) => millimeters_of(x2 - x1).hypot(millimeters_of(y2 - y1)))
}

test "an arc of any length keeps it, wherever it starts and however its end is written" (
  seed: u64,
) {
  var rng = random.new(seed)
  margin = 1.1e-6 * 10.0.pow(6.0 * rng.float())
  sweep = each(margin, tau - margin)
  start = each(tau * rng.float(), tau - sweep * rng.float(), tau - sweep, -sweep * rng.float())
  end = start + sweep - each(0.0, tau)
  expect (length_between(start, end) - 1000.0 * sweep).abs() <= 0.004 * sweep + 2e-6
}

test "a whole turn may miss by 0.000001 radians, or run on by 0.0001" (seed: u64) {
  var rng = random.new(seed)
  (start, share) = (tau * (2.0 * rng.float() - 1.0), 0.999 * rng.float())
  miss = each(1e-6, -1e-6) * share
  end = start + each(0.0, tau + miss, miss - tau, tau + 1e-4 * share)
  expect (length_between(start, end) - 1000.0 * tau).abs() < 0.03
  expect length_between(start, start + tau + 1.01e-4) < 0.11
}

test "a plane that faces down is mirrored, and a 3D polyline has no plane" {
  vertices = "0 VERTEX 10 1 20 2 42 0.5 0 VERTEX 10 4 20 3"
  (down, up) = match each(0..4) {
    0 => (
      "0 LWPOLYLINE 10 1 20 2 42 0.5 10 4 20 3 230 -1",
      "0 LWPOLYLINE 10 1 20 2 42 0.5 10 4 20 3",
    )
    1 => ("0 POLYLINE 210 1e-16 230 -1 {vertices}", "0 POLYLINE {vertices}")
    2 => ("0 CIRCLE 10 1 20 2 40 3 230 -1", "0 CIRCLE 10 1 20 2 40 3")
    else => ("0 ARC 10 1 20 2 40 3 50 10 51 80 230 -2", "0 ARC 10 1 20 2 40 3 50 10 51 80")
  }

  mirrored: List<Ends> = pieces_of(up).map(([x1, y1, x2, y2]) => [-x1, y1, -x2, y2])
  expect pieces_of(down) == mirrored
  expect pieces_of("0 POLYLINE 70 8 {each("230 -1", "210 1")} {vertices}")
    == [[1_000_000, 2_000_000, 4_000_000, 3_000_000]]
}

test "a slight bulge is straight, or is found exactly though its center is far away" {
  expect pieces_of("0 LWPOLYLINE 10 0 20 0 42 {each("1e-16", "-5e-324")} 10 9 20 0").size == 1
  expect pieces_of("0 LWPOLYLINE 10 0 20 0 42 -6e-8 10 1000000 20 0")
    == [[0, 0, 500_000_000_000, 30_000], [500_000_000_000, 30_000, 1_000_000_000_000, 0]]
}

test "a smoothed polyline leaves out its frame, and a lone vertex is still a piece" {
  expect pieces_of("0 POLYLINE 70 4 0 VERTEX 70 16 10 5 20 5 0 VERTEX 70 8 10 0 20 0 42 1")
    == [[0, 0, 0, 0]]
}

test "meshes, tilted planes and polylines with no vertex are skipped" {
  entity = each(
    "0 POLYLINE 70 {each(16, 64)} 0 VERTEX 10 0 20 0 0 VERTEX 71 1 0 SEQEND",
    "0 {each("CIRCLE", "ARC", "ELLIPSE", "LWPOLYLINE")} 10 0 20 0 40 1 {each("210 0.001", "220 1 230 0")}",
    "0 POLYLINE 210 1 0 VERTEX 10 0 20 0",
    each("0 POLYLINE 0 SEQEND", "0 LWPOLYLINE 90 0"),
  )

  drawing = dxf.read(file_of(entity), none)
  expect drawing.pieces.is_empty()
    and drawing.skips is [only]
    and only.line == 6
    and only.reason == :unsupported
}

test "a malformed curve is refused" {
  entity = each(
    "0 CIRCLE 10 0 20 0 {each("", "40 -1")}",
    "0 ARC 10 0 20 0 40 1 50 0",
    "0 ELLIPSE 10 0 20 0 11 1 21 0 40 {each(0, -1)}",
    "0 LWPOLYLINE {each("90 3", "42 1", "10 5")} 10 0 20 0 10 1 20 1",
  )

  expect pieces_of(entity) fails Refusal { line: 6, problem: :malformed }
}

test "a curve that leaves the sheet is refused, however vast it is" {
  size = each("2e6", "1e300")
  entity = each("0 CIRCLE 10 -{size} 20 0 40 {size}", "0 LWPOLYLINE 10 0 20 0 42 {size} 10 9 20 0")
  expect pieces_of(entity) fails Refusal { line: 6, problem: :too_far }
}
