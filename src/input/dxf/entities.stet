// Says what each type of entity draws, as DXF defines it.
import math { tau }
import ../../geometry/vectors { Placement, Vector }
import ./curves { Arc, Curve, Vertex }
import ./document { Document, Entity }
import ./inserts { Insert, Part }
import ./splines { Control, Spline }
import ./syntax { Record, Refusal }

const closed_flag = 1
const periodic_flag = 2
const three_d_flag = 8
const mesh_flags = 16 | 64

// Marks a vertex of the frame that a smoothed polyline was fitted to.
const frame_flag = 16

// A plane that leans less than this is level, with some noise in its numbers.
const max_lean = 1e-9

// Files round 2π, so angles that miss a whole turn by this many radians are meant to make one.
const max_miss = 1e-6

// An end may be this far over a whole turn above its start. One that's as far short of a whole turn
// below it is a short arc through 0°.
const max_excess = 1e-4

// Returns none for an entity that isn't supported.
pub fn part_of(entity: Entity, document: Document) -> Part? {
  if entity.record.kind == "INSERT" { return :insert(try insert(entity.record, document)) }
  :curve(try curve_of(entity))
}

fn curve_of(entity: Entity) -> Curve? {
  record = entity.record
  match record.kind {
    "LINE" =>
      :polyline([Vertex { point: point_of(record, 10) }, Vertex { point: point_of(record, 11) }])
    "LWPOLYLINE" => light_polyline(record)
    "POLYLINE" => heavy_polyline(record, entity.followers)
    "CIRCLE" => :arc(Arc { frame: try circle_frame(record) })
    "ARC" => arc_between(
      try circle_frame(record),
      record.required(50) / 360.0,
      record.required(51) / 360.0,
    )
    "ELLIPSE" => ellipse(record)
    "SPLINE" => spline(record)
    else => none
  }
}

// `code` is that of its x.
fn point_of(record: Record, code: Int) -> Vector {
  // Its z isn't used, but still has to be a number.
  _ = record.number(code + 20)
  Vector { x: record.required(code), y: record.required(code + 10) }
}

// Returns 1 if the entity's plane faces up, -1 if it faces down, and none if it's tilted. In a
// plane that faces down, x runs backward.
fn facing(record: Record) -> F64? {
  lean = (record.number(210) else 0.0).hypot(record.number(220) else 0.0)
  z = record.number(230) else 1.0
  if lean > max_lean * z.abs() { none } else if z < 0.0 { -1.0 } else { 1.0 }
}

fn light_polyline(record: Record) -> Curve? {
  side = try facing(record)
  var vertices = points_of(record).map(point => Vertex { point }), passed = 0
  for group in record.groups {
    if group.code == 10 { passed += 1 }
    if group.code == 42 {
      edit vertex = vertices.get(passed - 1) else fail record.malformed()
      vertex.bulge = group.number()
    }
  }

  check_count(record, 90, vertices.size)
  polyline(vertices, side, record)
}

fn points_of(record: Record) -> List<Vector> {
  (xs, ys) = (record.numbers(10), record.numbers(20))
  if xs.size != ys.size { fail record.malformed() }
  List.filled_by(xs.size, n => Vector { x: xs[n], y: ys[n] })
}

fn check_count(record: Record, code: Int, found: Size) {
  if record.whole_number(code) is some(stated) and stated != found { fail record.malformed() }
}

// A 3D polyline has no plane, so it's neither mirrored nor bent.
fn heavy_polyline(record: Record, followers: [Record]) -> Curve? {
  if record.has_flag(mesh_flags) { return none }
  is_flat = not record.has_flag(three_d_flag)
  side = if is_flat { try facing(record) } else { 1.0 }
  var vertices = List<Vertex>()
  for vertex in followers {
    if vertex.has_flag(frame_flag) { continue }
    bulge = if is_flat { vertex.number(42) else 0.0 } else { 0.0 }
    vertices.push(Vertex { point: point_of(vertex, 10), bulge })
  }

  polyline(vertices, side, record)
}

// A lone vertex makes a piece with no length, so that it's listed.
fn polyline(take vertices: List<Vertex>, side: F64, record: Record) -> Curve? {
  if vertices.is_empty() { return none }
  for edit vertex in vertices {
    vertex.point.x *= side
    vertex.bulge *= side
  }

  if record.has_flag(closed_flag) or vertices.size == 1 { vertices.push(vertices[0]) }
  :polyline(vertices)
}

fn circle_frame(record: Record) -> Placement? {
  mirror = Placement.scaled(try facing(record), 1.0)
  radius = record.required(40)
  if radius < 0.0 { fail record.malformed() }
  mirror.after(Placement { ..Placement.scaled(radius, radius), origin: point_of(record, 10) })
}

// Its center and its axis aren't in its own plane's coordinates, so facing down only reverses it.
fn ellipse(record: Record) -> Curve? {
  side = try facing(record)
  (axis, ratio) = (point_of(record, 11), record.required(40))
  if ratio <= 0.0 { fail record.malformed() }
  frame = Placement {
    origin: point_of(record, 10),
    across: axis,
    up: axis.turned(0.25).times(side * ratio),
  }

  arc_between(frame, (record.number(41) else 0.0) / tau, (record.number(42) else tau) / tau)
}

// The angles are in turns.
fn arc_between(frame: Placement, start: F64, end: F64) -> Curve {
  sweep = if is_whole_turn(end - start) { 1.0 } else { (end - start).floor_mod(1.0) }
  :arc(Arc { frame, start: start.floor_mod(1.0), sweep })
}

// `rise` is how many turns an arc's end is above its start.
fn is_whole_turn(rise: F64) -> Bool {
  sweep = rise.floor_mod(1.0)
  (radians_over, radians_short) = (sweep * tau, (1.0 - sweep) * tau)
  if sweep == 0.0 or radians_short <= max_miss { return true }
  if rise > 0.5 { return radians_over <= max_excess }
  if rise < -0.5 { return radians_over <= max_miss }

  // Angles that are close together make a short arc, however short.
  false
}

// Its points aren't in its own plane's coordinates, so it's never mirrored.
fn spline(record: Record) -> Curve? {
  _ = try facing(record)
  (points, weights) = (points_of(record), record.numbers(41))
  check_count(record, 73, points.size)
  if points.is_empty() { return none }
  if not weights.is_empty() and weights.size != points.size { fail record.malformed() }
  found = Spline {
    degree: record.whole_number(71) else fail record.malformed(),
    knots: record.numbers(40),
    controls: List.filled_by(points.size, n => Control {
      point: points[n],
      weight: weights.get(n) else 1.0,
    }),
    is_closed: record.has_flag(closed_flag | periodic_flag),
  }

  check_count(record, 72, found.knots.size)
  if not found.is_well_formed() { fail record.malformed() }
  :spline(found)
}

fn insert(record: Record, document: Document) -> Insert? {
  block = try document.find_block(try record.text(2))
  (mirror, turns) =
    (Placement.scaled(try facing(record), 1.0), (record.number(50) else 0.0) / 360.0)
  across = Vector.toward(turns.floor_mod(1.0))
  frame = mirror.after(Placement { origin: anchor_of(record), across, up: across.turned(0.25) })
  scaled = frame.after(Placement.scaled(record.number(41) else 1.0, record.number(42) else 1.0))
  Insert {
    line: record.line,
    block,
    placement: Placement {
      ..scaled,
      origin: scaled.point(anchor_of(document.blocks[block].head).times(-1.0)),
    },
    steps: frame.after(Placement.scaled(record.number(44) else 0.0, record.number(45) else 0.0)),
    columns: copies_of(record, 70),
    rows: copies_of(record, 71),
  }
}

// An INSERT's point, or a block's base point.
fn anchor_of(record: Record) -> Vector {
  Vector { x: record.number(10) else 0.0, y: record.number(20) else 0.0 }
}

// Some programs write 0 for a single row or column.
fn copies_of(record: Record, code: Int) -> Int {
  group = record.group(code) else return 1
  count = group.whole_number()
  if count < 0 { fail Refusal { line: group.line, problem: :bad_number } }
  max(count, 1)
}
