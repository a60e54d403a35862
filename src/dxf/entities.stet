// Says what each type of entity draws, as DXF defines it.
import ./curves { Curve }
import ./document { Entity }
import ./syntax { Record }
import ./vectors { Vector }

// Returns none for an entity that isn't supported.
pub fn curve_of(entity: Entity) -> Curve? {
  record = entity.record
  match record.kind {
    "LINE" => :line(point_of(record, 10), point_of(record, 11))
    else => none
  }
}

// `code` is that of its x.
fn point_of(record: Record, code: Int) -> Vector {
  // Its z isn't used, but still has to be a number.
  _ = record.number(code + 20)
  Vector { x: record.required(code), y: record.required(code + 10) }
}
