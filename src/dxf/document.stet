// Goes through a DXF file once, to find its unit, its layers and where its entities are. They're
// read later, since the sections may come in any order.
import ./syntax { Group, Parser, Record, Refusal, key_of }

const frozen_flag = 1

// `code` is the value of $INSUNITS.
pub table Unit | symbol: Str | code: Int | nanometers: F64 {
  millimeter   | "mm"        | 4         | 1e6
  centimeter   | "cm"        | 5         | 1e7
  meter        | "m"         | 6         | 1e9
  inch         | "in"        | 1         | 25.4e6
  foot         | "ft"        | 2         | 304.8e6
}

// The next `count` records from a place in the text.
pub data Body { parser: Parser, count: Size = 0 }

pub type Document {
  unit_group: Group? = none,
  hidden_layers: Set<List<u8>> = Set(),
  // The ENTITIES sections.
  pub readonly model: List<Body> = [],
  // The type and the line of each record that's outside any section.
  pub readonly strays: List<([u8], Size)> = [],
}

// Where in the file a record is.
type Place = outside | tables | entities | other

pub fn Document.new(text: [u8]) -> Document {
  var document = Document {}, parser = Parser.new(text), place = Place.outside
  loop {
    record = parser.next_record()
    match record.kind {
      "EOF" => return document
      "SECTION" => place = document.start_section(record, parser)
      "ENDSEC" => place = :outside
      else => document.add(record, place)
    }
  }
}

fn Document.start_section(edit self, record: Record, rest: Parser) -> Place {
  from record, rest

  match record.text(2) else "".bytes {
    "HEADER" => {
      name = record.groups.find_where(group => group.code == 9 and group.value == "$INSUNITS")
      if name is some(at) and record.groups.get(at + 1) is some(group) and group.code != 9 {
        @unit_group = group
      }

      :other
    }
    "TABLES" => :tables
    "ENTITIES" => {
      @model.push(Body { parser: rest })
      :entities
    }
    else => :other
  }
}

fn Document.add(edit self, record: Record, place: Place) {
  from record

  match place {
    :outside => @strays.push((record.kind, record.line))
    :tables => if record.kind == "LAYER" { @add_layer(record) }
    :entities => @model[@model.size - 1].count += 1
    :other => {}
  }
}

// A layer that's off has a negative color.
fn Document.add_layer(edit self, layer: Record) {
  name = layer.text(2) else return
  if layer.has_flag(frozen_flag) or (layer.whole_number(62) else 0) < 0 {
    @hidden_layers.add(key_of(name))
  }
}

pub fn Document.unit(self) -> Unit {
  group = @unit_group else return :millimeter
  code = group.whole_number()
  if code == 0 { return :millimeter }
  Unit.all.first_where(unit => unit.code == code)
    else fail Refusal { line: group.line, problem: :unknown_unit }
}

pub fn Document.hides(self, entity: Record) -> Bool {
  is_in_paper_space = (entity.whole_number(67) else 0) != 0
  is_in_paper_space or @hidden_layers.has(key_of(entity.text(8) else "0".bytes))
}

// `followers` has a POLYLINE's vertices, or an INSERT's attributes.
pub data Entity { record: Record, followers: List<Record> = [] }

pub fn Body.next_entity(edit self) -> Entity? {
  var entity = Entity { record: try @next_record() }
  while entity.record.kind == "SEQEND" { entity.record = try @next_record() }
  follower = match entity.record.kind {
    "POLYLINE" => "VERTEX"
    "INSERT" => "ATTRIB"
    "VERTEX" => fail entity.record.malformed()
    else => return entity
  }

  while @parser.next_kind() == follower and @next_record() is some(record) {
    entity.followers.push(record)
  }

  entity
}

fn Body.next_record(edit self) -> Record? {
  @count = try Size.of(@count - 1)
  @parser.next_record()
}
