// Goes through a DXF file once, to find its unit, its layers, its blocks and where its entities
// are. They're read later, since the sections may come in any order.
import ./syntax { Group, Parser, Record, Refusal, key_of }

const frozen_flag = 1
const external_flags = 4 | 8

// `code` is the value of $INSUNITS.
pub table Unit | symbol: Str | code: Int | nanometers: F64 {
  millimeter   | "mm"        | 4         | 1e6
  centimeter   | "cm"        | 5         | 1e7
  meter        | "m"         | 6         | 1e9
  inch         | "in"        | 1         | 25.4e6
  foot         | "ft"        | 2         | 304.8e6
}

// The next `count` records from a place in the text.
pub data Body { parser: Parser, count: Size = 0 }

// `head` is the BLOCK record, which has its name and its base point.
pub data Block { head: Record, body: Body }

pub type Document {
  unit_group: Group? = none,
  hidden_layers: Set<List<u8>> = Set(),
  pub readonly blocks: List<Block> = [],
  block_numbers: Map<List<u8>, Size> = Map(),
  // The ENTITIES sections.
  pub readonly model: List<Body> = [],
  // The type and the line of each record that's outside any section, or between blocks.
  pub readonly strays: List<([u8], Size)> = [],
}

// Where in the file a record is.
type Place = outside | tables | between_blocks | block | entities | other

pub fn Document.new(text: [u8]) -> Document {
  var document = Document {}, parser = Parser.new(text), place = Place.outside
  loop {
    record = parser.next_record()
    match record.kind {
      "EOF" => return document
      "SECTION" => place = document.start_section(record, parser)
      "ENDSEC" => place = :outside
      "BLOCK" if place is :between_blocks | :block => {
        document.add_block(record, parser)
        place = :block
      }
      "ENDBLK" if place == :block => place = :between_blocks
      else => document.add(record, place)
    }
  }
}

fn Document.start_section(edit self, record: Record, rest: Parser) -> Place {
  from record, rest

  match record.text(2) else "".bytes {
    "HEADER" => {
      name = record.groups.find_where(group => group.code == 9 and group.value == "$INSUNITS")
      if name is some(at) and record.groups.get(at + 1) is some(group) and group.code != 9 {
        @unit_group = group
      }

      :other
    }
    "TABLES" => :tables
    "BLOCKS" => :between_blocks
    "ENTITIES" => {
      @model.push(Body { parser: rest })
      :entities
    }
    else => :other
  }
}

fn Document.add(edit self, record: Record, place: Place) {
  from record

  match place {
    :outside | :between_blocks => @strays.push((record.kind, record.line))
    :tables => if record.kind == "LAYER" { @add_layer(record) }
    :block => @blocks[@blocks.size - 1].body.count += 1
    :entities => @model[@model.size - 1].count += 1
    :other => {}
  }
}

fn Document.add_block(edit self, head: Record, rest: Parser) {
  from head, rest

  if head.text(2) is some(name) { _ = @block_numbers.get_or_insert(key_of(name), @blocks.size) }
  @blocks.push(Block { head: copy head, body: Body { parser: rest } })
}

// Returns none if the block is missing, empty or in another file.
pub fn Document.find_block(self, name: [u8]) -> Size? {
  number = try @block_numbers.get(key_of(name))
  Block { head, body } = @blocks[number]
  if body.count == 0 or head.has_flag(external_flags) { none } else { number }
}

// A layer that's off has a negative color.
fn Document.add_layer(edit self, layer: Record) {
  name = layer.text(2) else return
  if layer.has_flag(frozen_flag) or (layer.whole_number(62) else 0) < 0 {
    @hidden_layers.add(key_of(name))
  }
}

pub fn Document.unit(self) -> Unit {
  group = @unit_group else return :millimeter
  code = group.whole_number()
  if code == 0 { return :millimeter }
  Unit.all.first_where(unit => unit.code == code)
    else fail Refusal { line: group.line, problem: :unknown_unit }
}

// In a block, layer 0 is the INSERT's layer. That one is shown, or the block wouldn't be read.
pub fn Document.hides(self, entity: Record, is_in_block: Bool) -> Bool {
  if is_invisible(entity) { return true }
  is_in_paper_space = (entity.whole_number(67) else 0) != 0
  layer = entity.text(8) else "0".bytes
  is_in_paper_space or (not (is_in_block and layer == "0") and @hidden_layers.has(key_of(layer)))
}

// No other value means anything, so not even a bad number there refuses the drawing.
fn is_invisible(entity: Record) -> Bool { entity.text(60) is some(mark) and mark.to_float() == 1.0 }

// `followers` has a POLYLINE's vertices, or an INSERT's attributes.
pub data Entity { record: Record, followers: List<Record> = [] }

pub fn Body.next_entity(edit self) -> Entity? {
  var entity = Entity { record: try @next_record() }
  while entity.record.kind == "SEQEND" { entity.record = try @next_record() }
  follower = match entity.record.kind {
    "POLYLINE" => "VERTEX"
    "INSERT" => "ATTRIB"
    "VERTEX" => fail entity.record.malformed()
    else => return entity
  }

  while @parser.next_kind() == follower and @next_record() is some(record) {
    entity.followers.push(record)
  }

  entity
}

fn Body.next_record(edit self) -> Record? {
  @count = try Size.of(@count - 1)
  @parser.next_record()
}
