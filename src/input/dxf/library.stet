// Decides what becomes of each entity: it's either a part to draw, or is listed as skipped. A block
// is read once, when it's first inserted, so its skips are listed once too.
import ./document { Document, Entity }
import ./entities
import ./inserts { Part }
import ./skips { Reason, Skip }
import ./syntax { Refusal }

type State = unread | open | finished

pub type Library {
  document: read Document,
  // For each block, its parts, and whether all the blocks that they insert have been read.
  pub readonly contents: List<List<Part>>,
  states: List<State>,
  skips: List<Skip>,
}

pub fn Library.new(document: Document) -> Library {
  Library {
    document,
    contents: List.filled(document.blocks.size, []),
    states: List.filled(document.blocks.size, State.unread),
    skips: document.strays.map(((kind, line)) => Skip.new(kind, line, :unsupported)),
  }
}

// For an entity that isn't in a block. Reads any blocks that its part needs.
pub fn Library.part_for(edit self, entity: Entity) -> Part? {
  part = try @admit(entity, is_in_block: false)
  if part is :insert(insert) { @read_blocks(insert.block) }
  part
}

// In the order of the file.
pub fn Library.finish(take self) -> List<Skip> {
  @skips.sort_by_int(skip => skip.line)
  take @skips
}

fn Library.admit(edit self, entity: Entity, is_in_block: Bool) -> Part? {
  record = entity.record
  is_hidden = @document.hides(record, is_in_block)
  for attribute in entity.followers.filter(follower => follower.kind == "ATTRIB") {
    reason = if is_hidden or @document.hides(attribute, is_in_block) {
      Reason.hidden
    } else {
      :unsupported
    }

    @skips.push(Skip.new(attribute.kind, attribute.line, reason))
  }

  if not is_hidden and entities.part_of(entity, @document) is some(part) { return part }
  @skips.push(Skip.new(record.kind, record.line, if is_hidden { :hidden } else { :unsupported }))
  none
}

// Goes depth first. The trail has each open block, and the next of its parts to look at.
fn Library.read_blocks(edit self, first: Size) {
  if @states[first] == :finished { return }
  var trail: List<(Size, Size)> = [(first, 0)]
  while trail.pop() is some((block, next)) {
    if next == 0 { @open(block) }
    if next == @contents[block].size {
      @close(block)
      continue
    }

    trail.push((block, next + 1))
    :insert(insert) = @contents[block][next] else continue
    match @states[insert.block] {
      :unread => trail.push((insert.block, 0))
      :open => fail Refusal { line: insert.line, problem: :inserts_itself }
      :finished => {}
    }
  }
}

fn Library.open(edit self, block: Size) {
  @states[block] = :open
  var body = copy @document.blocks[block].body
  while body.next_entity() is some(entity) {
    if @admit(entity, is_in_block: true) is some(part) { @contents[block].push(part) }
  }
}

// Drops the inserts that draw nothing, and goes past blocks that only pass on one copy of another.
// So however blocks nest, drawing them takes only a few steps for each piece.
fn Library.close(edit self, block: Size) {
  var parts = @contents[block].take()
  parts.retain(part => part is not :insert(insert) or not @contents[insert.block].is_empty())
  for edit part in parts {
    if edit part is :insert(outer)
        and @contents[outer.block] is [:insert(inner)]
        and inner.copy_count() == 1 {
      outer.placement = outer.placement.after(inner.placement)
      outer.block = inner.block
    }
  }

  @contents[block] = parts
  @states[block] = :finished
}
