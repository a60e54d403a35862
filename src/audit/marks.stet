// Finds out whether any two of some scraps have exactly the same ends, mostly from their hashes.
import parallel
import ../geometry/ends { End }
import ../geometry/geometry { Point }
import ../rules { have_no_copy, have_same_ends }
import ../sheet/sheet { Scrap, Sheet }
import ./groups { Groups }

const group_count = 256

// A hash of a segment, which is the same in both directions.
pub inline fn mark_of(a: Point, b: Point) -> u32 {
  hash(a.x + b.x, a.y + b.y, (a.x - b.x).abs() + 3 * (a.y - b.y).abs())
}

inline fn hash(x: Int, y: Int, z: Int) -> u32 {
  u32.wrap(x) *% 0x9e37_79b9 +% u32.wrap(y) *% 0x6c8e_9cf5 +% u32.wrap(z) *% 0x85eb_ca6b
}

pub spec fn are_marks_of(marks: [u32], entries: [End], sheet: Sheet) -> Bool {
  marks.size == entries.size and every n, entry in entries { marks[n] == mark_at(entry, sheet) }
}

pub spec fn mark_at(entry: End, sheet: Sheet) -> u32 {
  opaque
  mark_of(sheet.position(entry), sheet.far_position(entry))
}

proof fn copies_look_alike(entries: [End], sheet: Sheet) {
  claim every a in entries {
    every b in entries {
      if have_same_ends(a, b, sheet) {
        mark_at(a, sheet) == mark_at(b, sheet) and key_at(a, sheet) == key_at(b, sheet)
      }
    }
  }
}

// Deals the scraps into groups by their marks, so that copies are together.
pub fn has_copy_anywhere(entries: [End], sheet: Sheet) -> Bool {
  claim result or have_no_copy(entries, sheet)

  if entries.size < 2 { return false }
  marks = parallel.map(entries, entry => load_mark(entry, sheet))
  homes = marks.map(mark => group_of(mark))
  by_mark = Groups.new(homes, group_count)
  verdicts = parallel.filled_by(
    group_count,
    group => has_copy_among(by_mark.members[group], entries, marks, sheet),
  )
  if verdicts.has(true) { return true }
  prove every group in 0..group_count {
    not verdicts[group] and no_copy_among(by_mark.members[group], entries, sheet)
  }

  proof copies_share_a_group(entries, homes, by_mark, sheet)
  false
}

proof fn copies_share_a_group(entries: [End], homes: [u16], by_mark: Groups, sheet: Sheet) {
  require homes.size == entries.size, by_mark.ranks.size == entries.size
  require every n, entry in entries { homes[n] == group_of(mark_at(entry, sheet)) }
  require every n, home in homes { by_mark.has_at(home, by_mark.ranks[n], n) }
  require every members in by_mark.members { no_copy_among(members, entries, sheet) }
  claim have_no_copy(entries, sheet)

  copies_look_alike(entries, sheet)
  prove every m, a in entries {
    every n, b in entries {
      if have_same_ends(a, b, sheet) { a / 2 == b / 2 }
    }
  } by {
    prove if have_same_ends(a, b, sheet) { homes[m] == homes[n] }
  }
}

fn load_mark(entry: End, sheet: Sheet) -> u32 {
  claim result == mark_at(entry, sheet)

  segment = sheet.segment_from(entry)
  mark_of(segment.from, segment.to)
}

// A mark's highest bits choose its slot in a table, and its lowest are zeros for round numbers.
fn group_of(mark: u32) -> u16 { u16((mark >> 8) % group_count) }

spec fn no_copy_among(members: [u32], entries: [End], sheet: Sheet) -> Bool {
  every a in members {
    every b in members {
      if a < entries.size and b < entries.size and have_same_ends(entries[a], entries[b], sheet) {
        entries[a] / 2 == entries[b] / 2
      }
    }
  }
}

fn has_copy_among(members: [u32], entries: [End], marks: [u32], sheet: Sheet) -> Bool {
  proved require are_marks_of(marks, entries, sheet)
  claim result or no_copy_among(members, entries, sheet)

  (own_entries, own_marks) = (members.map(n => entries[n]), members.map(n => marks[n]))
  has_marked_copy(own_entries, own_marks, sheet)
}

// Each scrap is written to a slot of a table. Two copies would share one, so only the few that lost
// their slots have to be compared, along with any winner that has the same mark.
pub fn has_marked_copy(entries: [End], marks: [u32], sheet: Sheet) -> Bool {
  proved require are_marks_of(marks, entries, sheet)
  claim result or have_no_copy(entries, sheet)

  winners = Winners.new(marks)
  var suspects = List<End>()
  for n, mark in marks {
    invariant every done in 0..n {
      is_dealt_with(done, winners.at(marks[done]), entries, marks, suspects)
    }

    winner = winners.get(mark)
    if winner == n { continue }
    suspects.push(entries[n])
    if marks[winner] == mark { suspects.push(entries[winner]) }
  }

  proof copies_look_alike(entries, sheet)
  has_plain_copy(suspects, sheet)
}

spec fn is_dealt_with(n: Int, winner: Int, entries: [End], marks: [u32], suspects: [End]) -> Bool {
  winner == n
    or (is_suspect(n, entries, suspects)
      and (marks.get(winner) != marks.get(n) or is_suspect(winner, entries, suspects)))
}

spec fn is_suspect(n: Int, entries: [End], suspects: [End]) -> Bool {
  0 <= n < entries.size and suspects.has(entries[n])
}

// For each slot, the position of the last mark that goes there.
data Winners { slots: List<u32>, shift: Int where 0 <= it < 32 }

fn Winners.new(marks: [u32]) -> Winners {
  shift = max(29 - marks.size.bit_width(), 0)
  var slots = List.filled(1 << (32 - shift), u32(0))
  for n, mark in marks { slots[mark >> shift] = u32(n) }
  Winners { slots, shift }
}

spec fn Winners.at(self, mark: u32) -> Int {
  opaque
  @slots.get(mark >> @shift) else 0
}

inline fn Winners.get(self, mark: u32) -> u32 {
  claim result == @at(mark)

  @slots[mark >> @shift]
}

fn has_plain_copy(entries: [End], sheet: Sheet) -> Bool {
  claim result or have_no_copy(entries, sheet)

  var owners = Map<(Point, Point), Scrap>()
  for n, entry in entries {
    invariant every done in entries[..n] {
      owners.get(key_at(done, sheet)) is some(owner) and owner == done / 2
    }

    segment = sheet.segment_from(entry)
    key = left_end_first(segment.from, segment.to)
    if owners.get_or_insert(key, entry / 2) != entry / 2 { return true }
  }

  false
}

spec fn key_at(entry: End, sheet: Sheet) -> (Point, Point) {
  opaque
  left_end_first(sheet.position(entry), sheet.far_position(entry))
}

fn left_end_first(a: Point, b: Point) -> (Point, Point) {
  if (a.x, a.y) < (b.x, b.y) { (a, b) } else { (b, a) }
}
