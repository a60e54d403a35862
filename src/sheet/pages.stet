// Some thousands of segments, packed and sorted by bin. Each is read back and compared with the
// original before the page is made, so a page is proved to hold just what it was given.
import ../geometry/geometry { Segment }
import ./records { Ends, Records, Rows, on_line }
import ./tiles { Bin, Tiles, bin_count }

// A segment whose `to` is outside the tile of its `from`. `bin` is the one that it reaches into.
pub data Visitor { index: u32, bin: u16 }

pub type Page {
  records: Records,
  // The segments whose `from` is in bin b are those from starts[b] up to starts[b + 1], in the
  // order that they were given.
  starts: List<u32>,
  pub readonly size: Size,
  visitors: List<Visitor>,
  // The segments as they were read, before they were packed.
  pub readonly input: ProofOnly<List<Segment>>,
  pub readonly first_line: Size,
  pub readonly last_line: Size,
}
  claim @input.size == @size
  claim every segment in @input {
    any index in 0..@size { @stored(index) == segment }
  }
  claim in_line_order(@input)
  claim every segment in @input { @first_line <= segment.line <= @last_line }

pub spec fn in_line_order(segments: [Segment]) -> Bool {
  every later in 0..segments.size {
    every earlier in 0..later { segments[earlier].line < segments[later].line }
  }
}

// The rows have to be in the order of their lines.
pub fn Page.new(rows: Rows, tiles: Tiles) -> Page {
  require rows.ends.size == rows.lines.size
  claim result.input == rows.segments()

  (starts, places, visitors) = sort_into_bins(rows.ends, tiles)
  packed = Records.new(rows, places)
  if not packed.give_back(rows, places) { panic("packing has lost or changed a segment") }
  if not are_rising(rows.lines) { panic("the lines are out of order") }

  Page {
    records: packed,
    starts,
    size: places.size,
    visitors,
    input: proof_only(rows.segments()),
    first_line: rows.lines.first() else 0,
    last_line: rows.lines.last() else 0,
  }
}

simd fn are_rising(lines: [Size]) -> Bool {
  claim if result {
    every later in 0..lines.size {
      every earlier in 0..later { lines[earlier] < lines[later] }
    }
  }

  for position in 1..lines.size {
    if lines[position - 1] >= lines[position] { return false }
  }

  true
}

// What `segment` returns, for claims to use.
pub spec fn Page.stored(self, index: Int) -> Segment { @records.stored(index) }

pub inline fn Page.segment(self, index: u32) -> Segment { @records.segment(index) }

pub inline fn Page.prefetch(self, index: u32) { @records.prefetch(index) }

// Where the bin's segments start and end.
pub inline fn Page.bin(self, bin: Bin) -> (Size, Size) { (@starts[bin], @starts[bin + 1]) }

pub fn Page.take_visitors(edit self) -> List<Visitor> { @visitors.take() }

// Moves every segment that many lines down the input.
pub fn Page.skip_lines(edit self, count: Size) {
  claim @input == moved_down(old @input, count)

  @records.skip_lines(count)
  @first_line += count
  @last_line += count
  @input = proof_only(moved_down(@input, count))
}

pub spec fn moved_down(segments: [Segment], count: Int) -> [Segment] {
  segments.map(segment => on_line(segment, segment.line + count))
}

// Returns where each bin starts, each row's index in the page, and the visitors.
simd fn sort_into_bins(rows: [Ends], tiles: Tiles) -> (List<u32>, List<u32>, List<Visitor>) {
  // Each row's key is twice its bin, plus one for a visitor.
  keys = rows.map(([x1, y1, x2, y2]) => {
    tile = tiles.tile_at(x1, y1)
    u16(2 * tile.bin() + Int(tile != tiles.tile_at(x2, y2)))
  })

  var starts = List.filled(bin_count + 1, u32(0)), visitors = List<Visitor>()
  for key in keys { starts[key / 2 + 1] += 1 }
  for bin in 0..bin_count { starts[bin + 1] += starts[bin] }
  var next = copy starts, places = List.filled(keys.size, u32(0))
  for position, key in keys {
    place = next[key / 2]
    (places[position], next[key / 2]) = (place, place + 1)
    if key % 2 == 1 {
      bin = tiles.tile_at(rows[position][2], rows[position][3]).bin()
      visitors.push(Visitor { index: place, bin: u16(bin) })
    }
  }

  (starts, places, visitors)
}
