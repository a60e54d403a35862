// Holds the input as it was read. Nothing in it changes afterward, and a plan only refers to it.
import parallel
import ./ends { End }
import ./geometry { Point, Segment }
import ./pages { Page }
import ./tiles { Bin, Tiles, bin_count }

// The number of a segment on the sheet. Its ends are numbered as in ends.stet. Within one bin, the
// numbers are in the order of the input.
pub type Scrap = u32

// Each page's numbers start at a multiple of this, so that a small table finds a scrap's page.
const slot_size = 1024

// How many scraps ahead to start loading them, since each is on another page.
const look_ahead = 12

data Slot { page: u32, first: Scrap }

pub type Sheet {
  pub readonly tiles: Tiles,
  // How many segments it has.
  pub readonly size: Size,
  pages: List<Page>,
  // The number of each page's first scrap.
  firsts: List<Scrap>,
  slots: List<Slot>,
  // For each bin, the scraps that end in one of its tiles, but start in another tile.
  visitors: List<List<Scrap>>,
}

// The pages have to be in the order of their lines, and have been made with these tiles.
pub fn Sheet.new(take pages: List<Page>, tiles: Tiles) -> Sheet {
  var firsts = List<Scrap>(), slots = List<Slot>(), visitors = List.filled(bin_count, List<Scrap>())
  for number, edit page in pages {
    first = u32(slots.size * slot_size)
    firsts.push(first)
    slots.grow_by(page.size.ceil_div(slot_size), Slot { page: u32(number), first })
    for visitor in page.take_visitors() { visitors[visitor.bin].push(first + visitor.index) }
  }

  Sheet { tiles, size: pages.sum(page => page.size), pages, firsts, slots, visitors }
}

pub inline fn Sheet.segment(self, scrap: Scrap) -> Segment {
  slot = @slots[scrap / slot_size]
  @pages[slot.page].segment(scrap - slot.first)
}

// An end's segment, turned so that it starts at that end.
pub inline fn Sheet.segment_from(self, end: End) -> Segment {
  Segment { from, to, line } = @segment(end / 2)

  // Half of all scraps are reversed, at random, so a branch here would be slow.
  turn = -Int(end % 2)
  (dx, dy) = ((to.x - from.x) & turn, (to.y - from.y) & turn)
  Segment {
    from: Point { x: from.x + dx, y: from.y + dy },
    to: Point { x: to.x - dx, y: to.y - dy },
    line,
  }
}

pub fn Sheet.point(self, end: End) -> Point { @segment_from(end).from }

pub fn Sheet.line(self, scrap: Scrap) -> Int { @segment(scrap).line }

// Ends are ranked by this wherever a tie goes to the earlier line.
pub fn Sheet.rank(self, end: End) -> Int { 2 * @line(end / 2) + end % 2 }

// Passes on the segment of each entry, turned so that it starts there.
pub inline fn Sheet.each_entered(self, entries: [End], visit: fn(Segment)) {
  for entry in entries.first_items(look_ahead) { @prefetch(entry / 2) }
  for index, entry in entries {
    if entries.get(index + look_ahead) is some(coming) { @prefetch(coming / 2) }
    visit(@segment_from(entry))
  }
}

pub fn Sheet.page_count(self) -> Size { @pages.size }

pub fn Sheet.bin_of(self, scrap: Scrap) -> Bin { @tiles.bin(@segment(scrap).from) }

pub fn Sheet.page_of(self, scrap: Scrap) -> Int { @slots[scrap / slot_size].page }

// All the scraps, in the order of the input.
pub fn Sheet.scraps(self) -> List<Scrap> {
  by_page = parallel.filled_by(@pages.size, number => {
    page = @pages[number]
    var by_line = List.filled_by(page.size, index => (page.segment(u32(index)).line, u32(index)))
    by_line.sort_by_int(((line, _)) => line)
    by_line.map(((_, index)) => @firsts[number] + index)
  })

  by_page.flatten()
}

pub inline fn Sheet.prefetch(self, scrap: Scrap) {
  slot = @slots[scrap / slot_size]
  @pages[slot.page].prefetch(scrap - slot.first)
}

// Every scrap's number is below this, but not every such number is a scrap's.
pub fn Sheet.scrap_limit(self) -> Size { @slots.size * slot_size }

// Passes on the number of each page's first scrap, and how many it has.
pub fn Sheet.each_page(self, visit: fn(Scrap, Size)) {
  for number, page in @pages { visit(@firsts[number], page.size) }
}

// Starts loading the bin's scraps, and returns how many there are.
pub fn Sheet.prefetch_bin(self, bin: Bin) -> Size {
  @pages.sum(page => {
    (start, end) = page.bin(bin)
    for index in start..end by 4 { page.prefetch(u32(index)) }
    end - start
  })
}

// Passes on each scrap that starts in the bin, in the order of the input.
pub inline fn Sheet.each_in_bin(self, bin: Bin, visit: fn(Scrap, Segment)) {
  for number, page in @pages {
    (start, end) = page.bin(bin)
    first = @firsts[number]
    for index in start..end { visit(first + u32(index), page.segment(u32(index))) }
  }
}

pub fn Sheet.visitors_to(self, bin: Bin) -> [Scrap] { @visitors[bin] }
