// Holds the input as it was read. Nothing in it changes afterward, and a plan only refers to it.
import parallel
import ../geometry/ends { End }
import ../geometry/geometry { Point, Segment }
import ./pages { Page, in_line_order }
import ./tiles { Bin, Tiles, bin_count }

// The number of a segment on the sheet. Its ends are numbered as in ends.stet. Within one bin, the
// numbers are in the order of the input.
pub type Scrap = u32

// Each page's numbers start at a multiple of this, so that a small table finds a scrap's page.
const slot_size = 1024

// How many scraps ahead to start loading them, since each is on another page.
const look_ahead = 12

data Slot { page: u32, first: Scrap }

pub type Sheet {
  pub readonly tiles: Tiles,
  // How many segments it has.
  pub readonly size: Size,
  pages: List<Page>,
  // The number of each page's first scrap.
  firsts: List<Scrap>,
  slots: List<Slot>,
  // For each bin, the scraps that end in one of its tiles, but start in another tile.
  visitors: List<List<Scrap>>,
}
  claim @firsts.size == @pages.size
  claim every number, page in @pages { leads_to(@slots, number, @firsts[number], page.size) }
  claim @size == input_of(@pages).size
  claim in_line_order(input_of(@pages))

// Whether the slots find each scrap of this page.
spec fn leads_to(slots: [Slot], page: Int, first: Int, size: Int) -> Bool {
  every scrap in first..first + size {
    slots.get(scrap / slot_size) is some(slot) and slot.page == page and slot.first == first
  }
}

pub spec fn input_of(pages: [Page]) -> [Segment] { pages.flat_map(page => page.input) }

// The segments as they were read, before they were packed.
pub spec fn Sheet.input(self) -> [Segment] { input_of(@pages) }

// The pages have to be in the order of their lines, and have been made with these tiles.
pub fn Sheet.new(take pages: List<Page>, tiles: Tiles) -> Sheet {
  claim result.input() == input_of(old pages) and result.tiles == tiles

  (firsts, slots) = number_scraps(pages.map(page => page.size))
  visitors = take_visitors(edit pages, firsts)
  if not are_in_order(pages) { panic("the pages are out of order") }
  proof sizes_add_up(pages)
  Sheet { tiles, size: pages.sum(page => page.size), pages, firsts, slots, visitors }
}

proof fn sizes_add_up(pages: [Page]) { claim input_of(pages).size == pages.sum(page => page.size) }

// Returns each page's first scrap, and the slots.
fn number_scraps(sizes: [Size]) -> (List<Scrap>, List<Slot>) {
  claim result.0.size == sizes.size
  claim every number, size in sizes { leads_to(result.1, number, result.0[number], size) }

  var firsts = List<Scrap>(), slots = List<Slot>()
  for number, size in sizes {
    first = u32(slots.size * slot_size)
    firsts.push(first)
    slots.grow_by(size.ceil_div(slot_size), Slot { page: u32(number), first })
  }

  (firsts, slots)
}

fn take_visitors(edit pages: List<Page>, firsts: [Scrap]) -> List<List<Scrap>> {
  claim pages.size == old pages.size
  claim every number, page in pages { page.input == (old pages)[number].input }

  var visitors = List.filled(bin_count, List<Scrap>())
  for number, edit page in pages {
    for visitor in page.take_visitors() {
      visitors[visitor.bin].push(firsts[number] + visitor.index)
    }
  }

  visitors
}

fn are_in_order(pages: [Page]) -> Bool {
  claim if result { in_line_order(input_of(pages)) }

  var last_line = -1
  for number, page in pages {
    invariant every segment in input_of(pages[..number]) { segment.line <= last_line }

    if page.size == 0 { continue }
    if page.first_line <= last_line { return false }
    prove page.first_line <= page.input[0].line <= page.last_line
    last_line = page.last_line
  }

  true
}

// What `segment` returns, for claims to use. It has some value for any number.
pub spec fn Sheet.stored(self, scrap: Int) -> Segment {
  opaque
  if @slots.get(scrap / slot_size) is some(slot) and slot.page < @pages.size {
    return @pages[slot.page].stored(scrap - slot.first)
  }

  Segment { from: Point { x: 0, y: 0 }, to: Point { x: 0, y: 0 }, line: 0 }
}

pub inline fn Sheet.segment(self, scrap: Scrap) -> Segment {
  claim result == @stored(scrap)

  slot = @slots[scrap / slot_size]
  @pages[slot.page].segment(scrap - slot.first)
}

// The number of a page's first scrap, and how many it has.
pub fn Sheet.span_of(self, page: Int) -> (Scrap, Size) { (@firsts[page], @pages[page].size) }

pub spec fn Sheet.has(self, scrap: Int) -> Bool {
  any page in 0..@pages.size { @is_on_page(scrap, page) }
}

pub spec fn Sheet.is_on_page(self, scrap: Int, page: Int) -> Bool {
  0 <= page < @pages.size and @firsts[page] <= scrap < @firsts[page] + @pages[page].size
}

pub proof fn nothing_is_lost(sheet: Sheet, segment: Segment) {
  require sheet.input().has(segment)
  claim any scrap: Int { sheet.has(scrap) and sheet.stored(scrap) == segment }

  number = sheet.pages.find_where(page => page.input.has(segment)) else 0
  page = sheet.pages[number]
  prove every index in 0..page.size {
    sheet.has(sheet.firsts[number] + index)
      and sheet.stored(sheet.firsts[number] + index) == page.stored(index)
  }
}

// Where an end is, for claims to use.
pub spec fn Sheet.position(self, end: Int) -> Point {
  if end % 2 == 0 { @stored(end / 2).from } else { @stored(end / 2).to }
}

// Where the other end of its segment is.
pub spec fn Sheet.far_position(self, end: Int) -> Point {
  if end % 2 == 0 { @stored(end / 2).to } else { @stored(end / 2).from }
}

// An end's segment, turned so that it starts at that end.
pub inline fn Sheet.segment_from(self, end: End) -> Segment {
  claim result.from == @position(end) and result.to == @far_position(end)
  claim result.line == @stored(end / 2).line

  Segment { from, to, line } = @segment(end / 2)

  // Half of all scraps are reversed, at random, so a branch here would be slow.
  turn = -Int(end % 2)
  (dx, dy) = ((to.x - from.x) & turn, (to.y - from.y) & turn)
  Segment {
    from: Point { x: from.x + dx, y: from.y + dy },
    to: Point { x: to.x - dx, y: to.y - dy },
    line,
  }
}

pub fn Sheet.point(self, end: End) -> Point {
  claim result == @position(end)

  @segment_from(end).from
}

pub fn Sheet.line(self, scrap: Scrap) -> Int { @segment(scrap).line }

// Ends are ranked by this wherever a tie goes to the earlier line.
pub fn Sheet.rank(self, end: End) -> Int { 2 * @line(end / 2) + end % 2 }

// Passes on the segment of each entry, turned so that it starts there.
pub inline fn Sheet.each_entered(self, entries: [End], visit: fn(Segment)) {
  for entry in entries.first_items(look_ahead) { @prefetch(entry / 2) }
  for index, entry in entries {
    if entries.get(index + look_ahead) is some(coming) { @prefetch(coming / 2) }
    visit(@segment_from(entry))
  }
}

// Both ends of each entry's segment, in the order that the knife meets them.
pub fn Sheet.route(self, entries: [End]) -> List<Point> {
  var points = List<Point>()
  points.reserve_exact(2 * entries.size)
  @each_entered(entries, segment => points.extend([segment.from, segment.to]))
  points
}

// Fills in both ends of each entry's segment, in the order that the knife meets them.
pub inline fn Sheet.load_route(self, entries: [End], edit route: [Point]) {
  require route.size == 2 * entries.size
  claim @is_route_of(route, entries)

  for n, entry in entries {
    segment = @segment_from(entry)
    (route[2 * n], route[2 * n + 1]) = (segment.from, segment.to)
  }
}

pub spec fn Sheet.is_route_of(self, route: [Point], entries: [End]) -> Bool {
  route.size == 2 * entries.size and every n, entry in entries {
    route[2 * n] == @position(entry) and route[2 * n + 1] == @far_position(entry)
  }
}

pub fn Sheet.page_count(self) -> Size { @pages.size }

pub fn Sheet.bin_of(self, scrap: Scrap) -> Bin { @tiles.bin(@segment(scrap).from) }

pub fn Sheet.page_of(self, scrap: Scrap) -> Int { @slots[scrap / slot_size].page }

// Puts things in the order of the input. Each one's line is only loaded once.
pub inline fn Sheet.sort_by_line<T: Plain>(self, edit items: [T], scrap_of: fn(T) -> Scrap) {
  var by_line = items.map(item => (@line(scrap_of(item)), item))
  by_line.sort_by_int(((line, _)) => line)
  for index, (_, item) in by_line { items[index] = item }
}

// All the scraps, in the order of the input.
pub fn Sheet.scraps(self) -> List<Scrap> {
  by_page = parallel.filled_by(@pages.size, number => {
    var own = List.filled_by(@pages[number].size, index => @firsts[number] + u32(index))
    @sort_by_line(edit own, scrap => scrap)
    own
  })

  by_page.flatten()
}

pub inline fn Sheet.prefetch(self, scrap: Scrap) {
  slot = @slots[scrap / slot_size]
  @pages[slot.page].prefetch(scrap - slot.first)
}

// Every scrap's number is below this, but not every such number is a scrap's.
pub fn Sheet.scrap_limit(self) -> Size { @slots.size * slot_size }

// Starts loading the bin's scraps, and returns how many there are.
pub fn Sheet.prefetch_bin(self, bin: Bin) -> Size {
  @pages.sum(page => {
    (start, end) = page.bin(bin)
    for index in start..end by 4 { page.prefetch(u32(index)) }
    end - start
  })
}

// Passes on each scrap that starts in the bin, in the order of the input.
pub inline fn Sheet.each_in_bin(self, bin: Bin, visit: fn(Scrap, Segment)) {
  for number, page in @pages {
    (start, end) = page.bin(bin)
    first = @firsts[number]
    for index in start..end { visit(first + u32(index), page.segment(u32(index))) }
  }
}

pub fn Sheet.visitors_to(self, bin: Bin) -> [Scrap] { @visitors[bin] }
