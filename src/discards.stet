// The scraps that aren't cut.
import parallel
import ./sheet { Scrap, Sheet }

const look_ahead = 8

// How many discards one core handles at a time.
pub const batch_size = 512

pub data Dropped { scrap: Scrap, why: Why }

pub type Why = zero_length | double_of(Scrap) | speck

// Passes on each discard, while the scraps of the next ones are loaded.
pub inline fn each_loaded(discards: [Dropped], sheet: Sheet, visit: fn(Dropped)) {
  for index, dropped in discards {
    if discards.get(index + look_ahead) is some(coming) {
      sheet.prefetch(coming.scrap)
      if coming.why is :double_of(original) { sheet.prefetch(original) }
    }

    visit(dropped)
  }
}

// Sorts them by page, and then each page by line, so that a page is in the cache while it's read.
pub fn sort_by_line(edit discards: [Dropped], sheet: Sheet) {
  parallel.sort_by_int(edit discards, dropped => sheet.page_of(dropped.scrap))
  var bounds: List<Int> = [0]
  sheet.each_page((first, size) => {
    bounds.push(discards.partition_point(dropped => dropped.scrap < Int(first) + size))
  })

  parallel.parts(edit discards, bounds, (_, edit page) => {
    for dropped in page { sheet.prefetch(dropped.scrap) }
    var by_line = page.map(dropped => (sheet.line(dropped.scrap), dropped))
    by_line.sort_by_int(((line, _)) => line)
    for index, (_, dropped) in by_line { page[index] = dropped }
  })
}
