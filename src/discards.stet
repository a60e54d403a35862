// The scraps that aren't cut.
import parallel
import ./sheet { Scrap, Sheet }

pub data Dropped { scrap: Scrap, why: Why }

pub type Why = zero_length | double_of(Scrap) | speck

// Sorts them by page, and then each page by line, so that a page is in the cache while it's read.
pub fn sort_by_line(edit discards: [Dropped], sheet: Sheet) {
  parallel.sort_by_int(edit discards, dropped => sheet.page_of(dropped.scrap))
  var bounds: List<Int> = [0]
  sheet.each_page((first, size) => {
    bounds.push(discards.partition_point(dropped => dropped.scrap < Int(first) + size))
  })

  parallel.parts(edit discards, bounds, (_, edit page) => {
    page.sort_by_int(dropped => sheet.line(dropped.scrap))
  })
}
