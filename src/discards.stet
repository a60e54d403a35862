// The scraps that aren't cut.
import parallel
import ./sheet { Scrap, Sheet }

const look_ahead = 8

// How many discards one core handles at a time.
pub const batch_size = 512

pub data Dropped { scrap: Scrap, why: Why }

pub type Why = zero_length | double_of(Scrap) | speck

// Passes on each discard, while the scraps of the next ones are loaded.
pub inline fn each_loaded(discards: [Dropped], sheet: Sheet, visit: fn(Dropped)) {
  for index, dropped in discards {
    load_ahead(discards, index, sheet)
    visit(dropped)
  }
}

// Starts loading the scraps of a discard that comes a little after this one.
pub inline fn load_ahead(discards: [Dropped], index: Size, sheet: Sheet) {
  coming = discards.get(index + look_ahead) else return
  sheet.prefetch(coming.scrap)
  if coming.why is :double_of(original) { sheet.prefetch(original) }
}

// Deals them out by page, and then sorts each page's by line.
pub fn sorted_by_line(take groups: List<List<Dropped>>, sheet: Sheet) -> List<Dropped> {
  var bounds = List.filled(sheet.page_count() + 1, 0)
  for group in groups {
    for dropped in group { bounds[sheet.page_of(dropped.scrap) + 1] += 1 }
  }

  for page in 1..bounds.size { bounds[page] += bounds[page - 1] }
  var sorted = List.filled(bounds[bounds.size - 1], Dropped { scrap: 0, why: :speck })
  var next = copy bounds
  for group in take groups {
    for dropped in group {
      edit place = next[sheet.page_of(dropped.scrap)]
      sorted[place] = dropped
      place += 1
    }
  }

  parallel.parts(edit sorted, bounds, (_, edit page) => {
    for dropped in page { sheet.prefetch(dropped.scrap) }
    sheet.sort_by_line(edit page, dropped => dropped.scrap)
  })

  sorted
}
