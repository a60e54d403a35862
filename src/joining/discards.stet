// The scraps that aren't cut.
import parallel
import ../sheet/sheet { Scrap, Sheet }

const look_ahead = 8

// How many discards one core handles at a time.
pub const batch_size = 512

pub data Discard { scrap: Scrap, why: Why }

pub type Why = zero_length | double_of(Scrap) | speck

// The same discard, with a new number for each scrap.
pub fn Discard.renumbered(self, numbers: [Scrap]) -> Discard {
  why = if @why is :double_of(original) { Why.double_of(numbers[original]) } else { @why }
  Discard { scrap: numbers[@scrap], why }
}

// Passes on each discard, while the scraps of the next ones are loaded.
pub inline fn each_loaded(discards: [Discard], sheet: Sheet, visit: fn(Discard)) {
  for index, discard in discards {
    load_ahead(discards, index, sheet)
    visit(discard)
  }
}

// Starts loading the scraps of a discard that comes a little after this one.
pub inline fn load_ahead(discards: [Discard], index: Size, sheet: Sheet) {
  coming = discards.get(index + look_ahead) else return
  sheet.prefetch(coming.scrap)
  if coming.why is :double_of(original) { sheet.prefetch(original) }
}

// Deals them out by page, and then sorts each page's by line.
pub fn sorted_by_line(take groups: List<List<Discard>>, sheet: Sheet) -> List<Discard> {
  var bounds = List.filled(sheet.page_count() + 1, 0)
  for group in groups {
    for discard in group { bounds[sheet.page_of(discard.scrap) + 1] += 1 }
  }

  for page in 1..bounds.size { bounds[page] += bounds[page - 1] }
  var sorted = List.filled(bounds[bounds.size - 1], Discard { scrap: 0, why: :speck })
  var next = copy bounds
  for group in take groups {
    for discard in group {
      edit place = next[sheet.page_of(discard.scrap)]
      sorted[place] = discard
      place += 1
    }
  }

  parallel.parts(edit sorted, bounds, (_, edit page) => {
    for discard in page { sheet.prefetch(discard.scrap) }
    sheet.sort_by_line(edit page, discard => discard.scrap)
  })

  sorted
}
