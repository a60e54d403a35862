// Formats long output on all cores.
import io
import parallel
import ./cuts { Cut }

const parts = 64
const stretch_size = 1024

// Writes what `format` gives for each item, in order.
pub fn write_each<T: Any>(
  items: [T],
  add: fn([u8]) fails io.Error,
  format: pure fn(edit List<u8>, T),
) {
  texts = parallel.filled_by(parts, part => {
    var out = List<u8>()
    for item in items[items.size * part / parts..items.size * (part + 1) / parts] {
      format(edit out, item)
    }

    out
  })

  for text in texts { add(text) }
}

// The entries from `start` up to `end` of the cut at position `cut`.
pub data Stretch { cut: Int, start: Int, end: Int }

// Divides up the long cuts, since a whole sign may be one.
pub fn stretches(cuts: [Cut]) -> List<Stretch> {
  var found = List<Stretch>()
  for index, cut in cuts {
    for start in 0..cut.entries.size by stretch_size {
      found.push(Stretch { cut: index, start, end: min(start + stretch_size, cut.entries.size) })
    }
  }

  found
}
