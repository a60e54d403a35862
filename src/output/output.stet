// Formats long output on all cores, a batch of lines at a time.
import cores
import io
import parallel
import ../geometry/ends { End }
import ../paths/cuts { Cut }
import ./buffer { Buffer }

const batch_lines = 16_384
const usual_line_size = 33
const stretch_size = 2048

// How many batches `write_each` formats before it writes them.
const round_size = 16

// The system stores a file a fifth faster when every write is a multiple of this.
const block_size = 1 << 16

// Writes to standard output in whole blocks.
pub type Printer { pending: List<u8> = [] }

pub fn Printer.new() -> Printer { Printer {} }

// Prints what `format` gives for each item, in order, while the other cores format what comes next.
// `lines` says about how many lines an item has.
pub fn Printer.print_each<T: Any>(
  edit self,
  items: [T],
  lines: pure fn(T) -> Size,
  format: pure fn(edit Buffer, T),
) {
  all = batches(items, lines)
  if all is [only] { return @print(formatted(items, only.lines, format).text()) }
  self = cores.fold(
    all,
    :in_order,
    Printer { pending: @pending.take() },
    batch => formatted(items[batch.start..batch.end], batch.lines, format),
    (edit printer, take out) => printer.print(out.text()),
  )
}

fn Printer.print(edit self, text: [u8]) {
  head = min(block_size - @pending.size, text.size)
  @pending.extend(text[..head])
  if @pending.size < block_size { return }
  tail = text.size - (text.size - head) % block_size
  io.with_stdout(add => {
    add(@pending)
    add(text[head..tail])
  })

  @pending.clear()
  @pending.extend(text[tail..])
}

pub fn Printer.finish(take self) { io.with_stdout(add => add(@pending)) }

// Like `print_each`, for any other destination.
pub fn write_each<T: Any>(
  items: [T],
  add: fn([u8]) fails io.Error,
  lines: pure fn(T) -> Size,
  format: pure fn(edit Buffer, T),
) {
  all = batches(items, lines)
  for round in all.chunks(round_size) {
    texts = parallel.map(round, batch => {
      formatted(items[batch.start..batch.end], batch.lines, format)
    })

    for out in texts { add(out.text()) }
  }
}

// The items from `start` up to `end`, and about how many lines they have.
data Batch { start: Size, end: Size, lines: Size }

fn batches<T: Any>(items: [T], lines: fn(T) -> Size) -> List<Batch> {
  var found = List<Batch>(), start = 0, total = 0
  for index, item in items {
    total += lines(item)
    if total < batch_lines and index + 1 < items.size { continue }
    found.push(Batch { start, end: index + 1, lines: total })
    (start, total) = (index + 1, 0)
  }

  found
}

fn formatted<T: Any>(items: [T], lines: Size, format: fn(edit Buffer, T)) -> Buffer {
  var out = Buffer.new(lines * usual_line_size)
  for item in items {
    out.make_room()
    format(edit out, item)
  }

  out
}

// `size` entries of the cut at position `cut`, from the one at `start` in one of its runs.
pub data Stretch { cut: u32, run: u32, start: u32, size: u16, is_last: Bool }

// Each entry may have a bridge, and the path has a heading and a move.
pub fn Stretch.lines(self) -> Size { 2 * Int(@size) + 2 }

pub fn Stretch.is_first(self) -> Bool { @run == 0 and @start == 0 }

// They're copied into one list, so that scraps can be loaded ahead from one run into the next.
pub fn Stretch.entries(self, cut: Cut) -> List<End> {
  var entries = List<End>(), start = Int(@start)
  entries.reserve_exact(@size)
  for run in cut.runs[@run..] {
    if entries.size == @size { break }
    entries.extend(run[start..].first_items(@size - entries.size))
    start = 0
  }

  entries
}

// Divides up the long cuts, since a whole sign may be one.
pub fn stretches(cuts: [Cut]) -> List<Stretch> {
  var found = List<Stretch>()
  for index, cut in cuts {
    // How many of the cut's entries are left, and where in the next run a stretch starts.
    var left = cut.size(), start = 0
    for run, entries in cut.runs {
      while left > 0 and start < entries.size {
        size = min(left, stretch_size)
        left -= size
        found.push(Stretch {
          cut: u32(index),
          run: u32(run),
          start: u32(start),
          size: u16(size),
          is_last: left == 0,
        })

        start += size
      }

      start -= entries.size
    }
  }

  found
}
