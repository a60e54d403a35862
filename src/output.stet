// Formats long output on all cores, a batch of lines at a time.
import cores
import io
import parallel
import ./buffer { Buffer, Pen }
import ./cuts { Cut }
import ./ends { End }

const batch_lines = 16_384
const usual_line_size = 40
const stretch_size = 256

// How many batches `write_each` formats before it writes them.
const round_size = 16

// The system stores a file a fifth faster when every write is a multiple of this.
const block_size = 1 << 16

// Writes to standard output in whole blocks.
pub type Printer { pending: List<u8> = [] }

pub fn Printer.new() -> Printer { Printer {} }

// Prints what `format` gives for each item, in order, while the other cores format what comes next.
// An item may have as many lines as `lines` says.
pub fn Printer.print_each<T: Any>(
  edit self,
  items: [T],
  lines: pure fn(T) -> Size,
  format: pure fn(edit Pen, T),
) {
  self = cores.fold(
    batches(items, lines),
    :in_order,
    Printer { pending: @pending.take() },
    batch => formatted(items[batch.start..batch.end], batch.lines, lines, format),
    (edit printer, take out) => printer.print(out.text()),
  )
}

fn Printer.print(edit self, text: [u8]) {
  head = min(block_size - @pending.size, text.size)
  @pending.extend(text[..head])
  if @pending.size < block_size { return }
  tail = text.size - (text.size - head) % block_size
  io.with_stdout(add => {
    add(@pending)
    add(text[head..tail])
  })

  @pending.clear()
  @pending.extend(text[tail..])
}

pub fn Printer.finish(take self) { io.with_stdout(add => add(@pending)) }

// Like `print_each`, for any other destination.
pub fn write_each<T: Any>(
  items: [T],
  add: fn([u8]) fails io.Error,
  lines: pure fn(T) -> Size,
  format: pure fn(edit Pen, T),
) {
  all = batches(items, lines)
  for round in all.chunks(round_size) {
    texts = parallel.map(round, batch => {
      formatted(items[batch.start..batch.end], batch.lines, lines, format)
    })

    for out in texts { add(out.text()) }
  }
}

// The items from `start` up to `end`, and the most lines that they have.
data Batch { start: Size, end: Size, lines: Size }

fn batches<T: Any>(items: [T], lines: fn(T) -> Size) -> List<Batch> {
  var found = List<Batch>(), start = 0, total = 0
  for index, item in items {
    total += lines(item)
    if total < batch_lines and index + 1 < items.size { continue }
    found.push(Batch { start, end: index + 1, lines: total })
    (start, total) = (index + 1, 0)
  }

  found
}

fn formatted<T: Any>(
  items: [T],
  total_lines: Size,
  lines: fn(T) -> Size,
  format: fn(edit Pen, T),
) -> Buffer {
  var out = Buffer.new(total_lines * usual_line_size)
  for item in items {
    out.add_lines(lines(item), (edit pen) => format(edit pen, item))
  }

  out
}

// The entries from `start` up to `end` of one run of the cut at position `cut`.
pub data Stretch { cut: u32, run: u32, start: u32, end: u32 }

// Each entry may have a bridge, and the path has a heading, a move and a last bridge.
pub fn Stretch.max_lines(self) -> Size { 2 * (@end - @start) + 3 }

pub fn Stretch.entries(self, cut: Cut) -> [End] {
  from cut

  cut.runs[@run][@start..@end]
}

pub fn Stretch.is_first(self) -> Bool { @run == 0 and @start == 0 }

pub fn Stretch.is_last(self, cut: Cut) -> Bool {
  @run == cut.runs.size - 1 and @end == cut.runs[@run].size
}

// Divides up the long cuts, since a whole sign may be one.
pub fn stretches(cuts: [Cut]) -> List<Stretch> {
  var found = List<Stretch>()
  for index, cut in cuts {
    for run, entries in cut.runs {
      for start in 0..entries.size by stretch_size {
        end = min(start + stretch_size, entries.size)
        found.push(Stretch { cut: u32(index), run: u32(run), start: u32(start), end: u32(end) })
      }
    }
  }

  found
}
