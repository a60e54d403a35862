// Reads the artwork. A plain list is read a block of whole lines at a time, on all cores, so that
// its text is never held whole.
import cores
import io
import ../sheet/sheet { Sheet }
import ../sheet/tiles { Tiles }
import ./artwork { Block }
import ./dxf/document { Unit }
import ./dxf/dxf
import ./dxf/syntax { Format, Refusal }
import ./origins { Origin }

// A block's text and its segments fit in one core's cache.
const usual_block_size = 1 << 19

// How much is read past a block's end, at first, to finish its last line.
const overhang = 256

// A unit was given for a plain list, which is always in millimeters.
pub data NeedlessUnit {}

// Reads standard input if there's no path. The result doesn't depend on `block_size`.
pub fn read(
  path: Path?,
  tiles: Tiles,
  unit: Unit?,
  block_size: Size = usual_block_size,
) -> (Sheet, Origin) {
  claim if succeeds { result.0.tiles == tiles }

  var source = open(path)
  match source.format() {
    :list => {
      if unit is not none { fail NeedlessUnit {} }
      (artwork.gather(source.read_blocks(tiles, block_size), tiles), :list)
    }
    :dxf => {
      drawing = dxf.read(source.read_all(), unit)
      origins.lay_out(drawing, tiles)
    }
    :binary_dxf => fail Refusal { line: 1, problem: :binary }
  }
}

// A file can be read anywhere, and a stream only in order.
type Source = file(io.File) | stream(io.Reader)

fn open(path: Path?) -> Source {
  named = path else return :file(io.open_stdin() else return :stream(io.stdin()))
  if io.stat(named) is some(stat) and stat.kind == :file {
    :file(io.open(named))
  } else {
    :stream(io.reader(named))
  }
}

// It's still at its start afterward.
fn Source.format(edit self) -> Format {
  match edit self {
    :stream(reader) => peek_at_format(edit reader)
    :file(file) => {
      var reader = file.reader()
      peek_at_format(edit reader)
    }
  }
}

fn peek_at_format(edit reader: io.Reader) -> Format {
  var wanted = overhang
  loop {
    count = reader.fill(wanted)
    if syntax.format_of(reader.buffered(), is_whole: count < wanted) is some(format) {
      return format
    }

    wanted = 2 * count
  }
}

fn Source.read_all(take self) -> List<u8> {
  match take self {
    :file(file) => file.into_reader().read_all()
    :stream(reader) => reader.read_all()
  }
}

fn Source.read_blocks(take self, tiles: Tiles, block_size: Size) -> List<Block> {
  match take self {
    :file(file) => read_file(file, tiles, block_size)
    :stream(reader) => read_in_order(reader, tiles, block_size)
  }
}

fn read_file(take file: io.File, tiles: Tiles, block_size: Size) -> List<Block> {
  // Some special files have text, but claim to be empty.
  size = file.size()
  if size <= block_size {
    return [artwork.read_block(file.into_reader().read_all(), tiles, is_first: true)]
  }

  cores.map(List.filled_by(size.ceil_div(block_size), n => n * block_size), start => {
    (text, first) = lines_starting_in(file, size, start, min(start + block_size, size))
    artwork.read_block(text[first..], tiles, is_first: start == 0)
  })
}

// Reads the lines that start from `start` up to `end`. They're in the result from `first` on.
fn lines_starting_in(file: io.File, size: Size, start: Size, end: Size) -> (List<u8>, Size) {
  // A line starts after a line feed, so the search for one begins a byte early.
  offset = max(start - 1, 0)
  var text = read_part(file, offset, min(end + overhang, size))
  var searched = end - 1 - offset
  first = if start == 0 { 0 } else { text[..searched].find_or_end('\n') + 1 }
  if first > searched { return ([], 0) }
  loop {
    searched += text[searched..].find_or_end('\n')
    if searched < text.size or offset + text.size == size { break }
    text.append(read_part(file, offset + text.size, min(offset + 2 * text.size, size)))
  }

  text.truncate(searched + 1)
  (text, first)
}

// Fails as a Reader does if the file has become shorter.
fn read_part(file: io.File, start: Size, end: Size) -> List<u8> {
  file.read_exact(start, end - start) else fail file.error(:busy)
}

type Stream { reader: io.Reader, block_size: Size }

// Returns some whole lines, and whether they're the first.
fn Stream.next(edit self) -> (List<u8>, Bool)? {
  is_first = @reader.position() == 0
  var wanted = @block_size
  loop {
    count = @reader.fill(wanted)
    if count == 0 { return none }
    end = if count < wanted { count } else { (@reader.buffered().find_last('\n') else -1) + 1 }
    if end > 0 {
      text = copy @reader.buffered()[..end]
      @reader.skip(end)
      return (text, is_first)
    }

    wanted = 2 * count
  }
}

fn read_in_order(take reader: io.Reader, tiles: Tiles, block_size: Size) -> List<Block> {
  (blocks, _) = cores.fold_stream(
    Stream { reader, block_size },
    Stream.next,
    :in_order,
    List<Block>(),
    ((text, is_first)) => artwork.read_block(text, tiles, is_first),
    (edit blocks, take block) => blocks.push(block),
  )

  blocks
}
