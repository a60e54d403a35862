import system { FakeDisk }
import ../geometry/geometry { Point, Segment }
import ../testing/drawing { drawn, segments_of }
import ./artwork { BadLine }

with Fs, Disk, FileInfo, FileControl = FakeDisk.new()

// Reads the text as a file, or in order as a pipe is.
fn segments_in(text: [u8], block_size: Size) -> List<Segment> {
  io.save("in", text)
  tiles = Tiles.new(0)
  blocks = if each(false, true) {
    read_in_order(io.reader("in"), tiles, block_size)
  } else {
    read_file(io.open("in"), tiles, block_size)
  }

  segments_of(artwork.gather(blocks, tiles))
}

test "comments, blank lines, commas and CR LF are accepted, and lines keep their numbers" {
  text = concat([[0xef, 0xbb, 0xbf], "# a sign\r\n\n 0 0\t1 2\r\n1,2, -3,4# last"])
  corner = Point { x: 1_000_000, y: 2_000_000 }
  expect segments_in(text, each(1..40)) == [
    Segment { from: Point { x: 0, y: 0 }, to: corner, line: 3 },
    Segment { from: corner, to: Point { x: -3_000_000, y: 4_000_000 }, line: 4 },
  ]
}

test "a line may be far longer than a block" {
  text = "0 0 0 1e-6\n{" ".repeat(3000)}0 0 0 2e-6\n0 0 0 3e-6 #{"x".repeat(3000)}{each("", "\n")}"
  expect segments_in(text, each(11, 100, 3022)) == drawn([[0, 0, 0, 1], [0, 0, 0, 2], [0, 0, 0, 3]])
}

test "the first bad line is named, whichever block it's in" {
  expect segments_in("0 0 1 1\n\n0 0 1\n0 0 1 1e9\n", each(1..20)) fails BadLine {
    line: 3,
    problem: :not_a_segment,
  }
}

test "only the first line may have a byte-order mark" {
  text = concat(["0 0 1 1\n", [0xef, 0xbb, 0xbf], "0 0 1 1\n"])
  expect segments_in(text, each(1, 8)) fails BadLine { line: 2, problem: :not_a_segment }
}

test "a block may end with a line that's just as long as the quick reader's window" {
  line = "0 0 0 0.000001".pad_start(each(62, 63, 64)) + "\n"
  expect segments_in(line.repeat(3), line.size) == drawn(List.filled(3, [0, 0, 0, 1]))
}
