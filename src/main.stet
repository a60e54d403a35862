// The command line.
import cli
import cores
import io
import system
import ./geometry/geometry { Tolerance }
import ./geometry/millimeters
import ./input/artwork { BadLine }
import ./input/dxf/document { Unit }
import ./input/dxf/syntax { Refusal }
import ./input/input { NeedlessUnit }
import ./output/listing
import ./output/svg
import ./plan
import ./sheet/tiles { Tiles }

// Joins loose line segments into continuous cutting paths.
data Options {
  file: cli.FileOrDash?,  // a DXF, or lines of x1 y1 x2 y2 in mm (default: standard input)
  tolerance: Millimeters = Millimeters { nanometers: 50_000 },  // join ends this close together
  svg: cli.File?,  // also save the paths as an SVG, with the open ones in red
  units: Units?,  // read a DXF in mm, cm, m, in or ft, whatever it says
  nearest: Bool,  // go to the nearest path next, but still finish inner shapes first
}

Options is cli.Cli {
  file as "FILE", tolerance as "-t --tolerance MM", svg as "--svg FILE", units as "--units UNIT"
}

data Millimeters { nanometers: Tolerance }

Millimeters is Shown {
  fn text(self) -> Text { millimeters.text(@nanometers) }
}

Millimeters is FromText {
  misfit = "must be from 0 to 1000000 mm"

  fn read(text: Str) -> Millimeters? {
    nanometers = millimeters.parse(text) catch _ { return none }
    Millimeters { nanometers: try Tolerance.of(nanometers) }
  }
}

data Units { unit: Unit }

Units is Shown {
  fn text(self) -> Text { @unit.symbol }
}

Units is FromText {
  misfit = "must be mm, cm, m, in or ft"

  fn read(text: Str) -> Units? {
    Units { unit: try Unit.all.first_where(unit => unit.symbol == text) }
  }
}

// Each case holds the message for the user.
type Failure = bad_artwork(Text) | bad_usage(Text) | read_failed(Text) | write_failed(Text)

fn run(options: Options) {
  // The rules take their tolerance from the sheet, so it has to be the one that was asked for.
  claim before plan.make(given, _) { given.tiles.tolerance == options.tolerance.nanometers }

  // They ask less of the nearest order, so that has to have been asked for too.
  claim before plan.make(_, wanted) { (wanted == :nearest) == options.nearest }

  if would_overwrite_artwork(options) { fail Failure.bad_usage("--svg names the input file") }
  if would_overwrite_plan(options) {
    fail Failure.bad_usage("--svg names the file that the plan is printed to")
  }

  tiles = Tiles.new(options.tolerance.nanometers)
  (sheet, origin) = input.read(options.file?.path(), tiles, options.units?.unit) catch e {
    fail match e {
      BadLine(bad) => Failure.bad_artwork("line {bad.line}: {bad.problem.message}")
      Refusal(bad) => Failure.bad_artwork("line {bad.line}: {bad.problem.message}")
      NeedlessUnit(_) => Failure.bad_usage("--units is only for DXF, and a plain list is in mm")
      io.Error(reason) => Failure.read_failed("{reason}")
    }
  }

  job = plan.make(sheet, if options.nearest { :nearest } else { :usual })
  if options.svg is some(file) {
    io.save_or_print(file.path(), add => svg.write(job, sheet, origin, add)) catch e {
      fail Failure.write_failed("{e}")
    }
  }

  listing.print(job, sheet, origin) catch e {
    fail Failure.write_failed("the output is incomplete: {e}")
  }

  io.print_error(listing.summary(job, origin))
}

fn would_overwrite_artwork(options: Options) -> Bool {
  output = options.svg else return false
  is_artwork(output.path(), options.file?.path()) catch e { fail Failure.read_failed("{e}") }
}

// With no `artwork_path`, the artwork is whatever file standard input is redirected from.
fn is_artwork(path: Path, artwork_path: Path?) -> Bool {
  if artwork_path is some(named) { return io.is_same_file(named, path) }
  Stdin.stat_file() is :ok(redirected)
    and io.stat(path) is some(existing)
    and existing.is_same_file(redirected)
}

// Under the names of standard output itself, the SVG is printed ahead of the plan.
fn would_overwrite_plan(options: Options) -> Bool {
  output = options.svg else return false
  if output.text() is "/dev/stdout" | "/dev/fd/1" | "/proc/self/fd/1" { return false }
  is_printed_to(output.path()) catch e { fail Failure.write_failed("{e}") }
}

// Only a regular file counts, since a pipe or a terminal takes one output after the other.
fn is_printed_to(path: Path) -> Bool {
  io.stat(path) is some(existing)
    and existing.kind == :file
    and io.is_same_file(path, "/dev/stdout")
}

fn report_error(exit_code: u8, message: Str) -> u8 {
  io.report(exit_code, "cutjoin: {system.unquoted_line(message)}")
}

fn main() -> u8 {
  options = cli.read<Options>("cutjoin") catch e { return cli.report(e) }
  cores.use_huge_pages()
  run(options) catch failure {
    return match failure {
      :bad_artwork(message) => report_error(1, message)
      :bad_usage(message) | :read_failed(message) => report_error(2, message)
      :write_failed(message) => report_error(3, message)
    }
  }

  0
}
