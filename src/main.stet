// The command itself. It reads the arguments and the ranges, and reports how the run went.
import cli
import io
import system { Stdout }
import ./network_map { NetworkMap }
import ./output
import ./ranges { Input, Origin, Policy }
import ./squares { Span }
import ./summary
import ./tiles

// Paints IPv4 address ranges along a Hilbert curve. Each line of input is `KIND RANGE [NAME]`,
// where KIND is zone, allow, deny or alert.
data Options {
  files: List<cli.File>,  // the ranges to read (standard input if there are none)
  out: cli.File,  // the folder to write, which has to be new or empty
  view: Text?,  // map only the square that holds this range (by default, all the ranges)
  zoom: Size?,  // the deepest zoom to draw (by default, the last with at most 1,024 tiles)
  counts: Bool,  // also write counts.csv, with the numbers for each pixel of the overview
  first_match: Bool,  // let the first allow or deny line that covers an address decide it
}

Options is cli.Cli {
  files as "FILE", out as "-o --out FOLDER", view as "--view RANGE"
}

// The ways that a run can fail. Each one holds the message for the user.
type Failure = bad_input(Text) | bad_option(Text) | read_failed(Text) | write_failed(Text)

fn read_ranges(files: [cli.File]) -> Input {
  claim if succeeds { ranges.parse_line never failed and add_ranges never failed }
  claim never uses files except [files.read]

  var input = Input {}
  if files.is_empty() { add_ranges(none, "standard input", edit input) }
  for file in files { add_ranges(file.path(), file.text(), edit input) }
  input
}

fn add_ranges(path: Path?, source: Str, edit input: Input) {
  // An input that can't be opened, or read to its end, is never skipped.
  claim if succeeds {
    io.reader_or_stdin never failed and io.Reader.each_line returned _
  }

  file = input.files.size
  input.files.push(source)
  var line_number = 0
  io.reader_or_stdin(path).each_line(line => {
    line_number += 1
    if ranges.parse_line(line) is some(range) {
      input.ranges.push(range)
      input.origins.push(Origin { file, line_number })
    }
  }) catch e {
    fail match e {
      ranges.Problem(problem) => Failure.bad_input("{source}:{line_number}: {problem.message}")
      io.Error(reason) => Failure.read_failed("{reason}")
    }
  }
}

fn parse_view(text: Str) -> Span {
  ranges.parse_span(text) catch problem { fail Failure.bad_option("--view: {problem.message}") }
}

fn run(options: Options) {
  // A bad line or an unreadable file stops the run before it has written anything.
  claim before output.write_map(_, _, _) {
    ranges.parse_line never failed and add_ranges never failed
  }

  // Empty input is never mapped, since it would pass for a network with nothing open.
  claim before output.write_map(_, _, _) {
    last read_ranges returned all and not all.ranges.is_empty()
  }

  // The totals are only printed, and the run only succeeds, once the whole map is written.
  claim before summary.text(_) { output.write_map returned _ }
  claim if succeeds { output.write_map returned _ }

  claim never uses files except [read_ranges, output.write_map]

  policy: Policy = if options.first_match { :first_match } else { :all_matches }
  chosen = options.view.map(text => parse_view(text))
  input = read_ranges(options.files)
  extent =
    ranges.extent(input.ranges, policy) else fail Failure.bad_input("there are no ranges to map")
  view = (chosen else extent).enclosing_square()
  deepest = tiles.deepest_zoom(view)
  if options.zoom is some(zoom) and zoom > deepest {
    fail Failure.bad_option("--zoom: the deepest zoom for {view} is {deepest}")
  }

  map = NetworkMap(input, view, policy, options.zoom)
  output.write_map(options.out.path(), map, options.counts) catch e {
    fail match e {
      output.NotEmpty(_) => Failure.bad_option("{options.out} isn't empty")
      io.Error(reason) => Failure.write_failed("the map is incomplete: {reason}")
    }
  }

  Console.print(summary.text(map))
}

fn report_error(exit_code: u8, message: Str) -> u8 {
  io.report(exit_code, "territories: {system.unquoted_line(message)}")
}

fn run_and_report() -> u8 {
  options = cli.read<Options>("territories", prints_help: false) catch e { return cli.report(e) }
  run(options) catch failure {
    return match failure {
      :bad_input(message) => report_error(1, message)
      :bad_option(message) | :read_failed(message) => report_error(2, message)
      :write_failed(message) => report_error(3, message)
    }
  }

  0
}

fn main() -> u8 {
  claim if result == 0 { run never failed }

  // Whatever was printed, the totals or the help, is only written here.
  exit_code = run_and_report()
  :failed(reason) = Stdout.flush() else return exit_code
  lost = io.Error { path: "standard output", reason }
  report_error(3, "couldn't write to {lost.unquoted()}")
}
