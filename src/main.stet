// The command itself. It reads the arguments and the files, and the other modules use no ports.
import cli
import io
import system
import ./ranges { Range }

// Paints IPv4 address ranges along a Hilbert curve. Each line of input is `KIND RANGE [NAME]`,
// where KIND is zone, allow, deny or alert.
data Options {
  files: List<cli.File>,  // the ranges to read (standard input if there are none)
}

Options is cli.Cli { files as "FILE" }

// The ways that a run can fail. Each one holds the message for the user.
type Failure = bad_input(Text) | read_failed(Text)

fn read_ranges(files: [cli.File]) -> List<Range> {
  var found = List<Range>()
  if files.is_empty() { add_ranges(none, "standard input", edit found) }
  for file in files { add_ranges(file.path(), "{file}", edit found) }
  found
}

fn add_ranges(path: Path?, source: Str, edit found: List<Range>) {
  var line_number = 0
  io.reader_or_stdin(path).each_line(line => {
    line_number += 1
    if ranges.parse_line(line) is some(range) { found.push(range) }
  }) catch e {
    fail match e {
      ranges.Problem(problem) => Failure.bad_input("{source}:{line_number}: {problem.message}")
      io.Error(reason) => Failure.read_failed("{reason}")
    }
  }
}

fn run(options: Options) {
  found = read_ranges(options.files)
  Console.print(found.size.with_noun("range", "ranges"))
}

fn report_error(exit_code: u8, message: Str) -> u8 {
  io.report(exit_code, "territories: {system.unquoted_line(message)}")
}

fn main() -> u8 {
  options = cli.read<Options>("territories") catch e { return cli.report(e) }
  run(options) catch failure {
    return match failure {
      :bad_input(message) => report_error(1, message)
      :read_failed(message) => report_error(2, message)
    }
  }

  0
}
