// plates FILE
import cli
import io
import system
import ./finds
import ./fragments { Mistakes }
import ./report

const exit_bad_measurements: u8 = 1
const exit_file_error: u8 = 2

// Reconstructs pots from measurements of their rim fragments.
data Options {
  file: cli.File,  // a CSV file with the columns catalog, shape, part, x and y
}

Options is cli.Cli { file as "FILE" }

fn run(options: Options) {
  examined = finds.examine(fragments.parse(io.read_text(options.file.path())))
  io.with_stdout(add => add(report.summary(examined)))
}

fn complain(message: Str) { Log.line("plates: {system.unquoted_line(message)}") }

fn main() -> u8 {
  options = cli.read<Options>("plates") catch e { return cli.report(e) }
  run(options) catch failure {
    match failure {
      Mistakes(mistakes) => {
        for mistake in mistakes.all { complain("line {mistake.line}: {mistake.message}") }
        return exit_bad_measurements
      }
      io.Error(e) => {
        complain("{e}")
        return exit_file_error
      }
    }
  }

  0
}
