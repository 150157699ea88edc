// plates FILE FOLDER [--scale N]
import cli
import io
import system
import ./finds
import ./folder { ForeignFile }
import ./fragments { Mistakes }
import ./layout { Plate, Scale }
import ./report
import ./svg

const exit_bad_measurements: u8 = 1
const exit_file_error: u8 = 2

// Reconstructs pots from measurements of their rim fragments, and draws them on SVG plates.
data Options {
  file: cli.File,    // a CSV file with the columns catalog, shape, part, x and y
  folder: cli.File,  // where to write the plates
  scale: Scale = 3,  // draw at 1:N
}

Options is cli.Cli { file as "FILE", folder as "FOLDER" }

fn run(options: Options) {
  measured = fragments.parse(io.read_text(options.file.path()))
  plates = layout.arrange(finds.examine(measured), options.scale)
  pages = List.filled_by(plates.size, at => svg.render(plates[at], at + 1))
  folder.replace_plates(options.folder.path(), pages)
  warn_of_reductions(plates, options.scale)
  io.with_stdout(add => add(report.index(plates)))
}

fn warn_of_reductions(plates: [Plate], wanted: Scale) {
  for group in plates.chunks_by(plate => plate.shape) {
    first = group[0]
    if first.scale != wanted {
      tell("{first.shape} is drawn at 1:{first.scale} to fit the page")
    }
  }
}

fn tell(message: Str) { Log.line("plates: {system.unquoted_line(message)}") }

fn main() -> u8 {
  options = cli.read<Options>("plates") catch e { return cli.report(e) }
  run(options) catch failure {
    match failure {
      Mistakes(mistakes) => for mistake in mistakes.all {
        tell("line {mistake.line}: {mistake.message}")
      }
      ForeignFile(file) => tell("{file.name} was edited or made elsewhere; move or rename it first")
      io.Error(e) => tell("{e}")
    }

    return if failure is Mistakes(_) { exit_bad_measurements } else { exit_file_error }
  }

  0
}
