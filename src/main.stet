// plates FILE FOLDER [--scale N] [--first N]
import cli
import io
import system
import ./finds
import ./folder { ForeignFile, Repeats }
import ./fragments { Fragment, Mistakes }
import ./layout { Plate, Scale }
import ./report { Index }
import ./svg
import ./vessels

const exit_bad_measurements: u8 = 1
const exit_file_error: u8 = 2

type FirstPlate = Int where 1 <= it <= 9999

// Reconstructs pots from measurements of their rim fragments, and draws them on SVG plates.
data Options {
  file: cli.File,         // a CSV file with the columns catalog, shape, part, x and y
  folder: cli.File,       // where to write the plates
  scale: Scale = 3,       // draw at 1:N
  first: FirstPlate = 1,  // number the plates from N, and leave those below it alone
}

Options is cli.Cli { file as "FILE", folder as "FOLDER" }

// Only `replace_plates` changes any file.
claim never uses files except [files.read, folder.replace_plates]

// The fragments are read from the file that was named.
claim before fragments.parse(text) {
  any cli.read<Options>(_, _, _, _, _) returned options {
    any io.read_text(path, _) returned contents {
      identical(path, options.file.path()) and text == contents
    }
  }
}

fn run(options: Options) {
  // There's one layout, at the scale that was asked for.
  claim layout.arrange.calls.size <= 1
  claim before layout.arrange(_, wanted) { wanted == options.scale }

  // The pages that are saved are all of its plates, numbered from the first that was asked for.
  claim before folder.replace_plates(path, pages, _, first) {
    identical(path, options.folder.path())
      and first == options.first
      and any fragments.parse(_) returned measured {
        any layout.arrange(_, _) returned plates {
          shows_each_once(plates, measured)
            and joins_by_vessel(plates, measured)
            and pages.size == plates.size
            and every at, page in pages { page == svg.render(plates[at], first + at) }
        }
      }
  }

  // The number of every sherd on them is looked for on the plates below the first.
  claim before folder.replace_plates(_, _, catalogs, _) {
    any layout.arrange(_, _) returned plates {
      every figure in layout.figures_on(plates) {
        every sherd in figure.group.sherds { catalogs.has(sherd.catalog) }
      }
    }
  }

  // A run that succeeds has saved them, and printed their index with the same numbers.
  claim if succeeds { folder.replace_plates returned _ }
  claim if succeeds {
    any layout.arrange(_, _) returned plates {
      io.printed() == Index(plates, options.first).text().bytes
    }
  }

  measured = fragments.parse(io.read_text(options.file.path()))
  plates = lay_out(measured, options.scale)
  pages = render_all(plates, options.first)
  index = Index(plates, options.first)
  folder.replace_plates(options.folder.path(), pages, index.catalogs(), options.first)
  for warning in report.vessel_warnings(plates) { tell_verbatim(warning) }
  for warning in report.scale_warnings(plates, options.scale) { tell_verbatim(warning) }
  io.with_stdout(add => add(index.text()))
}

// Each fragment is placed once, under a number that no other has, with its own shape, wall and rim.
spec fn shows_each_once(plates: [Plate], measured: [Fragment]) -> Bool {
  placed = layout.finds_on(plates)
  is_permutation(placed.map(find => find.catalog), measured.map(fragment => fragment.catalog))
    and placed.all_distinct(find => find.catalog)
    and every find in placed {
      any fragment in measured { finds.is_find_of(find, fragment) }
    }
}

spec fn joins_by_vessel(plates: [Plate], measured: [Fragment]) -> Bool {
  every figure in layout.figures_on(plates) {
    vessels.is_group_of(figure.group, finds.examine(measured))
  }
}

fn lay_out(measured: [Fragment], scale: Scale) -> List<Plate> {
  proved require fragments.has_one_shape_per_vessel(measured)
  claim if measured.all_distinct(fragment => fragment.catalog) { shows_each_once(result, measured) }
  claim joins_by_vessel(result, measured)

  found = finds.examine(measured)
  plates = layout.arrange(found, scale)
  spec placed = layout.finds_on(plates)
  prove is_permutation(placed.map(find => find.catalog), measured.map(fragment => fragment.catalog))
  prove every find in placed {
    any fragment in measured { finds.is_find_of(find, fragment) }
  }

  plates
}

fn render_all(plates: [Plate], first: Int) -> List<Text> {
  claim result.size == plates.size
    and every at, page in result { page == svg.render(plates[at], first + at) }

  List.filled_by(plates.size, at => svg.render(plates[at], first + at))
}

fn tell_escaped(message: Str) { Log.line("plates: {system.unquoted_line(message)}") }

// This leaves the direction marks in a catalog number, so that it can be searched for. It's for
// messages whose labels were accepted, and so have no control characters to escape.
fn tell_verbatim(message: Str) { _ = Stderr.write("plates: {message}\n") }

fn main() -> u8 {
  options = cli.read<Options>("plates") catch e { return cli.report(e) }
  run(options) catch failure {
    match failure {
      Mistakes(mistakes) => for mistake in mistakes.all {
        tell_escaped("line {mistake.line}: {mistake.message}")
      }
      Repeats(repeats) => for repeat in repeats.all {
        tell_verbatim("{repeat.catalog} is already on {repeat.plate_name}")
      }
      ForeignFile(file) =>
        tell_escaped("{file.name} was edited or made elsewhere; move or rename it first")
      io.Error(e) => tell_escaped("{e}")
    }

    return if failure is Mistakes(_) { exit_bad_measurements } else { exit_file_error }
  }

  0
}
