// A run is refused if one of its catalog numbers is already on a plate below its first.
import markup
import sim
import server/scenarios { CommandResult, run_command, write_file }
import ../samples { Sherd, quarter, quoted }
import ./tool { saved_plates, with_tool, write_finds }

// As an earlier version saved it. Plates like this have to stay readable when the markup changes.
const plate_of_c1: Str = embed "earlier-plate.svg"

// The run has to name these numbers and their plates, and change nothing.
fn expect_already_on(first: Int, repeats: [(Str, Int)]) {
  before = saved_plates()
  lines = repeats.map(
    ((catalog, plate)) => "plates: {catalog} is already on plate-{plate.zero_pad(3)}.svg\n"
  )
  expect run_command("finds.csv out --first {first}")
    == CommandResult { exit_code: 2, stderr: lines.join("") }
  expect saved_plates() == before
}

test "a number that's on a plate below the first stops the run, but a similar one doesn't"
    with scenarios {
  with_tool(() => {
    marked_up = `A4 <b> & "c"`
    write_finds([
      quarter("A1"),
      Sherd { catalog: "A2" },
      Sherd { ..quarter("A3", "jar", "V1"), depth: 50 },
      quarter(quoted(marked_up), "jar", "V1"),
    ])
    stdout = """
      catalog       shape  plate  diameter (mm)  rim  note
      A1            bowl      12        200 ± 3  25%
      A2            bowl      12              -    -  section only: too few rim points
      A3            jar       13        200 ± 2  25%  vessel V1
      A4 <b> & "c"  jar       13        200 ± 2  25%  vessel V1

      """
    expect run_command("finds.csv out --first 12") == CommandResult { stdout }
    expect_already_on(13, [("A1", 12), ("A2", 12)])

    write_finds([quarter("B1"), quarter(quoted(marked_up), "cup")])
    expect_already_on(14, [(marked_up, 13)])

    similar = ["12", "a2", "A4", "A10", "bowl", "V1"]
    write_finds(similar.map(catalog => quarter(catalog)))
    rows = similar.map(catalog => "{catalog.pad_end(7)}  bowl      14        200 ± 3  25%\n")
    expect run_command("finds.csv out --first 14") == CommandResult {
      stdout: "catalog  shape  plate  diameter (mm)  rim  note\n" + rows.join(""),
    }
  })
}

test "an earlier version's plate counts, but not one that's edited, foreign or a folder"
    with scenarios {
  with_tool(() => {
    write_file("out/plate-001.svg", plate_of_c1)
    write_file("out/plate-002.svg", plate_of_c1.replace(">C1<", ">C2<"))
    write_file("out/plate-003.svg", `<svg><text class="catalog" y="20">C3</text></svg>`)
    write_file("out/plate-004.svg/notes.txt", "C3\n")
    write_finds([quarter("C2"), quarter("C3")])
    stdout = """
      catalog  shape  plate  diameter (mm)  rim  note
      C2       bowl       5        200 ± 3  25%
      C3       bowl       5        200 ± 3  25%

      """
    expect run_command("finds.csv out --first 5") == CommandResult { stdout }

    write_finds([quarter("C1"), quarter("C4")])
    expect_already_on(5, [("C1", 1)])
  })
}

test "a repeated number is reported ahead of a foreign plate that's also in the way"
    with scenarios {
  with_tool(() => {
    write_file("out/plate-001.svg", plate_of_c1)
    write_file("out/plate-002.svg", `<svg><text y="20">Site map</text></svg>`)
    write_finds([quarter("C1")])
    expect_already_on(2, [("C1", 1)])
  })
}

test "of two runs at once with the same number, only one gets it into the folder" with scenarios {
  with_tool(() => {
    commands = ["two.csv out", "one.csv out --first 3"]
    (paused, other) = each((0, 1), (1, 0))
    _ = sim.pause_at_file_operation(
      each(1..=30),
      1s,
      () => run_command(commands[paused]),
      _ => run_command(commands[other]),
    )

    expect saved_plates().values().sum(page => page.count(">A10<")) == 1
  })
}

// These are in the index's order, and some are spelled as another is on a plate.
table Number | catalog: Str {
  ampersand  | "&"
  escaped    | "&amp;"
  nine       | "9"
  ten        | "10"
  tag        | `<text class="catalog">9</text>`
  spaced     | "a  'b'"
  marked     | "ב\u{200f}1"
}

// A pot is joined to the others of its shape, if they're in its vessel.
table Kind    | shape: Str | vessel: Str {
  bowl        | "bowl"     | ""
  joined_bowl | "bowl"     | "9"
  joined_jar  | "jar"      | "10"
}

type First = Int where 1 <= it <= 5
type Trench = List<(Number, Kind)> where 1 <= it.size <= 4
type Runs = List<(Trench, First)> where it.size <= 4

fn captions_with(number: Number) -> Int {
  label: Html = "{number.catalog}"
  saved_plates()
    .values()
    .flat_map(page => page.split_text(`<text class="catalog"`)[1..].map(rest => copy rest))
    .count(rest => rest.cut('>').1 is some(text) and text.starts_with("{label.text()}</text>"))
}

test "whatever was run before, a run shows each number once in the folder, or is refused" (
  runs: Runs,
) with scenarios {
  with_tool(() => {
    var plate_of = Map<Number, Int>()
    for (trench, first) in runs {
      kinds = Map.of_pairs(trench)
      write_finds(
        kinds.map((number, kind) => quarter(quoted(number.catalog), kind.shape, kind.vessel))
      )
      var repeats = List<(Str, Int)>()
      for number in Number.all {
        if kinds.has(number) and plate_of.get(number) is some(plate) and plate < first {
          repeats.push((number.catalog, plate))
        }
      }

      if not repeats.is_empty() {
        expect_already_on(first, repeats)
        continue
      }

      expect run_command("finds.csv out --first {first}").exit_code == 0
      has_bowls = kinds.any((_, kind) => kind.shape == "bowl")
      plate_of.retain((_, plate) => plate < first)
      for number, kind in kinds {
        plate_of[number] = if kind.shape == "jar" and has_bowls { first + 1 } else { first }
      }

      for number in Number.all {
        expect captions_with(number) == if plate_of.has(number) { 1 } else { 0 }
      }
    }
  })
}
