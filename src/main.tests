// These tests run the real main on a simulated machine.
import markup
import sim
import server/scenarios { CommandResult, check_concurrent, read_file, run_command, write_file }
import ./samples { header }
import ./scenes/tool { one_shape, only_plate, saved_plates, two_shapes, with_tool }

test "the index says which plate has each fragment" with scenarios {
  with_tool(() => {
    stdout = """
      catalog  shape  plate  diameter (mm)  rim  note
      A9       bowl       1        200 ± 3  25%
      A10      jar        2              -    -  section only: rim too short

      """
    expect run_command("two.csv out") == CommandResult { stdout }
    expect saved_plates().map((number, page) => (number, page.count(">A9<"), page.count(">A10<")))
      == [(1, 1, 0), (2, 0, 1)]
  })
}

test "a shorter run removes the leftover plates, and nothing else" with scenarios {
  with_tool(() => {
    expect run_command("two.csv out").exit_code == 0
    write_file("out/plate-002-inked.svg", "mine")
    expect run_command("one.csv out").exit_code == 0
    expect only_plate().count(">A10<") == 1
    expect read_file("out/plate-002-inked.svg") == "mine"
  })
}

test "a plate that was touched up by hand stops the run before it changes anything" with scenarios {
  with_tool(() => {
    expect run_command("two.csv out").exit_code == 0
    write_file("out/plate-002.svg", saved_plates()[2].replace("jar", "jug"))
    before = saved_plates()
    stderr = "plates: plate-002.svg was edited or made elsewhere; move or rename it first\n"
    expect run_command("one.csv out") == CommandResult { exit_code: 2, stderr }
    expect saved_plates() == before
  })
}

test "an edit that's saved to a later plate during a run is kept" with scenarios {
  with_tool(() => {
    expect run_command("two.csv out").exit_code == 0
    first = saved_plates()[1]

    // One run would replace the second plate, and the other remove it.
    command = each("two.csv out --scale 4", "one.csv out")
    operation = each(1..=50)
    (run, was_in_time) = sim.pause_at_file_operation(
      operation,
      1m,
      () => run_command(command),
      _ => {
        write_file("out/plate-002.svg", "inked by hand")
        saved_plates()[1] == first
      },
    )

    if operation == 50 { expect was_in_time != true }  // So no operation was left out.
    if was_in_time == true {
      expect read_file("out/plate-002.svg") == "inked by hand"
      expect run.exit_code == 2 and run.stderr.contains("plate-002.svg")
    }
  })
}

test "input that's wrong, empty or missing leaves the plates as they were" with scenarios {
  with_tool(() => {
    expect run_command("two.csv out").exit_code == 0
    before = saved_plates()
    write_file("bad.csv", one_shape + "A,jar,rim,1,x\n")
    write_file("empty.csv", header)
    expect run_command("bad.csv out")
      == CommandResult { exit_code: 1, stderr: "plates: line 15: y must be a number\n" }
    expect run_command("empty.csv out")
      == CommandResult { exit_code: 1, stderr: "plates: line 1: there are no measurements\n" }
    expect run_command("x out")
      == CommandResult { exit_code: 2, stderr: "plates: \"x\": no such file or folder\n" }
    expect saved_plates() == before
  })
}

test "two runs at once act as if one ran after the other" with scenarios {
  with_tool(() => check_concurrent("two.csv out", each("one.csv out", "two.csv out --first 2")))
}

test "of two runs at once with the same number, only one gets it into the folder" with scenarios {
  with_tool(() => {
    commands = ["two.csv out", "one.csv out --first 3"]
    (paused, other) = each((0, 1), (1, 0))
    _ = sim.pause_at_file_operation(
      each(1..=30),
      1s,
      () => run_command(commands[paused]),
      _ => run_command(commands[other]),
    )

    expect saved_plates().values().sum(page => page.count(">A10<")) == 1
  })
}

fn sherd_rows(
  catalog: Str,
  vessel: Str,
  rim_points: Str,
  depth: Int = 30,
  lean: Int = 5,
  shape: Str = "bowl",
) -> Text {
  wall: List<Text> = [
    "outer,0,0",
    "outer,{-lean},{depth}",
    "inner,-6,0",
    "inner,{-lean - 6},{depth}",
  ]
  rows = rim_points.words().map(pair => "rim,{pair}") + wall
  rows.map(rest => "{catalog},{vessel},{shape},{rest}\n").join("")
}

fn write_sherds(rows: [Text]) {
  write_file("finds.csv", "catalog,vessel,shape,part,x,y\n" + rows.join(""))
}

test "a row that disagrees about a vessel, or about its shape, is refused" with scenarios {
  with_tool(() => {
    quarter = "100,0 96.59,25.88 86.6,50 70.71,70.71 50,86.6 25.88,96.59 0,100"
    write_sherds([
      sherd_rows("351", "V11", quarter),
      sherd_rows("352", "V11", quarter, shape: "jar"),
    ])
    lines = List.filled_by(
      11,
      at => "plates: line {13 + at}: vessel V11 is jar here, but bowl on line 2\n",
    )
    expect run_command("finds.csv out") == CommandResult { exit_code: 1, stderr: lines.join("") }

    write_sherds([sherd_rows("361", "V12", quarter).replace("V12,bowl,outer,0", ",bowl,outer,0")])
    stderr = "plates: line 9: 361 is in no vessel here, but in vessel V12 on line 2\n"
    expect run_command("finds.csv out") == CommandResult { exit_code: 1, stderr }
    expect saved_plates().is_empty()
  })
}

const quarter_rim = "100,0 92.4,38.3 70.7,70.7 38.3,92.4 0,100"

fn quarter_rows(catalog: Str, shape: Str = "bowl", vessel: Str = "") -> Text {
  sherd_rows(`"` + catalog.replace(`"`, `""`) + `"`, vessel, quarter_rim, 40, 12, shape)
}

// The run has to name these numbers and their plates, and change nothing.
fn expect_already_on(first: Int, repeats: [(Str, Int)]) {
  before = saved_plates()
  lines = repeats.map(
    ((catalog, plate)) => "plates: {catalog} is already on plate-{plate.zero_pad(3)}.svg\n"
  )
  expect run_command("finds.csv out --first {first}")
    == CommandResult { exit_code: 2, stderr: lines.join("") }
  expect saved_plates() == before
}

test "a number that's on a plate below the first stops the run, but a similar one doesn't"
    with scenarios {
  with_tool(() => {
    marked_up = `A4 <b> & "c"`
    write_sherds([
      quarter_rows("A1"),
      sherd_rows("A2", "", ""),
      sherd_rows("A3", "V1", quarter_rim, 50, 12, "jar"),
      quarter_rows(marked_up, "jar", "V1"),
    ])
    stdout = """
      catalog       shape  plate  diameter (mm)  rim  note
      A1            bowl      12        200 ± 3  25%
      A2            bowl      12              -    -  section only: too few rim points
      A3            jar       13        200 ± 2  25%  vessel V1
      A4 <b> & "c"  jar       13        200 ± 2  25%  vessel V1

      """
    expect run_command("finds.csv out --first 12") == CommandResult { stdout }
    expect_already_on(13, [("A1", 12), ("A2", 12)])

    write_sherds([quarter_rows("B1"), quarter_rows(marked_up, "cup")])
    expect_already_on(14, [(marked_up, 13)])

    similar = ["12", "a2", "A4", "A10", "bowl", "V1"]
    write_sherds(similar.map(catalog => quarter_rows(catalog)))
    rows = similar.map(catalog => "{catalog.pad_end(7)}  bowl      14        200 ± 3  25%\n")
    expect run_command("finds.csv out --first 14") == CommandResult {
      stdout: "catalog  shape  plate  diameter (mm)  rim  note\n" + rows.join(""),
    }
  })
}

// As an earlier version saved it. Plates like this have to stay readable when the markup changes.
const plate_of_c1 = """
  <svg xmlns="http://www.w3.org/2000/svg" width="210mm" height="297mm"
    viewBox="0 0 210 297" stroke-linejoin="round"
    font-family="'Times New Roman', 'Liberation Serif', serif" font-size="2.9">
  <title>Plate 1: bowl</title>
  <linearGradient id="clay">
    <stop offset="0" stop-color="#fcf7f0"/>
    <stop offset="0.55" stop-color="#f4e6d5"/>
    <stop offset="1" stop-color="#dfc1a0"/>
  </linearGradient>
  <rect width="210" height="297" fill="white"/>
  <text class="shape" x="13" y="21" font-size="6.50">bowl</text>
  <text x="197" y="21" font-size="4.2" text-anchor="end">Plate 1</text>
  <rect x='13' y='24' width='184' height='0.2'/>
  <g class="fragment" transform="translate(104.5 38)">
  <polygon class="outside" fill="url(#clay)" points="33.33,0.00 29.53,12.67 29.33,13.33 0.00,13.33 0.00,0.00"/>
  <polyline class="ring" fill="none" stroke="black" stroke-width="0.2"
    stroke-dasharray="1.50 0.75" points="33.33,0.00 0.00,0.00"/>
  <polyline class="ring" fill="none" stroke="black" stroke-width="0.2"
    stroke-dasharray="1.50 0.75" points="-31.33,0.00 0.00,0.00"/>
  <polyline class="outline" fill="none" stroke="black" stroke-width="0.35"
    stroke-dasharray="1.50 0.75" points="33.33,0.00 29.53,12.67 29.33,13.33"/>
  <polyline class="axis" fill="none" stroke="black" stroke-width="0.2"
    stroke-dasharray="2.50 1.25" points="0.00,0.00 0.00,13.33"/>
  <polygon class="section" points="-27.33,12.67 -31.33,0.00 -33.33,0.00 -29.33,13.33"/>
  <text class="catalog" y="19" text-anchor="middle" font-family="monospace"
    font-weight="bold" font-size="3.28"
    xml:space="preserve">C1</text>
  <text class="note" y="23" text-anchor="middle">Ø 20.0 cm · 25%</text>
  </g>
  <rect x='13' y='272' width='184' height='0.2'/>
  <g transform="translate(13 277)"><rect class="bar" width="33.33" height="1.6" fill="none" stroke="black" stroke-width="0.15"/>
  <rect x='0.00' width='6.67' height='1.6'/><rect x='13.33' width='6.67' height='1.6'/><rect x='26.67' width='6.67' height='1.6'/>
  <text y="5" text-anchor="middle">0</text>
  <text class="bar-length" x="33.33" y="5" text-anchor="middle">10 cm</text>
  <text class="scale" x="39.33" y="2" font-size="3.6">1:3</text></g>
  <g transform="translate(197 279)" text-anchor="end">
  <text>Black: measured section. Dashed: reconstructed.</text>
  <text y="4">Ø: rim diameter. %: share of the rim that survives.</text>
  </g>
  </svg>
  <!-- plates 01284fca4e30a340d0a9bcd7440748bdceb91cf5c2b63b40299700b981f2d9c1 -->

  """

test "an earlier version's plate counts, but not one that's edited, foreign or a folder"
    with scenarios {
  with_tool(() => {
    write_file("out/plate-001.svg", plate_of_c1)
    write_file("out/plate-002.svg", plate_of_c1.replace(">C1<", ">C2<"))
    write_file("out/plate-003.svg", `<svg><text class="catalog" y="20">C3</text></svg>`)
    write_file("out/plate-004.svg/notes.txt", "C3\n")
    write_sherds([quarter_rows("C2"), quarter_rows("C3")])
    stdout = """
      catalog  shape  plate  diameter (mm)  rim  note
      C2       bowl       5        200 ± 3  25%
      C3       bowl       5        200 ± 3  25%

      """
    expect run_command("finds.csv out --first 5") == CommandResult { stdout }

    write_sherds([quarter_rows("C1"), quarter_rows("C4")])
    expect_already_on(5, [("C1", 1)])
  })
}

// These are in the index's order, and some are spelled as another is on a plate.
table Number | catalog: Str {
  ampersand  | "&"
  escaped    | "&amp;"
  nine       | "9"
  ten        | "10"
  tag        | `<text class="catalog">9</text>`
  spaced     | "a  'b'"
  marked     | "ב\u{200f}1"
}

// A pot is joined to the others of its shape, if they're in its vessel.
table Kind    | shape: Str | vessel: Str {
  bowl        | "bowl"     | ""
  joined_bowl | "bowl"     | "9"
  joined_jar  | "jar"      | "10"
}

type First = Int where 1 <= it <= 5
type Trench = List<(Number, Kind)> where 1 <= it.size <= 4
type Runs = List<(Trench, First)> where it.size <= 4

fn captions_with(number: Number) -> Int {
  label: Html = "{number.catalog}"
  saved_plates()
    .values()
    .flat_map(page => page.split_text(`<text class="catalog"`)[1..].map(rest => copy rest))
    .count(rest => rest.cut('>').1 is some(text) and text.starts_with("{label.text()}</text>"))
}

test "whatever was run before, a run shows each number once in the folder, or is refused" (
  runs: Runs,
) with scenarios {
  with_tool(() => {
    var plate_of = Map<Number, Int>()
    for (trench, first) in runs {
      kinds = Map.of_pairs(trench)
      write_sherds(
        kinds.map((number, kind) => quarter_rows(number.catalog, kind.shape, kind.vessel))
      )
      var repeats = List<(Str, Int)>()
      for number in Number.all {
        if kinds.has(number) and plate_of.get(number) is some(plate) and plate < first {
          repeats.push((number.catalog, plate))
        }
      }

      if not repeats.is_empty() {
        expect_already_on(first, repeats)
        continue
      }

      expect run_command("finds.csv out --first {first}").exit_code == 0
      has_bowls = kinds.any((_, kind) => kind.shape == "bowl")
      plate_of.retain((_, plate) => plate < first)
      for number, kind in kinds {
        plate_of[number] = if kind.shape == "jar" and has_bowls { first + 1 } else { first }
      }

      for number in Number.all {
        expect captions_with(number) == if plate_of.has(number) { 1 } else { 0 }
      }
    }
  })
}

test "Turkish capitals don't split a shape, though they do make another vessel" with scenarios {
  with_tool(() => {
    stdout = """
      catalog  shape    plate  diameter (mm)  rim  note
      T1       Kapaklı      1        200 ± 2  25%  vessel Vi
      T2       Kapaklı      1        200 ± 2  25%  vessel Vi
      T3       TESTİ        2        200 ± 3  25%
      T4       TESTİ        2        200 ± 3  25%

      """
    write_sherds([
      quarter_rows("T1", "Kapaklı", "Vi"),
      quarter_rows("T2", "KAPAKLI", "Vi"),
      quarter_rows("T3", "TESTİ", "VI"),
      quarter_rows("T4", "Testi", "Vı"),
    ])
    expect run_command("finds.csv out") == CommandResult { stdout }
  })
}

fn expect_drawn_or_refused(input: [u8]) {
  measured = fragments.parse(input.utf8_lossy()) catch _ { return }
  pages = layout.arrange(finds.examine(measured), 3).map(plate => svg.render(plate, 1))
  expect pages.sum(page => page.count(`class="fragment"`)) == measured.size
}

test "input that's damaged or cut off anywhere is drawn or refused, without a panic" {
  for at in 0..two_shapes.size {
    expect_drawn_or_refused(two_shapes.bytes[..at])
    for byte in "9-e,\"\n\0é".bytes {
      var input = copy two_shapes.bytes
      input[at] = byte
      expect_drawn_or_refused(input)
    }
  }
}
