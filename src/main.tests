// These tests run the real main on a simulated machine.
import sim
import server/scenarios { CommandResult, check_concurrent, read_file, run_command, write_file }
import ./samples { header }
import ./scenes/tool { one_shape, only_plate, saved_plates, two_shapes, with_tool }

test "the index says which plate has each fragment" with scenarios {
  with_tool(() => {
    stdout = """
      catalog  shape  plate  diameter (mm)  rim  note
      A9       bowl       1        200 ± 3  25%
      A10      jar        2              -    -  section only: rim too short

      """
    expect run_command("two.csv out") == CommandResult { stdout }
    expect saved_plates().map((number, page) => (number, page.count(">A9<"), page.count(">A10<")))
      == [(1, 1, 0), (2, 0, 1)]
  })
}

test "a shorter run removes the leftover plates, and nothing else" with scenarios {
  with_tool(() => {
    expect run_command("two.csv out").exit_code == 0
    write_file("out/plate-002-inked.svg", "mine")
    expect run_command("one.csv out").exit_code == 0
    expect only_plate().count(">A10<") == 1
    expect read_file("out/plate-002-inked.svg") == "mine"
  })
}

test "a plate that was touched up by hand stops the run before it changes anything" with scenarios {
  with_tool(() => {
    expect run_command("two.csv out").exit_code == 0
    write_file("out/plate-002.svg", saved_plates()[2].replace("jar", "jug"))
    before = saved_plates()
    stderr = "plates: plate-002.svg was edited or made elsewhere; move or rename it first\n"
    expect run_command("one.csv out") == CommandResult { exit_code: 2, stderr }
    expect saved_plates() == before
  })
}

test "an edit that's saved to a later plate during a run is kept" with scenarios {
  with_tool(() => {
    expect run_command("two.csv out").exit_code == 0
    first = saved_plates()[1]

    // One run would replace the second plate, and the other remove it.
    command = each("two.csv out --scale 4", "one.csv out")
    operation = each(1..=50)
    (run, was_in_time) = sim.pause_at_file_operation(
      operation,
      1m,
      () => run_command(command),
      _ => {
        write_file("out/plate-002.svg", "inked by hand")
        saved_plates()[1] == first
      },
    )

    if operation == 50 { expect was_in_time != true }  // So no operation was left out.
    if was_in_time == true {
      expect read_file("out/plate-002.svg") == "inked by hand"
      expect run.exit_code == 2 and run.stderr.contains("plate-002.svg")
    }
  })
}

test "input that's wrong, empty or missing leaves the plates as they were" with scenarios {
  with_tool(() => {
    expect run_command("two.csv out").exit_code == 0
    before = saved_plates()
    write_file("bad.csv", one_shape + "A,jar,rim,1,x\n")
    write_file("empty.csv", header)
    expect run_command("bad.csv out")
      == CommandResult { exit_code: 1, stderr: "plates: line 15: y must be a number\n" }
    expect run_command("empty.csv out")
      == CommandResult { exit_code: 1, stderr: "plates: line 1: there are no measurements\n" }
    expect run_command("x out")
      == CommandResult { exit_code: 2, stderr: "plates: \"x\": no such file or folder\n" }
    expect saved_plates() == before
  })
}

test "two runs at once act as if one ran after the other" with scenarios {
  with_tool(() => check_concurrent("two.csv out", each("one.csv out", "two.csv out --first 2")))
}

fn sherd_rows(
  catalog: Str,
  vessel: Str,
  rim_points: Str,
  depth: Int = 30,
  lean: Int = 5,
  shape: Str = "bowl",
) -> Text {
  wall: List<Text> = [
    "outer,0,0",
    "outer,{-lean},{depth}",
    "inner,-6,0",
    "inner,{-lean - 6},{depth}",
  ]
  rows = rim_points.words().map(pair => "rim,{pair}") + wall
  rows.map(rest => "{catalog},{vessel},{shape},{rest}\n").join("")
}

fn write_sherds(rows: [Text]) {
  write_file("finds.csv", "catalog,vessel,shape,part,x,y\n" + rows.join(""))
}

test "a row that disagrees about a vessel, or about its shape, is refused" with scenarios {
  with_tool(() => {
    quarter = "100,0 96.59,25.88 86.6,50 70.71,70.71 50,86.6 25.88,96.59 0,100"
    write_sherds([
      sherd_rows("351", "V11", quarter),
      sherd_rows("352", "V11", quarter, shape: "jar"),
    ])
    lines = List.filled_by(
      11,
      at => "plates: line {13 + at}: vessel V11 is jar here, but bowl on line 2\n",
    )
    expect run_command("finds.csv out") == CommandResult { exit_code: 1, stderr: lines.join("") }

    write_sherds([sherd_rows("361", "V12", quarter).replace("V12,bowl,outer,0", ",bowl,outer,0")])
    stderr = "plates: line 9: 361 is in no vessel here, but in vessel V12 on line 2\n"
    expect run_command("finds.csv out") == CommandResult { exit_code: 1, stderr }
    expect saved_plates().is_empty()
  })
}

const quarter_rim = "100,0 92.4,38.3 70.7,70.7 38.3,92.4 0,100"

fn quarter_rows(catalog: Str, shape: Str = "bowl", vessel: Str = "") -> Text {
  sherd_rows(`"` + catalog.replace(`"`, `""`) + `"`, vessel, quarter_rim, 40, 12, shape)
}

test "Turkish capitals don't split a shape, though they do make another vessel" with scenarios {
  with_tool(() => {
    stdout = """
      catalog  shape    plate  diameter (mm)  rim  note
      T1       Kapaklı      1        200 ± 2  25%  vessel Vi
      T2       Kapaklı      1        200 ± 2  25%  vessel Vi
      T3       TESTİ        2        200 ± 3  25%
      T4       TESTİ        2        200 ± 3  25%

      """
    write_sherds([
      quarter_rows("T1", "Kapaklı", "Vi"),
      quarter_rows("T2", "KAPAKLI", "Vi"),
      quarter_rows("T3", "TESTİ", "VI"),
      quarter_rows("T4", "Testi", "Vı"),
    ])
    expect run_command("finds.csv out") == CommandResult { stdout }
  })
}

fn expect_drawn_or_refused(input: [u8]) {
  measured = fragments.parse(input.utf8_lossy()) catch _ { return }
  pages = layout.arrange(finds.examine(measured), 3).map(plate => svg.render(plate, 1))
  expect pages.sum(page => page.count(`class="fragment"`)) == measured.size
}

test "input that's damaged or cut off anywhere is drawn or refused, without a panic" {
  for at in 0..two_shapes.size {
    expect_drawn_or_refused(two_shapes.bytes[..at])
    for byte in "9-e,\"\n\0é".bytes {
      var input = copy two_shapes.bytes
      input[at] = byte
      expect_drawn_or_refused(input)
    }
  }
}
