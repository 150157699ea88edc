// The scale of a shape's plates, and the warning when it's reduced.
import server/scenarios { CommandResult, run_command }
import ../samples { Sherd, even_rim, quarter }
import ./tool { expect_index, saved_plates, with_tool, write_finds }

test "a shape spills onto more plates at the chosen scale, with its lone sections last"
    with scenarios {
  with_tool(() => {
    stdout = """
      catalog  shape    plate  diameter (mm)  rim  note
      1        Form 9       2              -    -  section only: too few rim points
      2        Form 9       1        200 ± 3  25%
      3        Form 9       1        200 ± 3  25%
      4        Form 9       1        200 ± 3  25%
      5        Form 9       2        200 ± 3  25%
      6        Form 10      3        200 ± 3  25%

      """
    lone = Sherd { catalog: "1", shape: "Form 9", depth: 100 }
    deep = ["2", "3", "4", "5"].map(catalog => Sherd { ..quarter(catalog, "Form 9"), depth: 100 })
    write_finds([lone] + deep + [quarter("6", "Form 10")])
    expect run_command("finds.csv out --scale 2") == CommandResult { stdout }
  })
}

test "a shape that doesn't fit at the chosen scale is reduced, with a warning" with scenarios {
  with_tool(() => {
    expect run_command("two.csv out --scale 1").stderr
      == "plates: bowl is drawn at 1:2 to fit A9 on the page\n"
    expect saved_plates()[1].contains(">1:2<") and saved_plates()[2].contains(">1:1<")
    expect run_command("two.csv out --scale 0").exit_code == 2
  })
}

test "the warning names the fragment whose mistyped depth shrank its shape" with scenarios {
  with_tool(() => {
    stdout = """
      catalog  shape  plate  diameter (mm)  rim  note
      B6       bowl       1        200 ± 3  25%
      B7       bowl       1        200 ± 3  25%
      J1       jar        2        200 ± 3  25%

      """
    stderr = "plates: bowl is drawn at 1:15 to fit B7 on the page\n"
    rim = even_rim(200, 90, places: 1)
    sherds = [
      Sherd { catalog: "B6", rim },
      Sherd { catalog: "B7", rim, depth: 3000 },
      Sherd { catalog: "J1", shape: "jar", rim },
    ]
    expect_index(sherds, stdout, stderr)
  })
}

test "of the fragments that need a scale, the warning names the first in the index" with scenarios {
  with_tool(() => {
    stdout = """
      catalog  shape  plate  diameter (mm)  rim  note
      B2       bowl       1        120 ± 3  25%
      B8       bowl       1        300 ± 3  25%
      B9       bowl       1        400 ± 3  25%
      B10      bowl       1        530 ± 3  25%

      """
    stderr = "plates: bowl is drawn at 1:3 to fit B9 on the page\n"
    write_finds(
      [("B10", 530.0), ("B9", 400.0), ("B8", 300.0), ("B2", 120.0)].map(
        ((catalog, diameter)) => Sherd { catalog, rim: even_rim(diameter, 90, places: 1) }
      )
    )
    expect run_command("finds.csv out --scale 1") == CommandResult { stdout, stderr }
  })
}

test "a warning gives a catalog number as it was written" with scenarios {
  with_tool(() => {
    catalog = each("ב\u{200f}12-3", "Π 12/β", "陶".repeat(400))
    write_finds([Sherd { catalog, rim: even_rim(600, 90) }])
    expect run_command("finds.csv out").stderr
      == "plates: bowl is drawn at 1:4 to fit {catalog} on the page\n"
  })
}

test "a scale warning names a joined pot by its tallest sherd" with scenarios {
  with_tool(() => {
    stdout = """
      catalog  shape  plate  diameter (mm)  rim  note
      B9       bowl       1        200 ± 2  25%  vessel V10
      B10      bowl       1        200 ± 2  15%  vessel V10
      B11      bowl       1        200 ± 2  20%  vessel V10
      C1       cup        2         90 ± 3  25%

      """
    stderr = "plates: bowl is drawn at 1:2 to fit B10 on the page\n"
    write_finds([
      Sherd { catalog: "B9", vessel: "V10", rim: even_rim(200, 90), depth: 280 },
      Sherd { catalog: "B11", vessel: "V10", rim: even_rim(200, 72, start: 90), depth: 300 },
      Sherd { catalog: "B10", vessel: "V10", rim: even_rim(200, 54, start: 180), depth: 300 },
      Sherd { catalog: "C1", shape: "cup", rim: even_rim(90, 90) },
    ])
    expect run_command("finds.csv out --scale 1") == CommandResult { stdout, stderr }
  })
}
