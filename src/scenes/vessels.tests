// Which sherds are joined into one pot, and what's said of those that aren't.
import server/scenarios { CommandResult, run_command }
import ../geometry { point }
import ../samples { Sherd, even_rim, rim_at }
import ./tool { expect_index, only_plate, with_tool, write_finds }

test "the sherds of a vessel are drawn as one pot, with the tallest wall" with scenarios {
  with_tool(() => {
    stdout = """
      catalog  shape  plate  diameter (mm)  rim  note
      301      bowl       1        202 ± 4  20%  vessel V1
      302      bowl       1        202 ± 4  15%  vessel V1
      303      bowl       1        160 ± 3  25%
      304      bowl       1        120 ± 3  25%
      305      bowl       1        180 ± 3  25%

      """
    off_center = even_rim(208, 54, start: 100).map(p => p + point(40, -70))
    sherds = [
      Sherd { catalog: "301", vessel: "V1", rim: even_rim(200, 72) },
      Sherd { catalog: "303", rim: even_rim(160, 90) },
      Sherd { catalog: "302", vessel: "V1", rim: off_center, depth: 45 },
      Sherd { catalog: "304", rim: even_rim(120, 90) },
      Sherd { catalog: "305", vessel: "v1", rim: even_rim(180, 90) },
    ]
    expect_index(sherds, stdout)
    page = only_plate()
    expect page.count(`class="fragment"`) == 4 and page.count(">vessel ") == 1
    expect page.contains(">Ø 20.2 cm · 35%<") and page.contains(`"33.68,0.00 32.01,15.00"`)
  })
}

test "only usable sherds are joined, and it takes two" with scenarios {
  with_tool(() => {
    stdout = """
      catalog  shape  plate  diameter (mm)  rim  note
      321      bowl       1        200 ± 3  25%  vessel V4
      322      bowl       1        200 ± 3   8%  vessel V4
      323      bowl       1              -    -  section only: rim too short; apart from vessel V4
      324      bowl       1              -    -  section only: diameter uncertain; apart from vessel V4
      325      bowl       1        160 ± 3  25%  apart from vessel V5
      326      bowl       1              -    -  section only: too few rim points; apart from vessel V5

      """
    sherds = [
      Sherd { catalog: "321", vessel: "V4", rim: even_rim(200, 90) },
      Sherd { catalog: "322", vessel: "V4", rim: even_rim(240, 24, start: 30) },
      Sherd { catalog: "323", vessel: "V4", rim: even_rim(200, 12, start: 60), depth: 60 },
      Sherd { catalog: "324", vessel: "V4", rim: rim_at(200, [0, 2, 4, 6, 24]) },
      Sherd { catalog: "325", vessel: "V5", rim: even_rim(160, 90) },
      Sherd { catalog: "326", vessel: "V5", rim: even_rim(160, 40, count: 3) },
    ]
    expect_index(sherds, stdout)
  })
}

test "uncertain sherds make a pot, unless together they're still uncertain" with scenarios {
  with_tool(() => {
    stdout = """
      catalog  shape  plate  diameter (mm)  rim  note
      311      bowl       1       202 ± 15   8%  vessel V2
      312      bowl       1       202 ± 15   8%  vessel V2
      313      bowl       1       202 ± 15   8%  vessel V2
      314      bowl       1              -    -  section only: diameter uncertain; apart from vessel V3
      315      bowl       1              -    -  section only: diameter uncertain; apart from vessel V3

      """
    stderr = "plates: vessel V3 is not joined: diameter uncertain\n"
    off_center = even_rim(210, 29, start: 90).map(p => p + point(10, 10))
    sherds = [
      Sherd { catalog: "311", vessel: "V2", rim: even_rim(200, 29) },
      Sherd { catalog: "312", vessel: "V2", rim: off_center },
      Sherd { catalog: "313", vessel: "V2", rim: even_rim(194, 29, start: 200) },
      Sherd { catalog: "314", vessel: "V3", rim: even_rim(200, 22) },
      Sherd { catalog: "315", vessel: "V3", rim: even_rim(204, 22, start: 45) },
    ]
    expect_index(sherds, stdout, stderr)
  })
}

test "sherds stay apart if their diameters differ, or a wall crosses the axis" with scenarios {
  with_tool(() => {
    stdout = """
      catalog  shape  plate  diameter (mm)  rim  note
      331      bowl       1        160 ± 3  25%  apart from vessel V6
      332      bowl       1        220 ± 3  25%  apart from vessel V6
      333      bowl       1        120 ± 3  25%  apart from vessel V7
      334      bowl       1              -    -  section only: diameter uncertain; apart from vessel V7

      """
    stderr = """
      plates: vessel V6 is not joined: diameters differ
      plates: vessel V7 is not joined: wall crosses axis

      """
    sherds = [
      Sherd { catalog: "331", vessel: "V6", rim: even_rim(160, 90) },
      Sherd { catalog: "332", vessel: "V6", rim: even_rim(220, 90, start: 50) },
      Sherd { catalog: "333", vessel: "V7", rim: even_rim(120, 90) },
      Sherd {
        catalog: "334",
        vessel: "V7",
        rim: even_rim(160, 22, start: 10),
        depth: 50,
        lean: 65,
      },
    ]
    expect_index(sherds, stdout, stderr)
  })
}

test "a little over a whole rim is joined as 100%, but more is too much" with scenarios {
  with_tool(() => {
    stdout = """
      catalog  shape  plate  diameter (mm)  rim  note
      341      bowl       1        160 ± 1  60%  vessel V8
      342      bowl       1        160 ± 1  43%  vessel V8
      343      bowl       1        160 ± 1  60%  apart from vessel V9
      344      bowl       1        160 ± 1  50%  apart from vessel V9

      """
    stderr = "plates: vessel V9 is not joined: too much rim\n"
    sherds = [
      Sherd { catalog: "341", vessel: "V8", rim: even_rim(160, 216) },
      Sherd { catalog: "342", vessel: "V8", rim: even_rim(160, 155, start: 20) },
      Sherd { catalog: "343", vessel: "V9", rim: even_rim(160, 216) },
      Sherd { catalog: "344", vessel: "V9", rim: even_rim(160, 180, start: 20) },
    ]
    expect_index(sherds, stdout, stderr)
    expect only_plate().contains(">Ø 16.0 cm · 100%<")
  })
}

test "vessels are warned of as people count, by their own names, before any scale" with scenarios {
  with_tool(() => {
    names: List<Text> = ["ב\u{200f}1", "V10", "v9"]
    write_finds(List.filled_by(6, at => {
      Sherd {
        catalog: "{at}",
        vessel: names[at % 3],
        rim: even_rim(F64(200 + 20 * at), 90, places: 1),
      }
    }))

    lines = names.reversed().map(name => "plates: vessel {name} is not joined: diameters differ\n")
    expect run_command("finds.csv out --scale 1").stderr
      == lines.join("") + "plates: bowl is drawn at 1:2 to fit 0 on the page\n"
  })
}
