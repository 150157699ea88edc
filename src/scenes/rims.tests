// A rim's diameter, ± and share, and the reasons for drawing its section alone.
import server/scenarios
import ../geometry { Point, point }
import ../samples { Sherd, even_rim, path, quarter, rim_at }
import ./tool { expect_index, only_plate, with_tool }

// 11% of a 200 mm pot.
const ninth = even_rim(200, 40, count: 9, places: 1)

fn mistyped(rim: [Point], right_x: F64, wrong_x: F64) -> List<Point> {
  expect rim.count(p => p.x == right_x) == 1
  rim.map(p => if p.x == right_x { point(wrong_x, p.y) } else { p })
}

// Repeats the first point, as for a complete rim.
fn closed(rim: [Point]) -> List<Point> { rim + [rim[0]] }

test "a mistyped rim point gives a lone section, and leaves the scale alone" with scenarios {
  with_tool(() => {
    index = """
      catalog  shape  plate  diameter (mm)  rim  note
      101      bowl       1              -    -  section only: gap in rim points
      102      bowl       1       200 ± 12  11%

      """
    rim = each(
      mistyped(ninth, 94, 940),
      mistyped(ninth, 76.6, 766),
      mistyped(ninth, 94, -94),
      mistyped(mistyped(ninth, 94, -94), 96.6, -96.6),
    )
    expect_index([Sherd { catalog: "101", rim }, Sherd { catalog: "102", rim: ninth }], index)
    page = only_plate()
    expect page.count(">101<") == 1
    expect page.contains(">gap in rim points<") and page.contains(">1:3<")
    expect page.count(`class="outline"`) == 1
  })
}

test "a gap may take just under half of the arc, but not just over" with scenarios {
  index = """
    catalog  shape  plate  diameter (mm)  rim  note
    106      bowl       1        200 ± 3  25%
    107      bowl       1              -    -  section only: gap in rim points

    """
  sherds = [
    Sherd { catalog: "106", rim: rim_at(200, [0, 15, 30, 47, 90]) },
    Sherd { catalog: "107", rim: rim_at(200, [0, 15, 30, 43, 90]) },
  ]
  with_tool(() => expect_index(sherds, index))
}

test "neither a complete rim nor points out of order make a gap" with scenarios {
  index = """
    catalog  shape  plate  diameter (mm)   rim  note
    108      jar        1        120 ± 1  100%
    109      jar        1       200 ± 12   11%

    """
  sherds = [
    Sherd { catalog: "108", shape: "jar", rim: closed(even_rim(120, 315, count: 8, places: 1)) },
    Sherd { catalog: "109", shape: "jar", rim: rim_at(200, [0, 40, 20, 10, 30, 5, 15, 25, 35]) },
  ]
  with_tool(() => expect_index(sherds, index))
}

test "a rim with a gap and another fault is listed under the other" with scenarios {
  index = """
    catalog  shape  plate  diameter (mm)  rim  note
    110      bowl       1              -    -  section only: rim irregular
    111      bowl       1              -    -  section only: rim too short
    112      bowl       1              -    -  section only: too few rim points

    """
  sherds = [
    Sherd { catalog: "110", rim: mistyped(ninth, 94, 9.4) },
    Sherd { catalog: "111", rim: rim_at(800, [0, 2, 4, 6, 16]) },
    Sherd { catalog: "112", rim: rim_at(200, [0, 10, 20, 90]) },
  ]
  with_tool(() => expect_index(sherds, index))
}

test "a wall may pass the axis by 1 mm on a pot of 200 ± 3, but not by 2 mm" with scenarios {
  index = """
    catalog  shape  plate  diameter (mm)  rim  note
    401      bowl       1        200 ± 3  25%
    402      bowl       1              -    -  section only: wall crosses axis

    """
  sherds = [Sherd { ..quarter("401"), lean: 96 }, Sherd { ..quarter("402"), lean: 97 }]
  with_tool(() => expect_index(sherds, index))
}

test "the plate and the index round a diameter of 124.5 mm the same way" with scenarios {
  with_tool(() => {
    index = """
      catalog  shape  plate  diameter (mm)  rim  note
      113      bowl       1        125 ± 1  50%

      """

    // These are exactly on the circle, since they come from a 3-4-5 triangle.
    rim = path([(62.25, 0), (49.8, 37.35), (37.35, 49.8), (0, 62.25), (-37.35, 49.8), (-62.25, 0)])
    expect_index([Sherd { catalog: "113", rim }], index)
    expect only_plate().contains("Ø 12.5 cm")
  })
}

test "half a rim isn't whole because its points end where they began" with scenarios {
  with_tool(() => {
    index = """
      catalog  shape  plate  diameter (mm)  rim  note
      201      bowl       1        200 ± 1  51%
      202      bowl       1        200 ± 1  51%
      203      bowl       1        200 ± 1  83%

      """
    half = even_rim(200, 185, count: 9, places: 1)
    sherds = [
      Sherd { catalog: "201", rim: closed(half) },
      Sherd { catalog: "202", rim: half },
      Sherd { catalog: "203", rim: closed(even_rim(200, 300, count: 13, places: 1)) },
    ]
    expect_index(sherds, index)
    expect only_plate().count("· 51%<") == 2 and only_plate().count("· 100%<") == 0
  })
}

test "a complete rim's widest gap may be just under twice the next, but not over" with scenarios {
  index = """
    catalog  shape  plate  diameter (mm)   rim  note
    204      bowl       1        120 ± 1  100%
    205      bowl       1        120 ± 1   77%
    206      bowl       1        120 ± 1   75%
    207      bowl       1        120 ± 1   92%

    """
  every_40_degrees = even_rim(120, 240, count: 7, places: 1)
  every_30_degrees = even_rim(120, 330, count: 12, places: 1)
  sherds = [
    Sherd { catalog: "204", rim: closed(every_40_degrees + rim_at(120, [262, 284])) },
    Sherd { catalog: "205", rim: closed(every_40_degrees + rim_at(120, [258, 276])) },
    Sherd { catalog: "206", rim: closed(every_30_degrees[..3] + every_30_degrees[5..]) },
    Sherd { catalog: "207", rim: every_30_degrees },
  ]
  with_tool(() => expect_index(sherds, index))
}

// Two straight edges that meet at an angle, with a point every so many millimeters.
fn corner(spacing: Int) -> List<Point> {
  List.filled_by(40 / spacing + 1, at => F64(at * spacing - 20)).map(x => point(x, x.abs() / 4))
}

test "more points don't turn a corner into a round pot" with scenarios {
  index = """
    catalog  shape  plate  diameter (mm)  rim  note
    208      bowl       1              -    -  section only: diameter uncertain
    209      bowl       1              -    -  section only: diameter uncertain

    """
  sherds = [Sherd { catalog: "208", rim: corner(5) }, Sherd { catalog: "209", rim: corner(1) }]
  with_tool(() => expect_index(sherds, index))
}

test "a scan gets credit for a dozen points, and a repeated point counts once" with scenarios {
  index = """
    catalog  shape  plate  diameter (mm)  rim  note
    210      bowl       1        200 ± 9  13%
    211      bowl       1        200 ± 9  13%
    212      bowl       1       200 ± 10  13%
    213      bowl       1              -    -  section only: diameter uncertain
    214      bowl       1              -    -  section only: diameter uncertain

    """
  dozen = even_rim(200, 46, count: 12, places: 1)
  sherds = [
    Sherd { catalog: "210", rim: dozen },
    Sherd { catalog: "211", rim: dozen.flat_map(p => List.filled(4, p)) },
    Sherd { catalog: "212", rim: even_rim(200, 46, count: 48, places: 1) },
    Sherd { catalog: "213", rim: even_rim(200, 25, count: 12, places: 1) },
    Sherd { catalog: "214", rim: even_rim(200, 25, count: 48, places: 1) },
  ]
  with_tool(() => expect_index(sherds, index))
}
