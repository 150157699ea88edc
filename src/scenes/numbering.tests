// Numbering a report's plates straight through, with --first.
import server/scenarios { CommandResult, read_file, remove_file, run_command, write_file }
import ../samples { Sherd, even_rim }
import ./tool { saved_plates, with_tool, write_finds }

const site_map = `<svg xmlns="http://www.w3.org/2000/svg"><text y="20">Site map</text></svg>` + "\n"

// A plate of bowls, and then one of jars.
const trench_a = [
  Sherd { catalog: "A1", shape: "jar", rim: even_rim(160, 90), depth: 40 },
  Sherd { catalog: "A2", rim: even_rim(200, 90) },
  Sherd { catalog: "A3", rim: even_rim(200, 12), depth: 25 },
]

fn index_of_trench_a(bowls: Str, jars: Str) -> Text {
  """
    catalog  shape  plate  diameter (mm)  rim  note
    A1       jar    {jars.pad_start(5)}        160 ± 3  25%
    A2       bowl   {bowls.pad_start(5)}        200 ± 3  25%
    A3       bowl   {bowls.pad_start(5)}              -    -  section only: rim too short

    """
}

fn without_seal(page: Str) -> Text { page.cut_text("<!-- plates ").0 }

test "a plate's file name, heading and rows give one number, counted from the first"
    with scenarios {
  with_tool(() => {
    (bowls, jars) = each(("1", "2"), ("12", "13"), ("999", "1000"), ("9999", "10000"))
    write_finds(trench_a)
    expect run_command("finds.csv out --first {bowls}")
      == CommandResult { stdout: index_of_trench_a(bowls, jars) }
    for (number, catalog) in [(jars, "A1"), (bowls, "A2"), (bowls, "A3")] {
      page = read_file("out/plate-{number.pad_start(3, '0')}.svg") else panic("it was saved")
      expect page.contains(">Plate {number}<") and page.contains(">{catalog}<")
    }
  })
}

test "the first plate is 1 by default, and choosing another changes only the numbers"
    with scenarios {
  with_tool(() => {
    write_finds(trench_a)
    listed = CommandResult { stdout: index_of_trench_a("1", "2") }
    expect run_command("finds.csv out") == listed
    from_one = saved_plates()
    expect run_command("finds.csv out --first 1") == listed
    expect saved_plates() == from_one

    for name in ["plate-001.svg", "plate-002.svg"] { remove_file("out/{name}") }
    expect run_command("finds.csv out --first 12").exit_code == 0
    expect saved_plates().map((number, page) => (number, without_seal(page))) == [
      (12, without_seal(from_one[1]).replace(">Plate 1", ">Plate 12")),
      (13, without_seal(from_one[2]).replace(">Plate 2", ">Plate 13")),
    ]
  })
}

test "a later trench is added and redone, and the earlier plates stay as they are" with scenarios {
  with_tool(() => {
    write_finds(trench_a)
    expect run_command("finds.csv out").exit_code == 0
    earlier = saved_plates().values()

    bowls = """
      catalog  shape  plate  diameter (mm)  rim  note
      B1       bowl       3        180 ± 2  20%  vessel V1
      B2       bowl       3        180 ± 2  25%  vessel V1

      """
    cups = "B3       cup        4         80 ± 2  30%\n"
    trench_b = [
      Sherd { catalog: "B1", vessel: "V1", rim: even_rim(180, 72) },
      Sherd { catalog: "B2", vessel: "V1", rim: even_rim(180, 90), depth: 45 },
      Sherd { catalog: "B3", shape: "cup", rim: even_rim(80, 108), depth: 35 },
    ]
    write_finds(trench_b)
    expect run_command("finds.csv out --first 3 --scale 2")
      == CommandResult { stdout: bowls + cups }
    expect saved_plates().keys() == [1, 2, 3, 4] and saved_plates().values()[..2] == earlier

    write_finds(trench_b[..2])
    expect run_command("finds.csv out --first 3") == CommandResult { stdout: bowls }
    expect saved_plates().keys() == [1, 2, 3] and saved_plates().values()[..2] == earlier
    expect saved_plates()[3].contains(">1:3<")
  })
}

test "redoing a trench removes the later ones, even beyond a gap" with scenarios {
  with_tool(() => {
    expect run_command("two.csv out --first 9999").exit_code == 0
    expect run_command("one.csv out --first 3").exit_code == 0
    expect saved_plates().keys() == [3] and saved_plates(9999).is_empty()
  })
}

test "a plate from elsewhere is kept, and doesn't stop a run that starts above it" with scenarios {
  with_tool(() => {
    write_finds(trench_a)
    write_file("out/plate-011.svg", site_map)
    expect run_command("finds.csv out --first 12")
      == CommandResult { stdout: index_of_trench_a("12", "13") }
    expect read_file("out/plate-011.svg") == site_map
  })
}

test "a plate from elsewhere stops a run that starts at or below it" with scenarios {
  with_tool(() => {
    name = each("plate-012.svg", "plate-040.svg")
    write_finds(trench_a)
    write_file("out/{name}", site_map)
    stderr = "plates: {name} was edited or made elsewhere; move or rename it first\n"
    expect run_command("finds.csv out --first 12") == CommandResult { exit_code: 2, stderr }
    expect read_file("out/{name}") == site_map and read_file("out/plate-013.svg") is none
  })
}

test "the first plate has to be a whole number from 1 to 9999" with scenarios {
  with_tool(() => {
    wrong = each("0", "-1", "10000", "99999999999999999999", "1.5", "1e2", "0x10", "twelve", "")
    run = run_command("two.csv out --first {wrong}")
    expect run.exit_code == 2 and run.stdout == "" and run.stderr.contains("--first")
    expect saved_plates().is_empty()
  })
}
