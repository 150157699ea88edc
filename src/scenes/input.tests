// How the file of measurements is read, and when it's refused.
import server/scenarios { CommandResult, run_command, write_file }
import ../samples { Sherd, csv_of, even_rim, header, quarter }
import ./tool { one_shape, saved_plates, with_tool, write_finds }

test "input that's wrong, empty or missing leaves the plates as they were" with scenarios {
  with_tool(() => {
    expect run_command("two.csv out").exit_code == 0
    before = saved_plates()
    write_file("bad.csv", one_shape + "A,jar,rim,1,x\n")
    write_file("empty.csv", header)
    expect run_command("bad.csv out")
      == CommandResult { exit_code: 1, stderr: "plates: line 15: y must be a number\n" }
    expect run_command("empty.csv out")
      == CommandResult { exit_code: 1, stderr: "plates: line 1: there are no measurements\n" }
    expect run_command("x out")
      == CommandResult { exit_code: 2, stderr: "plates: \"x\": no such file or folder\n" }
    expect saved_plates() == before
  })
}

test "a row that disagrees about a vessel, or about its shape, is refused" with scenarios {
  with_tool(() => {
    bowl = Sherd { catalog: "351", vessel: "V11", rim: even_rim(200, 90) }
    write_finds([bowl, Sherd { ..bowl, catalog: "352", shape: "jar" }])
    lines = List.filled_by(
      11,
      at => "plates: line {13 + at}: vessel V11 is jar here, but bowl on line 2\n",
    )
    expect run_command("finds.csv out") == CommandResult { exit_code: 1, stderr: lines.join("") }

    rows = csv_of([Sherd { ..bowl, catalog: "361", vessel: "V12" }])
    write_file("finds.csv", rows.replace("V12,361,bowl,outer,0", ",361,bowl,outer,0"))
    stderr = "plates: line 9: 361 is in no vessel here, but in vessel V12 on line 2\n"
    expect run_command("finds.csv out") == CommandResult { exit_code: 1, stderr }
    expect saved_plates().is_empty()
  })
}

test "Turkish capitals don't split a shape, though they do make another vessel" with scenarios {
  with_tool(() => {
    stdout = """
      catalog  shape    plate  diameter (mm)  rim  note
      T1       Kapaklı      1        200 ± 2  25%  vessel Vi
      T2       Kapaklı      1        200 ± 2  25%  vessel Vi
      T3       TESTİ        2        200 ± 3  25%
      T4       TESTİ        2        200 ± 3  25%

      """
    write_finds([
      quarter("T1", "Kapaklı", "Vi"),
      quarter("T2", "KAPAKLI", "Vi"),
      quarter("T3", "TESTİ", "VI"),
      quarter("T4", "Testi", "Vı"),
    ])
    expect run_command("finds.csv out") == CommandResult { stdout }
  })
}
