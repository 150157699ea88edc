// How the file of measurements is read, and when it's refused.
import server/scenarios { CommandResult, run_command, write_file }
import ../samples { Sherd, csv_of, even_rim, header, quarter }
import ./tool { one_shape, saved_plates, with_tool, write_finds }

test "a spreadsheet's export with semicolons and decimal commas is drawn" with scenarios {
  with_tool(() => {
    stdout = """
      catalog  shape  plate  diameter (mm)  rim  note
      12,5     Bowl       1        200 ± 3  25%
      13       Bowl       1              -    -  section only: too few rim points

      """
    rim = quarter("").rim.map(p => "rim;{p.x}; {p.y} ".replace(".", ","))
    wall: List<Text> = ["outer;0; 0 ", "outer;-12; 40 ", "inner;-6; 0 ", "inner;-18; 40 "]
    first = (rim + wall).map(cells => "{cells};pit 4;12,5;Bowl\r\n").join("")
    second = wall.map(cells => "{cells};pit 4;13;BOWL\r\n").join("")
    headings = "\u{feff}Part;X;Y;Context;Catalog;Shape\r\n"
    write_file("finds.csv", "{headings}{first};;;;;\r\n{second};;;;;\r\n")
    expect run_command("finds.csv out") == CommandResult { stdout }
  })
}

// The file has to be refused with just these messages, and no plate saved.
fn expect_refused(text: Str, messages: [Str]) {
  write_file("finds.csv", text)
  stderr = messages.map(message => "plates: {message}\n").join("")
  expect run_command("finds.csv out") == CommandResult { exit_code: 1, stderr }
  expect saved_plates().is_empty()
}

test "a number that's used twice is refused at each of its parts" with scenarios {
  with_tool(() => expect_refused(csv_of([quarter("501"), quarter("502"), quarter("501")]), [
    "line 20: 501 already has rim points; is its number used twice?",
    "line 25: 501 already has outer points; is its number used twice?",
    "line 27: 501 already has inner points; is its number used twice?",
  ]))
}

test "each faulty wall is reported at its fragment's first line" with scenarios {
  swapped = quarter("602")
    .rows()
    .replace("outer", "face")
    .replace("inner", "outer")
    .replace("face", "inner")
  (without_inner, _) = quarter("603").rows().cut_text("603,bowl,inner")
  with_tool(() => expect_refused(csv_of([quarter("601")]) + swapped + without_inner, [
    "line 11: 602: its inner face isn't inside its outer one; x must grow outward, and y downward",
    "line 20: 603: it needs at least two outer and two inner points",
  ]))
}

test "ditto marks that would hide a fragment are refused" with scenarios {
  rows =
    ["701", "702"].map(catalog => quarter(catalog).rows().replace("\n", ",\n").trim_end() + "\"\n")
  with_tool(() => expect_refused("catalog,shape,part,x,y,note\n" + rows.join(""), [
    "line 10: a quoted cell takes in the rows below it; is there a stray quote?",
  ]))
}

test "input that's wrong, empty or missing leaves the plates as they were" with scenarios {
  with_tool(() => {
    expect run_command("two.csv out").exit_code == 0
    before = saved_plates()
    write_file("bad.csv", one_shape + "A,jar,rim,1,x\n")
    write_file("empty.csv", header)
    expect run_command("bad.csv out")
      == CommandResult { exit_code: 1, stderr: "plates: line 15: y must be a number\n" }
    expect run_command("empty.csv out")
      == CommandResult { exit_code: 1, stderr: "plates: line 1: there are no measurements\n" }
    expect run_command("x out")
      == CommandResult { exit_code: 2, stderr: "plates: \"x\": no such file or folder\n" }
    expect saved_plates() == before
  })
}

test "a row that disagrees about a vessel, or about its shape, is refused" with scenarios {
  with_tool(() => {
    bowl = Sherd { catalog: "351", vessel: "V11", rim: even_rim(200, 90) }
    write_finds([bowl, Sherd { ..bowl, catalog: "352", shape: "jar" }])
    lines = List.filled_by(
      11,
      at => "plates: line {13 + at}: vessel V11 is jar here, but bowl on line 2\n",
    )
    expect run_command("finds.csv out") == CommandResult { exit_code: 1, stderr: lines.join("") }

    rows = csv_of([Sherd { ..bowl, catalog: "361", vessel: "V12" }])
    write_file("finds.csv", rows.replace("V12,361,bowl,outer,0", ",361,bowl,outer,0"))
    stderr = "plates: line 9: 361 is in no vessel here, but in vessel V12 on line 2\n"
    expect run_command("finds.csv out") == CommandResult { exit_code: 1, stderr }
    expect saved_plates().is_empty()
  })
}

test "Turkish capitals don't split a shape, though they do make another vessel" with scenarios {
  with_tool(() => {
    stdout = """
      catalog  shape    plate  diameter (mm)  rim  note
      T1       Kapaklı      1        200 ± 2  25%  vessel Vi
      T2       Kapaklı      1        200 ± 2  25%  vessel Vi
      T3       TESTİ        2        200 ± 3  25%
      T4       TESTİ        2        200 ± 3  25%

      """
    write_finds([
      quarter("T1", "Kapaklı", "Vi"),
      quarter("T2", "KAPAKLI", "Vi"),
      quarter("T3", "TESTİ", "VI"),
      quarter("T4", "Testi", "Vı"),
    ])
    expect run_command("finds.csv out") == CommandResult { stdout }
  })
}
