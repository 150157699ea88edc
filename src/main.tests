// These tests run the real main on a simulated machine.
import server/scenarios { CommandResult, check_concurrent, read_file, run_command, write_file }
import ./samples { fragment_rows, header }

const two_shapes =
  header + fragment_rows("A10", "jar", 60, 10) + fragment_rows("A9", "bowl", 100, 90)

const one_shape = header + fragment_rows("A10", "jar", 60, 10)

fn with_tool(scene: fn()) {
  scenarios.run(
    main,
    autostart: false,
    files: [("two.csv", two_shapes), ("one.csv", one_shape)],
    scene,
  )
}

fn saved_plates() -> List<Text> {
  var pages = List<Text>()
  while read_file("out/plate-{(pages.size + 1).zero_pad(3)}.svg") is some(page) { pages.push(page) }
  pages
}

test "the index says which plate has each fragment" with scenarios {
  with_tool(() => {
    stdout = """
      catalog  shape  plate  diameter (mm)  rim  note
      A9       bowl       1        200 ± 3  25%
      A10      jar        2              -    -  section only: rim too short

      """
    expect run_command("two.csv out") == CommandResult { stdout }
    expect saved_plates().map(page => (page.count(">A9<"), page.count(">A10<"))) == [(1, 0), (0, 1)]
  })
}

test "a shape that doesn't fit at the chosen scale is reduced, with a warning" with scenarios {
  with_tool(() => {
    expect run_command("two.csv out --scale 1").stderr
      == "plates: bowl is drawn at 1:2 to fit the page\n"
    expect saved_plates()[0].contains(">1:2<") and saved_plates()[1].contains(">1:1<")
    expect run_command("two.csv out --scale 0").exit_code == 2
  })
}

test "a shorter run removes the leftover plates, and nothing else" with scenarios {
  with_tool(() => {
    expect run_command("two.csv out").exit_code == 0
    write_file("out/plate-002-inked.svg", "mine")
    expect run_command("one.csv out").exit_code == 0
    expect saved_plates().map(page => page.count(">A10<")) == [1]
    expect read_file("out/plate-002-inked.svg") == "mine"
  })
}

test "a plate that was touched up by hand stops the run before it changes anything" with scenarios {
  with_tool(() => {
    expect run_command("two.csv out").exit_code == 0
    write_file("out/plate-002.svg", saved_plates()[1].replace("jar", "jug"))
    before = saved_plates()
    stderr = "plates: plate-002.svg was edited or made elsewhere; move or rename it first\n"
    expect run_command("one.csv out") == CommandResult { exit_code: 2, stderr }
    expect saved_plates() == before
  })
}

test "input that's wrong, empty or missing leaves the plates as they were" with scenarios {
  with_tool(() => {
    expect run_command("two.csv out").exit_code == 0
    before = saved_plates()
    write_file("bad.csv", one_shape + "A,jar,rim,1,x\n")
    write_file("empty.csv", header)
    expect run_command("bad.csv out")
      == CommandResult { exit_code: 1, stderr: "plates: line 15: y must be a number\n" }
    expect run_command("empty.csv out")
      == CommandResult { exit_code: 1, stderr: "plates: line 1: there are no measurements\n" }
    expect run_command("x out")
      == CommandResult { exit_code: 2, stderr: "plates: \"x\": no such file or folder\n" }
    expect saved_plates() == before
  })
}

test "two runs at once act as if one ran after the other" with scenarios {
  with_tool(() => check_concurrent("two.csv out", "one.csv out"))
}

fn expect_drawn_or_refused(input: [u8]) {
  measured = fragments.parse(input.utf8_lossy()) catch _ { return }
  pages = layout.arrange(finds.examine(measured), 3).map(plate => svg.render(plate, 1))
  expect pages.sum(page => page.count(`class="fragment"`)) == measured.size
}

test "input that's damaged or cut off anywhere is drawn or refused, without a panic" {
  for at in 0..two_shapes.size {
    expect_drawn_or_refused(two_shapes.bytes[..at])
    for byte in "9-e,\"\n\0é".bytes {
      var input = copy two_shapes.bytes
      input[at] = byte
      expect_drawn_or_refused(input)
    }
  }
}
