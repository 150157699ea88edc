// These tests run the real main on a simulated machine.
import server/scenarios { CommandResult, run_command, write_file }
import ./samples { fragment_rows, header }

const two_shapes =
  header + fragment_rows("A10", "jar", 60, 10) + fragment_rows("A9", "bowl", 90, 90)

fn with_tool(scene: fn()) {
  scenarios.run(main, autostart: false, files: [("finds.csv", two_shapes)], scene)
}

test "the table lists each fragment in catalog order" with scenarios {
  with_tool(() => {
    stdout = """
      catalog  shape  diameter (mm)  rim  note
      A9       bowl         180 ± 3  25%
      A10      jar                -    -  section only: rim too short

      """
    expect run_command("finds.csv") == CommandResult { stdout }
  })
}

test "mistakes and unreadable files have their own exit codes" with scenarios {
  with_tool(() => {
    write_file("bad.csv", header + "A,jar,rim,1,x\n")
    expect run_command("bad.csv")
      == CommandResult { exit_code: 1, stderr: "plates: line 2: y must be a number\n" }
    expect run_command("x")
      == CommandResult { exit_code: 2, stderr: "plates: \"x\": no such file or folder\n" }
  })
}
