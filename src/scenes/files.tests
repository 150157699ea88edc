// Which of a folder's files a run replaces or removes, and which it has to keep.
import sim
import server/scenarios { CommandResult, check_concurrent, read_file, run_command, write_file }
import ./tool { only_plate, saved_plates, with_tool }

test "a shorter run removes the leftover plates, and nothing else" with scenarios {
  with_tool(() => {
    expect run_command("two.csv out").exit_code == 0
    write_file("out/plate-002-inked.svg", "mine")
    expect run_command("one.csv out").exit_code == 0
    expect only_plate().count(">A10<") == 1
    expect read_file("out/plate-002-inked.svg") == "mine"
  })
}

test "a plate that was touched up by hand stops the run before it changes anything" with scenarios {
  with_tool(() => {
    expect run_command("two.csv out").exit_code == 0
    write_file("out/plate-002.svg", saved_plates()[2].replace("jar", "jug"))
    before = saved_plates()
    stderr = "plates: plate-002.svg was edited or made elsewhere; move or rename it first\n"
    expect run_command("one.csv out") == CommandResult { exit_code: 2, stderr }
    expect saved_plates() == before
  })
}

test "an edit that's saved to a later plate during a run is kept" with scenarios {
  with_tool(() => {
    expect run_command("two.csv out").exit_code == 0
    first = saved_plates()[1]

    // One run would replace the second plate, and the other remove it.
    command = each("two.csv out --scale 4", "one.csv out")
    operation = each(1..=50)
    (run, was_in_time) = sim.pause_at_file_operation(
      operation,
      1m,
      () => run_command(command),
      _ => {
        write_file("out/plate-002.svg", "inked by hand")
        saved_plates()[1] == first
      },
    )

    if operation == 50 { expect was_in_time != true }  // So no operation was left out.
    if was_in_time == true {
      expect read_file("out/plate-002.svg") == "inked by hand"
      expect run.exit_code == 2 and run.stderr.contains("plate-002.svg")
    }
  })
}

test "two runs at once act as if one ran after the other" with scenarios {
  with_tool(() => check_concurrent("two.csv out", each("one.csv out", "two.csv out --first 2")))
}
