// The command as a whole. scenes/ has a file of such tests for each topic.
import server/scenarios { CommandResult, run_command }
import ./scenes/tool { saved_plates, two_shapes, with_tool }

test "the index says which plate has each fragment" with scenarios {
  with_tool(() => {
    stdout = """
      catalog  shape  plate  diameter (mm)  rim  note
      A9       bowl       1        200 ± 3  25%
      A10      jar        2              -    -  section only: rim too short

      """
    expect run_command("two.csv out") == CommandResult { stdout }
    expect saved_plates().map((number, page) => (number, page.count(">A9<"), page.count(">A10<")))
      == [(1, 1, 0), (2, 0, 1)]
  })
}

fn expect_drawn_or_refused(input: [u8]) {
  measured = fragments.parse(input.utf8_lossy()) catch _ { return }
  pages = layout.arrange(finds.examine(measured), 3).map(plate => svg.render(plate, 1))
  expect pages.sum(page => page.count(`class="fragment"`)) == measured.size
}

test "input that's damaged or cut off anywhere is drawn or refused, without a panic" {
  for at in 0..two_shapes.size {
    expect_drawn_or_refused(two_shapes.bytes[..at])
    for byte in "9-e,\"\n\0é".bytes {
      var input = copy two_shapes.bytes
      input[at] = byte
      expect_drawn_or_refused(input)
    }
  }
}
