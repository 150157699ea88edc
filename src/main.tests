// The command as a whole. scenes/ has a file of such tests for each topic.
import server/scenarios { CommandResult, run_command }
import ./samples { Sherd, quarter }
import ./scenes/tool { expect_index, saved_plates, two_shapes, with_tool }

test "the index says which plate has each fragment" with scenarios {
  with_tool(() => {
    stdout = """
      catalog  shape  plate  diameter (mm)  rim  note
      A9       bowl       1        200 ± 3  25%
      A10      jar        2              -    -  section only: rim too short

      """
    expect run_command("two.csv out") == CommandResult { stdout }
    expect saved_plates().map((number, page) => (number, page.count(">A9<"), page.count(">A10<")))
      == [(1, 1, 0), (2, 0, 1)]
  })
}

test "the index is in the order that people count, and numbers that sort alike go by shape"
    with scenarios {
  index = """
    catalog  shape  plate  diameter (mm)  rim  note
    6        jar        2        200 ± 3  25%
    0007     bowl       1        200 ± 3  25%
    007      bowl       1        200 ± 3  25%
    07       bowl       1              -    -  section only: too few rim points
    7        jar        2        200 ± 3  25%
    a9       bowl       1        200 ± 3  25%
    A10      bowl       1        200 ± 3  25%

    """
  bowls = ["0007", "007", "A10", "a9"].map(catalog => quarter(catalog))
  sherds = [quarter("7", "jar"), Sherd { catalog: "07" }] + bowls + [quarter("6", "jar")]
  with_tool(() => expect_index(sherds, index))
}

fn expect_drawn_or_refused(input: [u8]) {
  measured = fragments.parse(input.utf8_lossy()) catch _ { return }
  pages = layout.arrange(finds.examine(measured), 3).map(plate => svg.render(plate, 1))
  expect pages.sum(page => page.count(`class="fragment"`)) == measured.size
}

test "input that's damaged or cut off anywhere is drawn or refused, without a panic" {
  for at in 0..two_shapes.size {
    expect_drawn_or_refused(two_shapes.bytes[..at])
    for byte in "9-e,\"\n\0é".bytes {
      var input = copy two_shapes.bytes
      input[at] = byte
      expect_drawn_or_refused(input)
    }
  }
}
