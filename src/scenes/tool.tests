// What the tests in this folder share. They run the real main on a simulated machine.
import server/scenarios { CommandResult, read_file, run_command, write_file }
import ../main
import ../samples { Sherd, arc, csv_of }

const short_jar = Sherd { catalog: "A10", shape: "jar", rim: arc(60, 10) }
pub const one_shape = csv_of([short_jar])
pub const two_shapes = csv_of([short_jar, Sherd { catalog: "A9", rim: arc(100, 90) }])

pub fn with_tool(scene: fn()) {
  scenarios.run(
    main.main,
    autostart: false,
    files: [("two.csv", two_shapes), ("one.csv", one_shape)],
    scene,
  )
}

pub fn write_finds(sherds: [Sherd]) { write_file("finds.csv", csv_of(sherds)) }

// The run also has to succeed, with just these warnings.
pub fn expect_index(sherds: [Sherd], stdout: Str, stderr: Str = "") {
  write_finds(sherds)
  expect run_command("finds.csv out") == CommandResult { stdout, stderr }
}

// The plates in out/ by their numbers. It tries twenty from `first`, so it sees past a gap.
pub fn saved_plates(first: Int = 1) -> Map<Int, Text> {
  var pages = Map<Int, Text>()
  for number in first..first + 20 {
    if read_file("out/plate-{number.zero_pad(3)}.svg") is some(page) { pages[number] = page }
  }

  pages
}

pub fn only_plate() -> Text {
  pages = saved_plates()
  expect pages.keys() == [1]
  pages[1]
}
