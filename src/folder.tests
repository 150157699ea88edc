import sim
import system { FakeDisk }

with Fs, Disk, FileInfo, FileControl = FakeDisk.new()

fn pages(run: Str, count: Int) -> List<Text> { List.filled_by(count, at => "{run} {at + 1}\n") }

fn files_in_folder() -> Map<Text, Text> {
  Map.of(io.list_names("out"), name => (name, io.read_text("out/{name}")))
}

table Name    | file: Str           | number: Int? {
  first       | "plate-001.svg"     | 1
  second      | "plate-002.svg"     | 2
  third       | "plate-003.svg"     | 3
  thousandth  | "plate-1000.svg"    | 1000
  zeroth      | "plate-000.svg"     | none
  unpadded    | "plate-2.svg"       | none
  overpadded  | "plate-0002.svg"    | none
  signed      | "plate-+02.svg"     | none
  capitalized | "Plate-002.svg"     | none
  backup      | "plate-002.svg.bak" | none
  hidden      | ".plate-002.svg~"   | none
}

type Contents = untouched | edited | added_to | cut_short | seal_alone | empty | unrelated
type PageCount = Int where 1 <= it <= 3
type First = Int where 1 <= it <= 5

fn Contents.text(self) -> Text {
  plate = sealed("earlier jar\n")
  match self {
    :untouched => plate
    :edited => plate.replace("jar", "jug")
    :added_to => plate + "\n"
    :cut_short => plate.first_bytes(plate.size - 1)
    :seal_alone => plate.trim_prefix("earlier jar\n")
    :empty => ""
    :unrelated => "<svg/>".repeat(50)
  }
}

test "a run changes the untouched plates from its first on and no other file, or else nothing" (
  files: List<(Name, Contents)>,
  count: PageCount,
  first: First,
) {
  io.make_folders("out")
  present = Map.of_pairs(files)
  for name, contents in present { io.save("out/{name.file}", contents.text()) }
  var expected = files_in_folder()
  at_stake = Name.all.filter(name => name.number is some(number) and number >= first)

  if present.any((name, contents) => at_stake.has(name) and contents is not :untouched) {
    expect replace_plates("out", pages("new", count), [], first) fails ForeignFile { .. }
  } else {
    replace_plates("out", pages("new", count), [], first)
    expected.retain((file, _) => at_stake.all(name => name.file != file))
    for at in 0..count {
      expected["plate-00{first + at}.svg"] = sealed("new {at + 1}\n")
    }
  }

  expect files_in_folder() == expected
}

test "a plate that can't be read stops the run, unless it's below the first" {
  io.make_folders("out/plate-002.svg")
  expect replace_plates("out", pages("new", 1), [], 2) fails io.Error { reason: :is_folder, .. }
  replace_plates("out", pages("new", 1), [], 3)
  expect io.list_names("out") == ["plate-002.svg", "plate-003.svg"]
}

fn plate_with(catalog: Str) -> Text { sealed(`<text class="catalog">` + "{catalog}</text>") }

test "a repeat names the lowest of its plates that can be read" {
  io.make_folders("out")
  for number in [998, 999, 1000] { io.save(plate_path("out", number), plate_with("A")) }
  io.save("out/plate-1001.svg", plate_with("B"))
  io.save("out/plate-1002.svg", "inked by hand")
  Fs.denied = ["out/plate-998.svg"]

  expect replace_plates("out", pages("new", 1), ["B", "C", "A"], 1002) fails Repeats {
    all: [
      Repeat { catalog: "B", plate_name: "plate-1001.svg" },
      Repeat { catalog: "A", plate_name: "plate-999.svg" },
    ],
  }
}

test "an untouched plate is the only kind that's recognized" {
  contents = each(Contents.all)
  expect is_sealed(contents.text()) == (contents is :untouched)
}

test "on a disk that ignores case, a file that differs from a plate only in case is kept" {
  Fs.ignores_case = true
  io.make_folders("out")
  io.save("out/Plate-001.svg", "inked by hand")
  expect replace_plates("out", pages("new", 1), [], 1) fails io.Error { reason: :exists, .. }
  expect files_in_folder() == Map.of_pairs([("Plate-001.svg", "inked by hand")])
}

fn expect_mended_after_faults(count: Int, first: Int) {
  replace_plates("out", pages("old", first + 1), [], 1)
  io.save("out/notes.txt", "mine")

  simulate(() => sim.with_crashes(() => {
    replace_plates("out", pages("new", count), [], first) catch io.Error(_) {}
  }))

  Disk.restart(Sim.below(9))
  replace_plates("out", pages("new", count), [], first)
  var expected: Map<Text, Text> = Map.of_pairs([("notes.txt", "mine")])
  for number in 1..first { expected["plate-00{number}.svg"] = sealed("old {number}\n") }
  for at in 0..count {
    expected["plate-00{first + at}.svg"] = sealed("new {at + 1}\n")
  }

  expect files_in_folder() == expected
}

test "a crash or a failing disk leaves whole plates, and the next run mends the folder" {
  expect_mended_after_faults(each(1, 3), first: 1)
}

test "a crash or a failing disk leaves the plates below the first as they were" {
  expect_mended_after_faults(each(1, 3), first: 2)
}
