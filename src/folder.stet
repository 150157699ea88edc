// Keeps a folder's plates in step with the latest run, and leaves its other files alone.
import codec
import io
import sha256

// A file has a plate's name, but was edited or made by something else.
pub data ForeignFile { name: Text }

// Leftovers from a longer run are removed, since they'd show their fragments a second time.
pub fn replace_plates(folder: Path, pages: [Text]) {
  claim if fails ForeignFile(_) { io.save never called and io.remove never called }

  io.make_folders(folder)
  _lock = io.lock("{folder}/")
  earlier = earlier_plates(folder)
  for at, page in pages { io.save("{folder}/{plate_name(at + 1)}", page + seal(page)) }
  for number in earlier {
    if number > pages.size { io.remove("{folder}/{plate_name(number)}") }
  }
}

fn earlier_plates(folder: Path) -> List<Int> {
  numbers = io.list_names(folder).filter_map(name => plate_number(name))
  for number in numbers {
    name = plate_name(number)
    if not is_sealed(io.read("{folder}/{name}")) { fail ForeignFile { name } }
  }

  numbers
}

fn plate_name(number: Int) -> Text { "plate-{number.zero_pad(3)}.svg" }

fn plate_number(name: Str) -> Int? {
  number = try name.trim_prefix("plate-").trim_suffix(".svg").to_int()
  if number >= 1 and name == plate_name(number) { number } else { none }
}

// A plate ends with its own checksum, so that one that was touched up by hand is never lost.
fn seal(page: [u8]) -> Text { "<!-- plates {codec.hex(sha256.sha256(page))} -->\n" }

fn is_sealed(file: [u8]) -> Bool {
  page_size = file.size - seal("").size
  page_size >= 0 and file.ends_with(seal(file[..page_size]))
}

expect plate_number("plate-012.svg") == 12
expect plate_number("plate-1000.svg") == 1000

test "only a plate's exact name counts" {
  expect plate_number(each("plate-12.svg", "plate-000.svg", "012", "plate-012.svg.bak")) is none
}
