// Keeps a folder's plates in step with the latest run, and leaves its other files alone.
import codec
import file_changes { Snapshot }
import io
import sha256
import ./svg

// A file has a plate's name, but was edited or made by something else.
pub data ForeignFile { name: Text }

// Some of a run's catalog numbers are on plates that it would leave in the folder.
pub data Repeats { all: List<Repeat> }
pub data Repeat { catalog: Text, plate_name: Text }

// The pages are numbered from `first`, and show the `catalogs`, which no plate below that may have.
// Leftovers from a longer run are removed, since they too would show a fragment a second time.
pub fn replace_plates(folder: Path, pages: [Text], catalogs: [Text], first: Int) {
  claim if fails ForeignFile(_) or fails Repeats(_) {
    io.save_new never called
      and Snapshot.replace_if_unchanged never called
      and Snapshot.remove_if_unchanged never called
      and file_changes.remove_temps never called
  }

  // It only succeeds if none of its catalog numbers was found below the first.
  claim if succeeds {
    any listed_plates(listed) returned numbers {
      identical(listed, folder)
        and any repeats_below(searched, tried, sought, limit) returned found {
          identical(searched, folder)
            and tried == numbers
            and sought == catalogs
            and limit == first
            and found.is_empty()
        }
    }
  }

  claim if fails ForeignFile(file) {
    any number: Int { number >= first and file.name == plate_name(number) }
  }

  // A file is only replaced or removed by a call that checks that it's still an untouched plate.
  claim before Snapshot.replace_if_unchanged(seen, _, _, _) { is_untouched(seen) }
  claim before Snapshot.remove_if_unchanged(seen, _) { is_untouched(seen) }
  claim never uses files except [
    files.read,
    io.make_folders,
    io.lock,
    io.save_new,
    file_changes.remove_temps,
    Snapshot.replace_if_unchanged,
    Snapshot.remove_if_unchanged,
  ]

  // No plate below the first is saved, replaced or removed.
  claim before io.save_new(path, _, _) { is_plate_from(path, folder, first) }
  claim before Snapshot.replace_if_unchanged(_, path, _, _) { is_plate_from(path, folder, first) }
  claim before Snapshot.remove_if_unchanged(_, path) { is_plate_from(path, folder, first) }

  // Every page is saved under its own number, and no plate beyond them is left.
  claim if succeeds {
    every at, page in pages { was_saved(plate_path(folder, first + at), page) }
  }

  claim before Snapshot.remove_if_unchanged(_, path) {
    is_plate_from(path, folder, first + pages.size)
  }

  claim if succeeds {
    any listed_plates(listed) returned numbers {
      identical(listed, folder) and every number in numbers {
        number < first + pages.size or was_removed(plate_path(folder, number))
      }
    }
  }

  io.make_folders(folder)
  _lock = io.lock("{folder}/")
  existing = listed_plates(folder)
  repeats = repeats_below(folder, existing, catalogs, first)
  if not repeats.is_empty() { fail Repeats { all: repeats } }

  at_stake = existing.filter(number => number >= first)
  refuse_foreign_files(folder, at_stake)
  _ = file_changes.remove_temps(folder)  // An interrupted save or removal leaves a hidden file.
  for at, page in pages {
    path = plate_path(folder, first + at)

    // A name that wasn't listed may still be taken, as on a disk that ignores case.
    if at_stake.has(first + at) {
      still_untouched(path).replace_if_unchanged(path, sealed(page))
    } else {
      io.save_new(path, sealed(page))
    }
  }

  for at, number in at_stake {
    invariant every done in at_stake[..at] {
      done < first + pages.size or was_removed(plate_path(folder, done))
    }

    path = plate_path(folder, number)
    if number >= first + pages.size { still_untouched(path).remove_if_unchanged(path) }
  }
}

spec fn is_plate_from(path: Path, folder: Path, lowest: Int) -> Bool {
  any number: Int {
    number >= lowest and identical(path, plate_path(folder, number))
  }
}

spec fn was_removed(path: Path) -> Bool {
  any Snapshot.remove_if_unchanged(_, removed) returned _ { identical(removed, path) }
}

spec fn was_saved(path: Path, page: Str) -> Bool {
  (any Snapshot.replace_if_unchanged(_, to, file, _) returned _ {
    identical(to, path) and file == sealed(page).bytes
  })
    or any io.save_new(to, file, _) returned _ {
      identical(to, path) and file == sealed(page).bytes
    }
}

// The number of each file that has a plate's name, in the order of their names.
fn listed_plates(folder: Path) -> List<Int> {
  claim if succeeds {
    any io.list_names(listed) returned names {
      identical(listed, folder) and result == names.filter_map(name => plate_number(name))
    }
  }

  io.list_names(folder).filter_map(name => plate_number(name))
}

// Fails at the first of these that isn't an untouched plate.
fn refuse_foreign_files(folder: Path, numbers: [Int]) {
  for number in numbers {
    if not is_sealed(io.read(plate_path(folder, number))) {
      fail ForeignFile { name: plate_name(number) }
    }
  }
}

// The catalog numbers that are on a plate below the first, each with the lowest such plate.
fn repeats_below(folder: Path, existing: [Int], catalogs: [Text], first: Int) -> List<Repeat> {
  // Each of the existing plates below the first is tried.
  claim if succeeds {
    every number in existing {
      if number < first { was_tried(plate_path(folder, number)) }
    }
  }

  // A catalog number is a repeat just when one of them shows it.
  claim if succeeds {
    every repeat in result { catalogs.has(repeat.catalog) and was_found(repeat.catalog) }
  }

  claim if succeeds {
    every catalog in catalogs {
      if was_found(catalog) {
        any repeat in result { repeat.catalog == catalog }
      }
    }
  }

  numbers = existing.sorted()
  var lowest = Map<Text, Int>()
  for at, number in numbers {
    invariant every done in numbers[..at] {
      if done < first { was_tried(plate_path(folder, done)) }
    }

    invariant every catalog: Text { lowest.has(catalog) == was_found(catalog) }

    if number >= first { continue }
    shown = catalogs_at(plate_path(folder, number)) catch io.Error(_) { continue }
    spec earlier = lowest
    for seen, catalog in shown {
      invariant every other: Text {
        lowest.has(other) == (earlier.has(other) or shown[..seen].has(other))
      }

      _ = lowest.get_or_insert(catalog, number)
    }
  }

  catalogs.filter_map(catalog => lowest.get(catalog)
    .map(number => Repeat { catalog, plate_name: plate_name(number) }))
}

spec fn was_tried(path: Path) -> Bool {
  (any catalogs_at(tried) returned _ { identical(tried, path) })
    or any catalogs_at(tried) failed { identical(tried, path) }
}

spec fn was_found(catalog: Str) -> Bool {
  any catalogs_at(_) returned shown { shown.has(catalog) }
}

// Only an untouched plate has any. The kind is checked first, since reading a pipe might never end.
fn catalogs_at(path: Path) -> List<Text> {
  if io.stat(path)?.kind != :file { return [] }
  file = io.read(path)
  if is_sealed(file) { svg.catalogs_in(file.utf8_lossy()) } else { [] }
}

// An editor ignores the folder's lock, so a plate may have changed since the run began.
fn still_untouched(path: Path) -> Snapshot {
  seen = file_changes.snapshot(path)
  if not is_untouched(seen) { fail io.error(path, :changed) }
  seen
}

fn plate_path(folder: Path, number: Int) -> Path { "{folder}/{plate_name(number)}" }

fn plate_name(number: Int) -> Text { "plate-{number.zero_pad(3)}.svg" }

fn plate_number(name: Str) -> Int? {
  number = try name.trim_prefix("plate-").trim_suffix(".svg").to_int()
  if number >= 1 and name == plate_name(number) { number } else { none }
}

// A name gives its plate's number, so no two plates share one.
pub proof fn name_gives_number(number: Int) {
  require 1 <= number <= Int.max_value()
  claim plate_number(plate_name(number)) == number
}

// A plate ends with its own checksum, so that one that was touched up by hand is never lost.
fn seal(page: [u8]) -> Text { "<!-- plates {codec.hex(sha256.sha256(page))} -->\n" }

fn sealed(page: Str) -> Text { page + seal(page) }

fn is_sealed(file: [u8]) -> Bool {
  page_size = file.size - seal("").size
  page_size >= 0 and file.ends_with(seal(file[..page_size]))
}

// A plate that has been moved away meanwhile has nothing to lose either.
fn is_untouched(seen: Snapshot) -> Bool {
  if seen.bytes is some(file) { is_sealed(file) } else { true }
}

expect plate_number("plate-012.svg") == 12
expect plate_number("plate-1000.svg") == 1000

test "only a plate's exact name counts" {
  expect plate_number(each("plate-12.svg", "plate-000.svg", "012", "plate-012.svg.bak")) is none
}
