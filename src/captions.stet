// Breaks a figure's caption into lines, and gives the space that they need in whole millimeters.
import unicode
import ./packing { runs }

pub const line_height = 4

// Labels are set in a fixed-width font, with room for a dot between two catalog numbers.
pub const column_width = 2
pub const gap_columns = 3

const min_width = 28
const max_width = 184
const page_columns = max_width / column_width

// Any more lines of numbers than this are set smaller, to leave over half a page for the drawing.
const max_full_lines = 25

// The catalog numbers come first, then any vessel, and last a line for the diameter or the doubt.
pub type Caption {
  pub readonly numbers: List<List<Text>>,
  pub readonly vessel_line: Text?,
  pub readonly width: Width,
}
  // A line that's wider than the page is set smaller, and never cut short.
  claim every line in @numbers { @width >= min(columns_of(line) * column_width, max_width) }
  claim if @vessel_line is some(line) {
    @width >= min(unicode.display_width(line) * column_width, max_width)
  }

pub type Width = Int where min_width <= it <= max_width

pub fn Caption.new(catalogs: [Text], vessel: Str?) -> Caption {
  // Each number is on one line, whole and in its turn.
  claim identical(result.numbers.flat_map(line => line), catalogs)
  claim if catalogs.size == 1 and vessel is none { result.height() == 10 }

  numbers = balanced(catalogs, columns_for(catalogs))
  vessel_line: Text? = vessel.map(name => "vessel {name}")
  widest = max(
    numbers.map(line => columns_of(line)).max() else 0,
    vessel_line.map(line => unicode.display_width(line)) else 0,
  )

  Caption { numbers, vessel_line, width: (widest * column_width).clamp(min_width, max_width) }
}

pub fn Caption.numbers_height(self) -> Int { min(@numbers.size, max_full_lines) * line_height }

// From one line of numbers to the next, in hundredths of a millimeter.
pub fn Caption.pitch(self) -> Int {
  claim result * @numbers.size <= 100 * @numbers_height()
  claim if @numbers.size <= 25 { result == 100 * line_height }

  100 * @numbers_height() / @numbers.size
}

// There's a millimeter to spare above the lines, and one below.
pub fn Caption.height(self) -> Int {
  other_lines = if @vessel_line is none { 1 } else { 2 }
  @numbers_height() + other_lines * line_height + 2
}

pub fn columns_of(line: [Text]) -> Int {
  claim line.is_empty() or result >= line.sum(catalog => unicode.display_width(catalog))

  line.sum(catalog => unicode.display_width(catalog) + gap_columns) - gap_columns
}

// How many columns a line may have. Smaller type gives more of them, as well as more lines.
fn columns_for(catalogs: [Text]) -> Int {
  var columns = page_columns
  while wrapped(catalogs, columns).size * page_columns > max_full_lines * columns {
    columns += columns / 16
  }

  columns
}

// The lines are made as short as they can be without adding to them.
fn balanced(catalogs: [Text], max_columns: Int) -> List<List<Text>> {
  claim identical(result.flat_map(line => line), catalogs)
  claim if catalogs.size == 1 { result.size == 1 }

  var lines = wrapped(catalogs, max_columns)
  if lines.size == 1 or lines.size == catalogs.size { return lines }
  for columns in reverse 1..max_columns {
    shorter = wrapped(catalogs, columns)
    if shorter.size > lines.size { break }
    lines = shorter
  }

  lines
}

// A number that's too long for a line gets one to itself.
fn wrapped(catalogs: [Text], columns: Int) -> List<List<Text>> {
  claim identical(result.flat_map(line => line), catalogs)
  claim if catalogs.size == 1 { result.size == 1 }

  runs(
    catalogs,
    columns + gap_columns,
    catalog => min(unicode.display_width(catalog), columns) + gap_columns,
  )
}
