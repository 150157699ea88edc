// Reads the registrar's CSV file, which has a row for each measured point.
import csv
import unicode
import ./geometry { Point, point }
import ./wall { Wall }

// A kilometer is far beyond any pot, and keeps all the later arithmetic in range.
const max_coordinate_mm = 1_000_000.0

pub data Fragment { catalog: Text, shape: Text, rim: List<Point>, wall: Wall }

pub data Mistake { line: Int, message: Text }
pub data Mistakes { all: List<Mistake> }

type Part = rim | outer | inner

type Coordinate = F64
  where -max_coordinate_mm <= it <= max_coordinate_mm, "must be within 1,000,000 mm of zero"

type Label = Text where is_label(it), "can't be blank or hold control characters"

data Row { catalog: Label, shape: Label, part: Part, x: Coordinate, y: Coordinate }
Row is csv.Csv

// The rows that have been read so far for one catalog number, the first of them on `line`.
data Draft { line: Int, shape: Text, parts: Map<Part, List<Point>> = Map() }

type Sheet {
  drafts: Map<Text, Draft> = Map(),
  shape_spellings: Map<Text, Text> = Map(),
  previous: Row? = none,
}

// Returns one fragment for each catalog number. A file with a mistake is refused whole, since
// skipping a fragment would leave it off the plates.
pub fn parse(text: Str) -> List<Fragment> {
  var fragments = List<Fragment>(), mistakes = List<Mistake>()
  for catalog, draft in read_drafts(text) {
    wall = Wall(draft.points(:outer), draft.points(:inner)) catch flaw {
      mistakes.push(Mistake { line: draft.line, message: "{catalog}: {flaw.message()}" })
      continue
    }

    fragments.push(Fragment { catalog, shape: draft.shape, rim: draft.points(:rim), wall })
  }

  if not mistakes.is_empty() { fail Mistakes { all: mistakes } }
  fragments
}

fn read_drafts(text: Str) -> Map<Text, Draft> {
  var sheet = Sheet {}, mistakes = List<Mistake>()
  {
    var reader = open_reader(text)
    while reader.next() {
      if reader.row.all(cell => cell.is_blank()) { continue }
      sheet.add(decode_row(reader), reader.line) catch mistake { mistakes.push(mistake) }
    }
  } catch csv.ParseError(e) {
    mistakes.push(Mistake { line: e.line, message: "{e.kind.message()}" })
  }

  if not mistakes.is_empty() { fail Mistakes { all: mistakes } }
  if sheet.drafts.is_empty() {
    fail Mistakes { all: [Mistake { line: 1, message: "there are no measurements" }] }
  }

  sheet.drafts
}

fn open_reader(text: Str) -> csv.Reader {
  var reader = csv.named_reader(text, csv.guess_separator(text))
  reader.rename_columns(name => name.trim().lower_ascii())
  columns = csv.column_names<Row>()
  if not columns.all(name => reader.names.has(name)) {
    message = "the first row must name the columns {columns.join(", ")}"
    fail Mistakes { all: [Mistake { line: reader.line, message }] }
  }

  reader
}

fn decode_row(reader: csv.Reader) -> Row {
  has_comma = ["x", "y"].any(column => reader.get(column) is some(cell) and cell.has(','))
  decimal_mark: csv.DecimalMark = if has_comma { :comma } else { :point }
  reader.decode<Row>(csv.RecordOptions { trim_cells: true, decimal_mark }) catch e {
    rule: Text = if e.column == "part" { "must be rim, outer or inner" } else { "{e.message}" }
    fail Mistake { line: e.line, message: "{e.column} {rule}" }
  }
}

fn Sheet.add(edit self, row: Row, line: Int) {
  is_continued = @previous is some(last) and last.catalog == row.catalog and last.part == row.part
  @previous = row

  shape = @shape_spellings.get_or_insert(unicode.name_key(row.shape), row.shape)
  edit draft = @drafts.get_or_insert(row.catalog, Draft { line, shape })
  edit points = draft.parts.get_or_insert(row.part, [])
  points.push(point(row.x, row.y))

  // Without this, two fragments that were given the same number would merge into one.
  if points.size > 1 and not is_continued {
    message = "{row.catalog} already has {row.part.name} points; is its number used twice?"
    fail Mistake { line, message }
  }

  if draft.shape != shape {
    message = "{row.catalog} is {row.shape} here, but {draft.shape} on line {draft.line}"
    fail Mistake { line, message }
  }
}

fn Draft.points(self, part: Part) -> List<Point> { @parts.get(part) else [] }

// SVG can't hold control characters, U+FFFE or U+FFFF, so they'd change a label when it's drawn.
fn is_label(text: Str) -> Bool {
  unicode.display_width(unicode.trim(text)) > 0
    and not text.chars.any(
      c => c is '\0'..='\u{1f}' | '\u{7f}'..='\u{9f}' | '\u{fffe}' | '\u{ffff}'
    )
}
