// Reads the registrar's CSV file, which has a row for each measured point.
import csv
import unicode
import ./geometry { Point, point }
import ./wall { Wall }

// A kilometer is far beyond any pot, and keeps all the later arithmetic in range.
const max_coordinate_mm = 1_000_000.0

const cell_ends = ascii_set(",;\t|\n")
const cell_padding = ascii_set(" \t")

pub data Fragment { catalog: Text, vessel: Text?, shape: Text, rim: List<Point>, wall: Wall }

pub data Mistake { line: Int, message: Text }
pub data Mistakes { all: List<Mistake> }

type Part = rim | outer | inner

type Coordinate = F64
  where -max_coordinate_mm <= it <= max_coordinate_mm, "must be within 1,000,000 mm of zero"

type Label = Text where is_label(it), "can't be blank or hold control characters"

data Row {
  catalog: Label,
  vessel: Text? = none,
  shape: Label,
  part: Part,
  x: Coordinate,
  y: Coordinate,
}

// The vessel is read by hand, since a column that's allowed to be missing slows down every row.
Row is csv.Csv { skip vessel }

// The rows that have been read so far for one catalog number, the first of them on `line`.
data Draft { line: Int, vessel: Text?, shape: Text, parts: Map<Part, List<Point>> = Map() }

// The first row that named a vessel.
data FirstMention { line: Int, shape: Text }

// The first spelling of each shape, under its `shape_key`.
type Spellings { by_key: Map<Text, Text> = Map() }
  claim every key, spelling in @by_key { shape_key(spelling) == key }

type Sheet {
  drafts: Map<Text, Draft> = Map(),
  spellings: Spellings = Spellings {},
  vessels: Map<Text, FirstMention> = Map(),
  batch_start: Row? = none,  // the first of the latest run of rows for one part of one fragment
  rows: ProofOnly<List<Row>> = proof_only([]),
}
  claim are_drafts_of(@drafts, @rows)

// Returns one fragment for each catalog number. A file with a mistake is refused whole, since
// skipping a fragment would leave it off the plates.
pub fn parse(text: Str) -> List<Fragment> {
  // The drafts are read from all that follows the text's first row.
  claim before read_drafts(reader) {
    any csv.named_reader(source, _, _) returned opened {
      source == text and reader.remaining() == opened.remaining()
    }
  }

  claim if succeeds { read_drafts returned _ }
  claim if succeeds { result.all_distinct(fragment => fragment.catalog) }
  claim if succeeds { has_one_shape_per_vessel(result) }
  claim if succeeds {
    every row in decoded_rows() {
      any fragment in result { fragment.catalog == row.catalog }
    }
  }

  claim if succeeds {
    every fragment in result { is_made_of(fragment, decoded_rows()) }
  }

  reader = open_reader(text) catch csv.ParseError(e) { fail Mistakes { all: [mistake_of(e)] } }
  drafts = read_drafts(reader)
  var fragments = List<Fragment>(), mistakes = List<Mistake>()
  for catalog, draft in drafts {
    invariant every fragment in fragments { not _rest.has(fragment.catalog) }
    invariant every fragment in fragments {
      drafts.get(fragment.catalog) is some(source)
        and fragment.vessel == source.vessel
        and fragment.shape == source.shape
    }

    invariant if mistakes.is_empty() {
      every done, _ in drafts {
        _rest.has(done) or any fragment in fragments { fragment.catalog == done }
      }
    }

    wall = Wall(draft.points(:outer), draft.points(:inner)) catch flaw {
      mistakes.push(Mistake { line: draft.line, message: "{catalog}: {flaw.message()}" })
      continue
    }

    fragments.push(Fragment {
      catalog,
      vessel: draft.vessel,
      shape: draft.shape,
      rim: draft.points(:rim),
      wall,
    })
  }

  if not mistakes.is_empty() { fail Mistakes { all: mistakes } }
  fragments
}

fn read_drafts(take reader: csv.Reader) -> Map<Text, Draft> {
  claim if succeeds { are_drafts_of(result, decoded_rows()) }
  claim if succeeds { have_their_labels(result, decoded_rows()) }
  claim if succeeds {
    every _, a in result {
      every _, b in result {
        if a.vessel is not none and a.vessel == b.vessel { a.shape == b.shape }
      }
    }
  }

  // The file was read to its end, and every row that isn't blank was accepted.
  claim if succeeds { last csv.Reader.next returned false and no_row_was_skipped() }
  claim if succeeds { decode_row never failed and Sheet.add never failed }

  var sheet = Sheet {}, mistakes = List<Mistake>()
  loop {
    invariant identical(sheet.rows, decoded_rows())
    invariant if mistakes.is_empty() { decode_row never failed and Sheet.add never failed }
    invariant if mistakes.is_empty() { no_row_was_skipped() }
    invariant if mistakes.is_empty() { have_their_labels(sheet.drafts, sheet.rows) }
    invariant if mistakes.is_empty() { have_their_vessels_shapes(sheet.drafts, sheet.vessels) }

    has_row = reader.next() catch e {
      mistakes.push(mistake_of(e))
      break
    }

    if not has_row { break }
    if reader.row.all(cell => cell.is_blank()) { continue }
    sheet.add(decode_row(reader), reader.line) catch mistake { mistakes.push(mistake) }
  }

  if not mistakes.is_empty() { fail Mistakes { all: mistakes } }
  if sheet.drafts.is_empty() {
    fail Mistakes { all: [Mistake { line: 1, message: "there are no measurements" }] }
  }

  sheet.drafts
}

fn open_reader(text: Str) -> csv.Reader {
  var reader = csv.named_reader(text, csv.guess_separator(text))
  reader.rename_columns(name => name.trim().lower_ascii())
  columns = csv.column_names<Row>()
  if not columns.all(name => reader.names.has(name)) {
    message = "the first row must name the columns {columns.join(", ")}"
    fail Mistakes { all: [Mistake { line: reader.line, message }] }
  }

  reader
}

fn mistake_of(e: csv.ParseError) -> Mistake {
  Mistake { line: e.line, message: "{e.kind.message()}" }
}

fn decode_row(reader: csv.Reader) -> Row {
  check_quotes(reader)
  options = csv.RecordOptions { trim_cells: true, decimal_mark: decimal_mark_in(reader) }
  var row = reader.decode<Row>(options) catch e {
    rule: Text = if e.column == "part" { "must be rim, outer or inner" } else { "{e.message}" }
    fail Mistake { line: e.line, message: "{e.column} {rule}" }
  }

  row.vessel = vessel_in(reader)
  row
}

fn decimal_mark_in(reader: csv.Reader) -> csv.DecimalMark {
  has_comma = ["x", "y"].any(column => reader.get(column) is some(cell) and cell.has(','))
  if has_comma { :comma } else { :point }
}

// Unlike the other labels, a vessel's name may be blank, and its column may be missing.
fn vessel_in(reader: csv.Reader) -> Text? {
  name = (try reader.get("vessel")).trim_chars(cell_padding)
  if shows_nothing(name) { return none }
  if has_controls(name) {
    fail Mistake { line: reader.line, message: "vessel can't hold control characters" }
  }

  name
}

fn check_quotes(reader: csv.Reader) {
  if reader.row.any(cell => holds_a_row(cell, reader.row.size)) {
    message = "a quoted cell takes in the rows below it; is there a stray quote?"
    fail Mistake { line: reader.line, message }
  }
}

// Two stray quotes, such as ditto marks, make one valid cell of the rows between them. Unlike a
// note of several lines, that has a whole row's separators, and a part's name between two of them.
fn holds_a_row(cell: Str, columns: Int) -> Bool {
  if not cell.has('\n') { return false }
  pieces = cell.split_in(cell_ends).list()
  pieces.size > columns and pieces.any(piece => Part.from_name(piece.trim()) is not none)
}

// A row is recorded even if it's then refused, since the later rows are checked against it too.
fn Sheet.add(edit self, row: Row, line: Int) {
  claim identical(@rows, old @rows + [row])
  claim if succeeds and have_their_labels(old @drafts, old @rows) {
    have_their_labels(@drafts, @rows)
  }

  claim if succeeds and have_their_vessels_shapes(old @drafts, old @vessels) {
    have_their_vessels_shapes(@drafts, @vessels)
  }

  shape = @spellings.settle(row.shape)
  is_second_batch = @record(row, shape, line)

  // Without this, two fragments that were given the same number would merge into one.
  if is_second_batch {
    message = "{row.catalog} already has {row.part.name} points; is its number used twice?"
    fail Mistake { line, message }
  }

  draft = @drafts[row.catalog]
  check_same_shape(draft, row, shape, line)
  check_same_vessel(draft, row, line)
  check_vessels_shape(edit @vessels, row, shape, line)
}

// Adds the row's point to its fragment, and returns whether it starts a second batch for that part.
fn Sheet.record(edit self, row: Row, shape: Str, line: Int) -> Bool {
  claim identical(@rows, old @rows + [row]) and identical(@vessels, old @vessels)
  claim @drafts.has(row.catalog)

  // No draft that was there has its labels changed.
  claim every catalog, was in old @drafts {
    @drafts.get(catalog) is some(draft) and draft.vessel == was.vessel and draft.shape == was.shape
  }

  claim every catalog, _ in @drafts { catalog == row.catalog or (old @drafts).has(catalog) }

  is_continued =
    @batch_start is some(start) and start.catalog == row.catalog and start.part == row.part
  if not is_continued { @batch_start = row }
  @rows = proof_only(@rows + [row])

  edit draft = @drafts.get_or_insert(row.catalog, Draft { line, vessel: row.vessel, shape })
  edit points = draft.parts.get_or_insert(row.part, [])
  points.push(point(row.x, row.y))
  points.size > 1 and not is_continued
}

fn check_same_shape(draft: Draft, row: Row, shape: Str, line: Int) {
  if draft.shape != shape {
    message = "{row.catalog} is {row.shape} here, but {draft.shape} on line {draft.line}"
    fail Mistake { line, message }
  }
}

fn check_same_vessel(draft: Draft, row: Row, line: Int) {
  if draft.vessel != row.vessel {
    (here, there) = (membership(row.vessel), membership(draft.vessel))
    message = "{row.catalog} is {here} here, but {there} on line {draft.line}"
    fail Mistake { line, message }
  }
}

fn check_vessels_shape(edit vessels: Map<Text, FirstMention>, row: Row, shape: Str, line: Int) {
  name = row.vessel else return
  first = vessels.get_or_insert(name, FirstMention { line, shape })
  if first.shape != shape {
    message = "vessel {name} is {row.shape} here, but {first.shape} on line {first.line}"
    fail Mistake { line, message }
  }
}

fn Spellings.settle(edit self, typed: Str) -> Text {
  claim is_same_shape(result, typed)

  @by_key.get_or_insert(shape_key(typed), typed)
}

// Turkish pairs i with İ and ı with I, so all four are one letter. A name's key has İ as an i with
// a combining dot.
fn shape_key(shape: Str) -> Text {
  key = unicode.name_key(shape)
  if key.is_ascii() { key } else { unicode.nfd(key).replace("ı", "i").replace("i\u{307}", "i") }
}

fn membership(vessel: Text?) -> Text {
  if vessel is some(name) { "in vessel {name}" } else { "in no vessel" }
}

fn Draft.points(self, part: Part) -> List<Point> { @parts.get(part) else [] }

fn is_label(text: Str) -> Bool { not shows_nothing(text) and not has_controls(text) }

// It has only spaces of any kind, and invisible marks. A control character has no width either, but
// it's a mistake to report, and mustn't pass for a blank.
fn shows_nothing(text: Str) -> Bool {
  trimmed = unicode.trim(text)
  unicode.display_width(trimmed) == 0 and not has_controls(trimmed)
}

// SVG can't hold control characters, U+FFFE or U+FFFF, so they'd change a label when it's drawn.
// The index can't show line separators, or the controls that would put a number in another order.
fn has_controls(text: Str) -> Bool {
  text.chars.any(c => c is '\0'..='\u{1f}' | '\u{7f}'..='\u{9f}' | '\u{fffe}' | '\u{ffff}')
    or text.chars.any(c => c is '\u{2028}'..='\u{202e}' | '\u{2066}'..='\u{2069}')
}

// The rows that have been decoded so far, in the file's order.
spec fn decoded_rows() -> [Row] { decode_row.calls.filter_map(call => call.result) }

spec fn no_row_was_skipped() -> Bool {
  after csv.Reader.next(reader) returned true {
    reader.row.all(cell => cell.is_blank())
      or any decode_row(decoded) returned _ { identical(decoded, reader) }
  }
}

// The fragment has the number, vessel and shape of its rows, and all of their points and no others.
spec fn is_made_of(fragment: Fragment, rows: [Row]) -> Bool {
  (any row in rows { row.catalog == fragment.catalog })
    and (every row in rows {
      if row.catalog == fragment.catalog {
        fragment.vessel == row.vessel and is_same_shape(fragment.shape, row.shape)
      }
    })
    and identical(fragment.rim, points_in(rows, fragment.catalog, :rim))
    and any Wall.new(outer, inner) returned wall {
      identical(wall, fragment.wall)
        and identical(outer, points_in(rows, fragment.catalog, :outer))
        and identical(inner, points_in(rows, fragment.catalog, :inner))
    }
}

// There's a draft for each catalog number in the rows and for no other, with just its own points.
spec fn are_drafts_of(drafts: Map<Text, Draft>, rows: [Row]) -> Bool {
  (every row in rows { drafts.has(row.catalog) }) and every catalog, draft in drafts {
    (any row in rows { row.catalog == catalog }) and every part: Part {
      identical(draft.points(part), points_in(rows, catalog, part))
    }
  }
}

spec fn have_their_labels(drafts: Map<Text, Draft>, rows: [Row]) -> Bool {
  every row in rows {
    drafts.get(row.catalog) is some(draft)
      and draft.vessel == row.vessel
      and is_same_shape(draft.shape, row.shape)
  }
}

spec fn have_their_vessels_shapes(
  drafts: Map<Text, Draft>,
  vessels: Map<Text, FirstMention>,
) -> Bool {
  every _, draft in drafts {
    if draft.vessel is some(name) {
      vessels.get(name) is some(first) and first.shape == draft.shape
    }
  }
}

pub spec fn has_one_shape_per_vessel(fragments: [Fragment]) -> Bool {
  every a in fragments {
    every b in fragments {
      if a.vessel is not none and a.vessel == b.vessel { a.shape == b.shape }
    }
  }
}

spec fn is_same_shape(a: Str, b: Str) -> Bool { shape_key(a) == shape_key(b) }

spec fn points_in(rows: [Row], catalog: Str, part: Part) -> [Point] {
  rows.filter(row => row.catalog == catalog and row.part == part).map(row => point(row.x, row.y))
}
