// What the command prints: an index with a line for each fragment in catalog order, and a warning
// for each vessel that couldn't be joined and each shape that had to be reduced.
import unicode
import ./finds { Find, IndexKey, natural_key }
import ./layout { Plate, Scale }
import ./pooling { Obstacle }
import ./stated { Stated }
import ./vessels { Standing }

const headings: List<Text> = ["catalog", "shape", "plate", "diameter (mm)", "rim", "note"]

// A sherd, and where it is on the plates.
data Entry { key: IndexKey, sherd: read Find, standing: read Standing, plate_number: Int }

// An entry for each sherd, in catalog order.
pub type Index { entries: List<Entry> }

pub fn Index.new(plates: [Plate], first: Size) -> Index {
  // It has a row for each sherd of each figure on the plates, and no others.
  claim is_permutation(rows_for(result.entries), rows_of(plates, first))
  claim every figure in layout.figures_on(plates) {
    every sherd in figure.group.sherds { result.catalogs().has(sherd.catalog) }
  }

  var entries = List<Entry>()
  for at, plate in plates {
    invariant identical(rows_for(entries), rows_of(plates[..at], first))
    invariant every figure in layout.figures_on(plates[..at]) {
      every sherd in figure.group.sherds { has_entry(entries, sherd.catalog) }
    }

    entries.append(entries_on(plate, first + at))
  }

  entries.sort_with((a, b) => a.key < b.key)
  Index { entries }
}

pub fn Index.catalogs(self) -> List<Text> { @entries.map(entry => entry.sherd.catalog) }

pub fn Index.text(self) -> Text {
  // Every cell of every row is in the text, unchanged.
  claim every cells in rows_for(@entries) {
    every cell in cells { result.contains(cell) }
  }

  // The table that's returned has those rows below its headings, and no others.
  claim before tabulated(table_rows) {
    table_rows.size > 0 and identical(table_rows[1..], rows_for(@entries))
  }

  claim last tabulated returned result

  var rows = @entries.map(entry => row(entry.sherd, entry.standing, entry.plate_number))
  rows.insert(0, headings)
  tabulated(rows)
}

fn entries_on(plate: Plate, plate_number: Int) -> List<Entry> {
  claim identical(rows_for(result), rows_on(plate, plate_number))
  claim every cell in plate.cells {
    every sherd in cell.figure.group.sherds { has_entry(result, sherd.catalog) }
  }

  plate.cells.flat_map(cell => {
    group = cell.figure.group
    group.sherds.map(sherd => Entry {
      key: sherd.index_key(),
      sherd,
      standing: group.standing,
      plate_number,
    })
  })
}

// unicode.format_table would leave the direction marks out of a catalog number.
fn tabulated(rows: [List<Text>]) -> Text {
  claim every cells in rows {
    every cell in cells { result.contains(cell) }
  }

  widths = List.filled_by(
    headings.size,
    column => rows.map(cells => unicode.display_width(cells[column])).max() else 0,
  )
  var text = ""
  for cells in rows { text.add(line(cells, widths)) }

  text
}

// The three columns of numbers are aligned on the right.
fn line(cells: [Text], widths: [Int]) -> Text {
  claim every cell in cells { result.contains(cell) }

  [catalog, shape, plate, diameter, share, note] =
    cells else panic("a row has a cell for each heading")
  pads = List.filled_by(cells.size, at => " ".repeat(widths[at] - unicode.display_width(cells[at])))
  labels = "{catalog}{pads[0]}  {shape}{pads[1]}"
  numbers = "{pads[2]}{plate}  {pads[3]}{diameter}  {pads[4]}{share}"
  if note.is_empty() { "{labels}  {numbers}\n" } else { "{labels}  {numbers}  {note}\n" }
}

spec fn has_entry(entries: [Entry], catalog: Str) -> Bool {
  any entry in entries { entry.sherd.catalog == catalog }
}

spec fn rows_for(entries: [Entry]) -> [List<Text>] {
  entries.map(entry => row(entry.sherd, entry.standing, entry.plate_number))
}

// A row for each sherd, with the number of the plate that it's on, counting from `first`.
spec fn rows_of(plates: [Plate], first: Size) -> [List<Text>] {
  last = plates.last() else return []
  rows_of(plates[..plates.size - 1], first) + rows_on(last, first + plates.size - 1)
}

spec fn rows_on(plate: Plate, number: Int) -> [List<Text>] {
  plate.cells.flat_map(cell => {
    cell.figure.group.sherds.map(sherd => row(sherd, cell.figure.group.standing, number))
  })
}

fn row(find: Find, standing: Standing, plate_number: Int) -> List<Text> {
  claim result.size == headings.size
  claim result[0] == find.catalog and result[1] == find.shape and result[2] == "{plate_number}"

  // A doubtful rim that isn't joined is listed with no diameter and no share.
  claim if find.verdict is :doubtful(_) and standing is not :joined(_, _) {
    result[3] == "-" and result[4] == "-"
  }

  (diameter, share): (Text, Text) = match measures(find, standing) {
    some(rim) => ("{rim.diameter} ± {rim.margin}", "{rim.percent}%")
    none => ("-", "-")
  }

  [find.catalog, find.shape, "{plate_number}", diameter, share, note_on(find, standing)]
}

// A joined sherd has its vessel's, and a lone section has none.
fn measures(find: Find, standing: Standing) -> Stated? {
  if standing is :joined(_, pot) {
    return pot.stated_for(find.usable else panic("only usable sherds are joined"))
  }

  if find.verdict is :reliable(rim) { rim.stated() } else { none }
}

fn note_on(find: Find, standing: Standing) -> Text {
  match (standing, find.verdict) {
    (:joined(vessel, _), _) => "vessel {vessel}"
    (:apart(vessel, _), :reliable(_)) => "apart from vessel {vessel}"
    (:apart(vessel, _), :doubtful(doubt)) =>
      "section only: {doubt.reason}; apart from vessel {vessel}"
    (:unrelated, :reliable(_)) => ""
    (:unrelated, :doubtful(doubt)) => "section only: {doubt.reason}"
  }
}

pub fn vessel_warnings(plates: [Plate]) -> List<Text> {
  var obstacles = Map<Text, Obstacle>()
  for plate in plates {
    for cell in plate.cells {
      if cell.figure.group.standing is :apart(vessel, some(obstacle)) {
        obstacles[vessel] = obstacle
      }
    }
  }

  obstacles.entry_list()
    .sorted_by(entry => natural_key(entry.key))
    .map(entry => "vessel {entry.key} is not joined: {entry.value.reason}")
}

pub fn scale_warnings(plates: [Plate], wanted: Scale) -> List<Text> {
  // Each gives the scale of a shape's plate, and a figure of that shape which by itself needs it.
  claim every warning in result {
    any plate in plates {
      any figure in layout.figures_on(plates) {
        figure.shape() == plate.shape
          and layout.needs_scale(figure, wanted, plate.scale)
          and warning
            == "{plate.shape} is drawn at 1:{plate.scale} to fit {figure.catalog()} on the page"
      }
    }
  }

  var found = List<Text>()
  for group in plates.chunks_by(plate => plate.shape) {
    first = group[0]
    if first.scale != wanted {
      catalog = first_to_need(first.scale, group, wanted)
      prove every plate in group { plate.shape == first.shape }
      prove every figure in layout.figures_on(group) { figure.shape() == first.shape }
      prove any figure in layout.figures_on(plates) {
        figure.shape() == first.shape
          and figure.catalog() == catalog
          and layout.needs_scale(figure, wanted, first.scale)
      }

      found.push("{first.shape} is drawn at 1:{first.scale} to fit {catalog} on the page")
    }
  }

  found
}

// The catalog number of the first figure, in the index's order, that by itself gets this scale.
fn first_to_need(scale: Scale, plates: [Plate], wanted: Scale) -> Text {
  claim any figure in layout.figures_on(plates) {
    figure.catalog() == result and figure.scale_alone(wanted) == scale
  }

  leads = plates.flat_map(plate => {
    plate.cells
      .filter(cell => cell.figure.scale_alone(wanted) == scale)
      .map(cell => copy cell.figure.group.lead())
  })

  first =
    leads.min_by(lead => lead.index_key()) else panic("a shape is reduced for one of its figures")
  first.catalog
}
