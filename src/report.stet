// What the command prints: an index with a line for each fragment in catalog order, and a warning
// for each shape that had to be reduced.
import unicode
import ./finds { Find, natural_key }
import ./layout { Plate, Scale }

const headings: List<Text> = ["catalog", "shape", "plate", "diameter (mm)", "rim", "note"]

pub fn index(plates: [Plate]) -> Text {
  // Every cell of every row is in the text, unchanged.
  claim every cells in rows_of(plates) {
    every cell in cells { result.contains(cell) }
  }

  // The table that's returned has a row for each figure on the plates, and no others.
  claim before tabulated(table_rows) {
    table_rows.size > 0 and is_permutation(table_rows[1..], rows_of(plates))
  }

  claim last tabulated returned result

  var rows = List<List<Text>>()
  for at, plate in plates {
    invariant identical(rows, rows_of(plates[..at]))

    rows.append(plate.cells.map(cell => row(cell.figure.find, at + 1)))
  }

  rows.sort_by(cells => natural_key(cells[0]))
  rows.insert(0, headings)
  tabulated(rows)
}

// unicode.format_table would leave the direction marks out of a catalog number.
fn tabulated(rows: [List<Text>]) -> Text {
  claim every cells in rows {
    every cell in cells { result.contains(cell) }
  }

  widths = List.filled_by(
    headings.size,
    column => rows.map(cells => unicode.display_width(cells[column])).max() else 0,
  )
  var text = ""
  for cells in rows { text.add(line(cells, widths)) }

  text
}

// The three columns of numbers are aligned on the right.
fn line(cells: [Text], widths: [Int]) -> Text {
  claim every cell in cells { result.contains(cell) }

  [catalog, shape, plate, diameter, share, note] =
    cells else panic("a row has a cell for each heading")
  pads = List.filled_by(cells.size, at => " ".repeat(widths[at] - unicode.display_width(cells[at])))
  labels = "{catalog}{pads[0]}  {shape}{pads[1]}"
  numbers = "{pads[2]}{plate}  {pads[3]}{diameter}  {pads[4]}{share}"
  if note.is_empty() { "{labels}  {numbers}\n" } else { "{labels}  {numbers}  {note}\n" }
}

// A row for each cell, with the number of the plate that it's on.
spec fn rows_of(plates: [Plate]) -> [List<Text>] {
  last = plates.last() else return []
  rows_of(plates[..plates.size - 1]) + last.cells.map(cell => row(cell.figure.find, plates.size))
}

fn row(find: Find, plate_number: Int) -> List<Text> {
  claim result.size == headings.size
  claim result[0] == find.catalog and result[1] == find.shape and result[2] == "{plate_number}"

  // A doubtful rim is listed with no diameter and no share.
  claim if find.verdict is :doubtful(_) { result[3] == "-" and result[4] == "-" }

  estimate: List<Text> = match find.verdict {
    :reliable(rim) => [
      "{rim.stated_diameter()} ± {rim.diameter_margin().ceil()}",
      "{rim.percent().round()}%",
      "",
    ]
    :doubtful(doubt) => ["-", "-", "section only: {doubt.reason}"]
  }

  [find.catalog, find.shape, "{plate_number}"] + estimate
}

pub fn warnings(plates: [Plate], wanted: Scale) -> List<Text> {
  // Each gives the scale of a shape's plate, and a fragment of that shape which by itself needs it.
  claim every warning in result {
    any plate in plates {
      any figure in layout.figures_on(plates) {
        figure.find.shape == plate.shape
          and layout.needs_scale(figure.drawing, wanted, plate.scale)
          and warning
            == "{plate.shape} is drawn at 1:{plate.scale} to fit {figure.find.catalog} on the page"
      }
    }
  }

  var found = List<Text>()
  for group in plates.chunks_by(plate => plate.shape) {
    first = group[0]
    if first.scale != wanted {
      catalog = first_to_need(first.scale, group, wanted)
      found.push("{first.shape} is drawn at 1:{first.scale} to fit {catalog} on the page")
    }
  }

  found
}

// The catalog number of the first fragment, in the index's order, that by itself gets this scale.
fn first_to_need(scale: Scale, plates: [Plate], wanted: Scale) -> Text {
  claim any figure in layout.figures_on(plates) {
    figure.find.catalog == result and figure.scale_alone(wanted) == scale
  }

  catalogs = plates.flat_map(plate => {
    plate.cells
      .filter(cell => cell.figure.scale_alone(wanted) == scale)
      .map(cell => cell.figure.find.catalog)
  })

  catalogs.min_by(catalog => natural_key(catalog))
    else panic("a shape is reduced for one of its fragments")
}
