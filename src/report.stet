// The index that the command prints, with a line for each fragment in catalog order.
import unicode
import ./finds { Find, natural_key }
import ./layout { Plate }

const headings: List<Text> = ["catalog", "shape", "plate", "diameter (mm)", "rim", "note"]

pub fn index(plates: [Plate]) -> Text {
  // Every cell of every row is in the text, unchanged.
  claim every cells in rows_of(plates) {
    every cell in cells { result.contains(cell) }
  }

  // The table that's returned has a row for each figure on the plates, and no others.
  claim before unicode.format_table(table_rows, _) {
    table_rows.size > 0 and is_permutation(table_rows[1..], rows_of(plates))
  }

  claim last unicode.format_table returned result

  var rows = List<List<Text>>()
  for at, plate in plates {
    invariant identical(rows, rows_of(plates[..at]))

    rows.append(plate.cells.map(cell => row(cell.figure.find, at + 1)))
  }

  rows.sort_by(cells => natural_key(cells[0]))
  rows.insert(0, headings)
  unicode.format_table(rows, [:left, :left, :right, :right, :right, :left])
}

// A row for each cell, with the number of the plate that it's on.
spec fn rows_of(plates: [Plate]) -> [List<Text>] {
  last = plates.last() else return []
  rows_of(plates[..plates.size - 1]) + last.cells.map(cell => row(cell.figure.find, plates.size))
}

fn row(find: Find, plate_number: Int) -> List<Text> {
  claim result.size == headings.size
  claim result[0] == find.catalog and result[1] == find.shape and result[2] == "{plate_number}"

  // A doubtful rim is listed with no diameter and no share.
  claim if find.verdict is :doubtful(_) { result[3] == "-" and result[4] == "-" }

  estimate: List<Text> = match find.verdict {
    :reliable(rim) => [
      "{rim.diameter().round()} ± {rim.diameter_margin().ceil()}",
      "{rim.percent().round()}%",
      "",
    ]
    :doubtful(doubt) => ["-", "-", "section only: {doubt.reason}"]
  }

  [find.catalog, find.shape, "{plate_number}"] + estimate
}
