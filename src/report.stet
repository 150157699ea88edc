// The index that the command prints, with a line for each fragment in catalog order.
import unicode
import ./finds { Find, natural_key }
import ./layout { Plate }

const headings: List<Text> = ["catalog", "shape", "plate", "diameter (mm)", "rim", "note"]

pub fn index(plates: [Plate]) -> Text {
  var rows = List<List<Text>>()
  for at, plate in plates {
    for cell in plate.cells { rows.push(row(cell.figure.find, at + 1)) }
  }

  rows.sort_by(cells => natural_key(cells[0]))
  rows.insert(0, headings)
  unicode.format_table(rows, [:left, :left, :right, :right, :right, :left])
}

fn row(find: Find, plate_number: Int) -> List<Text> {
  estimate: List<Text> = match find.verdict {
    :reliable(rim) => [
      "{rim.diameter().round()} ± {rim.diameter_margin().ceil()}",
      "{rim.percent().round()}%",
      "",
    ]
    :doubtful(doubt) => ["-", "-", "section only: {doubt.reason}"]
  }

  [find.catalog, find.shape, "{plate_number}"] + estimate
}
