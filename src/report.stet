// The table that the command prints, with a line for each fragment.
import unicode
import ./finds { Find }

pub fn summary(finds: [Find]) -> Text {
  var rows: List<List<Text>> = [["catalog", "shape", "diameter (mm)", "rim", "note"]]
  for find in finds { rows.push([find.catalog, find.shape] + estimate_cells(find)) }
  unicode.format_table(rows, [:left, :left, :right, :right, :left])
}

fn estimate_cells(find: Find) -> List<Text> {
  match find.verdict {
    :reliable(rim) => [
      "{rim.diameter().round()} ± {rim.diameter_margin().ceil()}",
      "{rim.percent().round()}%",
      "",
    ]
    :doubtful(doubt) => ["-", "-", "section only: {doubt.reason}"]
  }
}
