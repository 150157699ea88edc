import ./samples { cylinder }
import ./finds { Find }

fn plate_of(find: Find, scale: Scale) -> Text { render(layout.arrange([find], scale)[0], 7) }

test "a pot is drawn at the plate's scale, with its mirrored outline dashed" {
  page = plate_of(cylinder("A1", "jar", 200, 40), 4)
  expect page.contains(`class="section" points="-23.75,10.00 -23.75,0.00 -25.00,0.00 -25.00,10.00"`)
  expect page.contains(`stroke-dasharray="1.50 0.75" points="25.00,0.00 25.00,10.00"`)
  expect page.count("<polyline") == page.count("stroke-dasharray")
  expect page.contains(each(">1:4<", ">Plate 7<", ">jar<", ">Ø 20.0 cm · 25%<"))
}

test "a lone section has no other line and no diameter" {
  page = plate_of(cylinder("A1", "jar", 200, 40, degrees: 9), 4)
  expect page.count("<poly") == 1
  expect page.contains(">rim too short<") and not page.contains("Ø 2")
}

test "markup in a label is shown as text" {
  page = plate_of(cylinder("<b>&  1", "</svg>", 200, 40), 4)
  expect page.count(">&lt;b&gt;&amp;  1<") == 1
  expect page.count("</svg>") == 1
}

test "a catalog number is set small enough for the page, however long it is" {
  (length, size) = each((1, "3.28"), (92, "3.28"), (93, "3.24"), (4600, "0.06"), (20_000, "0.01"))
  page = plate_of(cylinder("7".repeat(length), "jar", 200, 40), 4)
  expect page.contains(`font-weight="bold" font-size="` + size)
  expect page.contains(">{"7".repeat(length)}<")
}

test "a line that's shorter than a dash still has gaps" {
  line = Line { role: :outline, points: [point(0, 0), point(0, 6)] }
  expect dashed(line, 10).text().contains(`stroke-dasharray="0.20 0.10"`)
}

test "the shortest dashes and gaps don't round to zero" {
  line = Line { role: each(drawing.Role.all), points: [point(0, 0), point(0, each(0.0, 0.1))] }
  expect dashed(line, 100).text().contains(`stroke-dasharray="0.02 0.01"`)
}

test "the zigzag of a dense scan doesn't close the gaps between dashes" {
  points = List.filled_by(3001, at => point(F64(at % 2) * 0.2, F64(at) / 100))
  drawn = dashed(Line { role: :outline, points }, 3)
  expect drawn.text().count(",") < 40
  expect drawn.text().contains(`"0.00,0.00 `) and drawn.text().contains(` 0.00,10.00"`)
}

expect [1, 2, 4, 5, 10, 25].map(scale => scale_bar_cm(scale)) == [5, 10, 10, 25, 50, 100]
