import ./samples { header, path, wall_rows }

fn mistakes_in(text: Str) -> List<Text> {
  _ = parse(text) catch e {
    return e.all.map(mistake => "{mistake.line}: {mistake.message}")
  }

  []
}

test "a fragment's parts are gathered, even from different places in the file" {
  found = parse(header + "B,jar,rim,1,2\nB,jar,rim,3,4.5\n" + wall_rows("A") + wall_rows("B"))
  expect found.map(fragment => fragment.catalog) == ["B", "A"]
  expect found[0].rim == path([(1, 2), (3, 4.5)])
  expect found[0].wall.surface() == path([(-5, 30), (-5, 0), (0, 0), (0, 30)])
  expect found[1].rim.is_empty()
}

test "catalog numbers are kept as written, and similar ones stay apart" {
  catalogs: List<Text> = ["007", "7", "7.0", "1e3", "a  1", "A 1", "Π-12/β", "=A1", "<&>"]
  found = parse(header + catalogs.map(catalog => wall_rows(catalog)).join(""))
  expect found.map(fragment => fragment.catalog) == catalogs
  expect parse(header + wall_rows(`"12,""b"""`))[0].catalog == `12,"b"`
}

test "a shape keeps its first spelling" {
  found = parse(header + wall_rows("1", "Bowl") + wall_rows("2", "BOWL"))
  expect found.map(fragment => fragment.shape) == ["Bowl", "Bowl"]
}

test "a spreadsheet's export is read" {
  text = "\u{feff}Part;X;Y;Catalog;Shape;Note\r\nouter;0;0;A;jar;sooty\r\nouter;0;30,5;A;jar;\r\n"
    + ";;;;;\r\ninner; -5,250 ;0;A ;jar;\r\ninner;-5.125;30;A;jar;\r\n"
  expect parse(text)[0].wall.surface() == path([(-5.125, 30), (-5.25, 0), (0, 0), (0, 30.5)])
}

test "a catalog number that's used twice is refused" {
  expect mistakes_in(header + wall_rows("A") + wall_rows("A")) == [
    "6: A already has outer points; is its number used twice?",
    "8: A already has inner points; is its number used twice?",
  ]
}

test "every bad row is reported" {
  rows = "A,jar,rim,1,x\nA,jar,rim,1e9,0\n,jar,rim,0,0\nA\u{1},jar,rim,0,0\nA,jar,lip,0,0\n"
    + "A,jar,rim,0,0\nA,cup,rim,0,0\nA,jar,rim,NaN,0\nA,jar\n"
  expect mistakes_in(header + rows) == [
    "2: y must be a number",
    "3: x must be within 1,000,000 mm of zero",
    "4: catalog can't be blank or hold control characters",
    "5: catalog can't be blank or hold control characters",
    "6: part must be rim, outer or inner",
    "8: A is cup here, but jar on line 7",
    "9: x must be within 1,000,000 mm of zero",
    "10: a row has a different number of cells than the header",
  ]
}

expect not is_label("\u{200b}")

test "a missing column or wall is reported" {
  expect mistakes_in(each("", "catalog,shape,x,y\nA,jar,0,0\n"))
    == ["1: the first row must name the columns catalog, shape, part, x, y"]
  expect mistakes_in(header + wall_rows("A") + "B,jar,rim,0,0\n")
    == ["6: B: it needs at least two outer and two inner points"]
}
