import random
import ./samples { header, in_vessel, path, vessel_header, wall_rows }

fn mistakes_in(text: Str) -> List<Text> {
  _ = parse(text) catch e {
    return e.all.map(mistake => "{mistake.line}: {mistake.message}")
  }

  []
}

test "a fragment's parts are gathered, even from different places in the file" {
  found = parse(header + "B,jar,rim,1,2\nB,jar,rim,3,4.5\n" + wall_rows("A") + wall_rows("B"))
  expect found.map(fragment => fragment.catalog) == ["B", "A"]
  expect found[0].rim == path([(1, 2), (3, 4.5)])
  expect found[0].wall.surface() == path([(-5, 30), (-5, 0), (0, 0), (0, 30)])
  expect found[1].rim.is_empty()
}

test "catalog numbers are kept as written, and similar ones stay apart" {
  catalogs: List<Text> = ["007", "7", "7.0", "1e3", "a  1", "A 1", "Π-12/β", "=A1", "<&>"]
  found = parse(header + catalogs.map(catalog => wall_rows(catalog)).join(""))
  expect found.map(fragment => fragment.catalog) == catalogs
  expect parse(header + wall_rows(`"12,""b"""`))[0].catalog == `12,"b"`
}

// Each row has the ways to type one letter.
table Letter    | forms: Str {
  i             | "i I ı İ I\u{307} i\u{307}"
  acute_i       | "í Í i\u{301} ı\u{301} İ\u{301}"
  circumflex_i  | "î Î ı\u{302}"
  s             | "s S"
  cedilla_s     | "ş Ş"
  z             | "z Z"
  dotted_z      | "ż Ż z\u{307}"
  upsilon       | "υ Υ"
  acute_upsilon | "ύ Ύ"
}

fn Letter.typed(self) -> Text { each(@forms.words().map(form => copy form)) }

test "two shapes are one just when they have the same letters, however those are typed" {
  (a, b) = (each(Letter.all), each(Letter.all))
  (first, second) = (a.typed().repeat(2) + "k", b.typed().repeat(2) + "K")
  found = parse(header + wall_rows("1", first) + wall_rows("2", second))
  expect found.map(fragment => fragment.shape) == [first, if a == b { first } else { second }]
}

test "a shape keeps its first spelling" {
  found = parse(header + wall_rows("1", "Bowl") + wall_rows("2", "BOWL"))
  expect found.map(fragment => fragment.shape) == ["Bowl", "Bowl"]
}

expect shape_key("Gefäß") == shape_key("GEFÄSS")
expect shape_key("Κύλιξ") != shape_key("ΚΥΛΙΞ")

test "a spreadsheet's export is read" {
  text = "\u{feff}Part;X;Y;Catalog;Shape;Note\r\nouter;0;0;A;jar;sooty\r\nouter;0;30,5;A;jar;\r\n"
    + ";;;;;\r\ninner; -5,250 ;0;A ;jar;\r\ninner;-5.125;30;A;jar;\r\n"
  expect parse(text)[0].wall.surface() == path([(-5.125, 30), (-5.25, 0), (0, 0), (0, 30.5)])
}

test "a catalog number that's used twice is refused" {
  expect mistakes_in(header + wall_rows("A") + wall_rows("A")) == [
    "6: A already has outer points; is its number used twice?",
    "8: A already has inner points; is its number used twice?",
  ]
}

test "every bad row is reported" {
  rows = "A,jar,rim,1,x\nA,jar,rim,1e9,0\n,jar,rim,0,0\nA\u{1},jar,rim,0,0\nA,jar,lip,0,0\n"
    + "A,jar,rim,0,0\nA,cup,rim,0,0\nA,jar,rim,NaN,0\nA,jar\n"
  expect mistakes_in(header + rows) == [
    "2: y must be a number",
    "3: x must be within 1,000,000 mm of zero",
    "4: catalog can't be blank or hold control characters",
    "5: catalog can't be blank or hold control characters",
    "6: part must be rim, outer or inner",
    "8: A is cup here, but jar on line 7",
    "9: x must be within 1,000,000 mm of zero",
    "10: a row has a different number of cells than the header",
  ]
}

expect not is_label("\u{200b}")

test "a missing column or wall is reported" {
  expect mistakes_in(each("", "catalog,shape,x,y\nA,jar,0,0\n"))
    == ["1: the first row must name the columns catalog, shape, part, x, y"]
  expect mistakes_in(header + wall_rows("A") + "B,jar,rim,0,0\n")
    == ["6: B: it needs at least two outer and two inner points"]
}

test "a broken quote is reported, in the first row or a later one" {
  expect mistakes_in(`"` + header).size == 1
  expect mistakes_in(header + wall_rows("A") + `"B,jar,rim,0,0`).size == 1
}

test "ditto marks in a column of notes don't hide a fragment" {
  noted = (header + wall_rows("A") + wall_rows("B")).replace("\n", ",\n")
  expect mistakes_in(noted.replace("-5,30,", `-5,30,"`))
    == ["5: a quoted cell takes in the rows below it; is there a stray quote?"]
}

test "a vessel's name is kept as written, and a blank or missing one is none" {
  cells: List<Text> = [" V1 ", "v1", "007", "", "  ", "\u{a0}", "\u{200b}"]
  rows = List.filled_by(cells.size, at => in_vessel(cells[at], wall_rows("{at}")))
  expect parse(vessel_header + rows.join("")).map(fragment => fragment.vessel)
    == ["V1", "v1", "007", none, none, none, none]
  expect parse(header + wall_rows("A"))[0].vessel is none
}

test "a vessel's name can't hold what a catalog number can't" {
  name = each("\u{1}", "V\u{7f}1", "\u{202e}12")
  expect mistakes_in(vessel_header + "{name},A,jar,rim,0,0\n")
    == ["2: vessel can't hold control characters"]
}

test "every row of a fragment has to give the vessel that its first does" {
  rows = "V1,A,jar,rim,0,0\n,A,jar,rim,1,0\nv1,A,jar,rim,2,0\nV1,A,jar,rim,3,0\n"
    + ",B,jar,rim,0,0\nV2,B,jar,rim,1,0\nV2,C,cup,rim,0,0\n"
  expect mistakes_in(vessel_header + rows) == [
    "3: A is in no vessel here, but in vessel V1 on line 2",
    "4: A is in vessel v1 here, but in vessel V1 on line 2",
    "7: B is in vessel V2 here, but in no vessel on line 6",
  ]
}

test "a vessel has one shape, in capitals or not" {
  rows = "V1,A,jar,rim,0,0\nV1,B,JAR,rim,0,0\nV1,C,cup,rim,0,0\nv1,D,cup,rim,0,0\n"
  expect mistakes_in(vessel_header + rows) == ["4: vessel V1 is cup here, but jar on line 2"]
}

table Number | text: Str {
  seven      | "7"
  padded     | "007"
  lower      | "a1"
  upper      | "A1"
  punctuated | `1,2;"b"`
}

table Separator | character: csv.Separator {
  comma         | ','
  semicolon     | ';'
  tab           | '\t'
}

// A run of rows for one part of one fragment. Its points follow from its place in the file.
data Batch { number: Number, part: Part }

fn batch_points(part: Part, place: Int) -> List<Point> {
  depth = F64(place + 30)
  match part {
    :rim => path([(depth, 0.5), (-1.25, depth)])
    :outer => path([(0, 0), (0, depth)])
    :inner => path([(-5, 0), (-5, depth)])
  }
}

test "batches in any order are read back under their own numbers, and a repeat is refused" (
  chosen: List<(Number, Bool)>,
  seed: u16,
  separator: Separator,
  repeats_one: Bool,
) {
  has_rim = Map.of_pairs(chosen + [(:seven, true)])
  var batches = List<Batch>(), rng = random.new(seed)
  for number, with_rim in has_rim {
    for part in Part.all {
      if with_rim or part is not :rim { batches.push(Batch { number, part }) }
    }
  }

  rng.shuffle(edit batches)
  if repeats_one { batches.push(batches[0]) }

  var file = csv.Writer.for_programs(separator.character)
  file.write_row(["catalog", "shape", "part", "x", "y"])
  for place, batch in batches {
    for p in batch_points(batch.part, place) {
      file.write_row([batch.number.text, batch.number.name, batch.part.name, "{p.x}", "{p.y}"])
    }
  }

  text = file.take_text()
  if repeats_one {
    expect mistakes_in(text).map(mistake => mistake.ends_with("used twice?")) == [true]
    return
  }

  found = parse(text)
  expect found.size == has_rim.size
  for place, batch in batches {
    [fragment] = found.filter(each_one => each_one.catalog == batch.number.text)
      else panic("one fragment has that number")
    points = match batch.part {
      :rim => fragment.rim
      :outer => fragment.wall.outer
      :inner => fragment.wall.inner
    }

    expect points == batch_points(batch.part, place)
    expect fragment.shape == batch.number.name
    expect has_rim.get(batch.number) == not fragment.rim.is_empty()
  }
}

table Note  | text: Str {
  empty     | ""
  plain     | "sooty"
  ditto     | `"`
  quoted    | `"worn, 5"" long"`
  two_lines | "\"burnt on the\nrim, inner face and base, and worn, too\""
}

type Place = Int where 0 <= it <= 5

test "whatever its notes hold, a file gives every point that was typed, or is refused" (
  notes: List<Note>,
  place: Place,
  separator: Separator,
) {
  rim_rows = List.filled_by(notes.size, at => "A,jar,rim,{at},0\n").join("")
  var text = ""
  for at, line in (header + rim_rows + wall_rows("A")).lines() {
    var cells: List<Text> = line.split(',').map(cell => "{cell}")
    cells.insert(place, if 1 <= at <= notes.size { notes[at - 1].text } else { "note" })
    text.add(cells.join("{Char(separator.character)}") + "\n")
  }

  found = parse(text) catch _ {
    expect notes.has(:ditto)
    return
  }

  expect found.map(fragment => fragment.rim)
    == [List.filled_by(notes.size, at => point(F64(at), 0))]
}
