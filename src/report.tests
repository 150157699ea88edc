import ./fragments
import ./samples { Sherd, arc, csv_of, cylinder, header, quoted, wall_rows }
import ./svg

fn plates_of(sherds: [Sherd]) -> List<Plate> {
  layout.arrange(finds.examine(fragments.parse(csv_of(sherds))), 3)
}

// The index's line for a fragment with this number, or none if the number is refused.
fn listed(catalog: Str) -> Text? {
  measured = fragments.parse(header + wall_rows(quoted(catalog))) catch _ { return none }

  Index(layout.arrange(finds.examine(measured), 3), 1).text().lines()[1]
}

test "a catalog number with any character in it is listed as it was written, or refused" {
  (first, end) = each((0, 0x800), (0x2000, 0x2100), (0xfe00, 0x10000))
  for code in first..end {
    c = Char.of(u32(code)) else panic("these are all characters")
    line = listed("1{c}2") else continue
    expect line.starts_with("1{c}2 ")
  }
}

test "a number in any script is accepted, but not one that would be shown in another order" {
  expect listed(each("Π-12", "ب١٢", "ב\u{200f}12", "陶12")) is not none
  expect listed(each("\u{202e}12", "1\u{2028}2", "\u{2067}1-2\u{2069}")) is none
}

test "a direction mark stays in its catalog number" {
  expect listed("ב\u{200f}12-3")?.starts_with("ב\u{200f}12-3 ") == true
}

test "the columns line up, whatever the width of a character" {
  measured =
    fragments.parse(header + wall_rows("陶陶陶陶1") + wall_rows("e\u{301}\u{200e}2", "Πίθοι A"))
  expect Index(layout.arrange(finds.examine(measured), 3), 1).text().lines() == [
    "catalog    shape    plate  diameter (mm)  rim  note",
    "e\u{301}\u{200e}2         Πίθοι A      2              -    -  section only: too few rim points",
    "陶陶陶陶1  jar          1              -    -  section only: too few rim points",
  ]
}

test "a caption gives the same diameter and share as the index" {
  for quarters in 400..800 {
    // Some shares are halfway between two percents, as some diameters are between millimeters.
    rim = arc(F64(quarters) / 8, 1.8 * F64(50 + quarters % 7))
    plates = plates_of([Sherd { catalog: "1", rim }])
    [_, _, _, mm, _, _, share] =
      Index(plates, 1).text().lines()[1].words().list() else panic("it's reliable")
    expect svg.render(plates[0], 1).contains(">Ø {mm[..2]}.{mm[2..]} cm · {share}<")
  }
}

test "joining doesn't change the order of numbers that sort alike" {
  plates = plates_of([
    Sherd { catalog: "07", vessel: "V", rim: arc(100, 22) },
    Sherd { catalog: "7", vessel: "V", rim: arc(100, 90) },
    Sherd { catalog: "007", vessel: "V", rim: arc(100, 90), depth: 40 },
  ])
  expect Index(plates, 1).text().lines()[1..].map(line => line.cut(' ').0) == ["7", "007", "07"]
  expect plates[0].cells[0].figure.caption.numbers == [["007", "7", "07"]]
}

test "no share is over 100%, even if a sherd is joined to a complete rim" {
  round = arc(100, 315, 8)
  plates = plates_of([
    Sherd { catalog: "1", vessel: "V", rim: round + [round[0]] },
    Sherd { catalog: "2", vessel: "V", rim: arc(85, 19) },
  ])
  expect Index(plates, 1).text().lines()[1].ends_with(" 100%  vessel V")
  expect svg.render(plates[0], 1).contains("· 100%<")
}

type Shape = bowl | jar
type Prefix = upper | lower | padded
type Number = Int where 8 <= it <= 12
type Length = Int where 1 <= it <= 2500
type Wanted = Int where 1 <= it <= 9

data Pot {
  prefix: Prefix,
  number: Number,
  shape: Shape,
  width: Length,
  depth: Length,
  is_lone: Bool,
}

// B9, b9 and B09 are different numbers that sort alike.
fn Pot.catalog(self) -> Text {
  match @prefix {
    :upper => "B{@number}"
    :lower => "b{@number}"
    :padded => "B0{@number}"
  }
}

fn Pot.diameter(self) -> Int { 200 + @width }

fn Pot.scale_alone(self, wanted: Int) -> Int {
  [wanted, 2, 3, 4, 5, 6, 8, 10, 15].first_where(scale => {
    scale >= wanted and @depth <= 227 * scale and (@is_lone or @diameter() <= 184 * scale)
  }) else panic("each of these pots fits at 1:15")
}

test "each reduced shape has one warning, for the first in the index that needs its scale" (
  drawn: List<Pot>,
  wanted: Wanted,
) {
  pots = Map.of(drawn, pot => (pot.catalog(), pot))
  found = pots.map((catalog, pot) => {
    cylinder(catalog, pot.shape.name, pot.diameter(), pot.depth, if pot.is_lone { 5 } else { 90 })
  })

  plates = layout.arrange(found, wanted)
  in_order = Index(plates, 1).text().lines()[1..].map(line => copy pots[line.cut(' ').0])
  var expected = List<Text>()
  for shape in Shape.all {
    of_shape = in_order.filter(pot => pot.shape == shape)
    scale = of_shape.map(pot => pot.scale_alone(wanted)).max() else continue
    if scale > wanted
        and of_shape.first_where(pot => pot.scale_alone(wanted) == scale) is some(pot) {
      expected.push("{shape.name} is drawn at 1:{scale} to fit {pot.catalog()} on the page")
    }
  }

  expect scale_warnings(plates, wanted) == expected
}
