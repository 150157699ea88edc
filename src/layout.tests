import ./samples { cylinder, in_order, path, sherd_of }
import ./wall { Wall }

fn contents(plates: [Plate]) -> List<Text> {
  plates.map(plate => {
    catalogs = plate.cells.map(cell => cell.figure.catalog()).join(" ")
    "{plate.shape} 1:{plate.scale} {catalogs}"
  })
}

test "each shape gets its own plates, with its lone sections last" {
  finds = [
    cylinder("1", "jar", 100, 30, degrees: 5),
    cylinder("2", "bowl", 200, 30),
    cylinder("3", "jar", 100, 30),
  ]
  expect contents(arrange(finds, 3)) == ["bowl 1:3 2", "jar 1:3 3 1"]
  expect arrange([], 3).is_empty()
}

test "a full plate spills onto the next" {
  finds = List.filled_by(5, at => cylinder("{at}", "jar", 89, 105))
  expect contents(arrange(finds, 1)) == ["jar 1:1 0 1 2 3", "jar 1:1 4"]
}

test "a pot that's too large reduces its own shape, to a customary scale" {
  (diameter, depth, scale) =
    each((552, 30, 3), (553, 30, 4), (100, 682, 4), (1200, 30, 8), (1900, 30, 15))
  finds = [
    cylinder("1", "cup", 80, 30),
    cylinder("2", "vat", diameter, depth),
    cylinder("3", "vat", 80, 30),
  ]
  expect contents(arrange(finds, 3)) == ["cup 1:3 1", "vat 1:{scale} 2 3"]
}

test "a joined pot comes with the whole ones, though each of its sherds is uncertain" {
  chips = ["2", "3", "4"].map(catalog => sherd_of("V", catalog, degrees: 28))
  expect chips[0].verdict is :doubtful(:uncertain)
  finds = [cylinder("1", "jar", 100, 30, degrees: 5)] + chips + [cylinder("5", "jar", 100, 30)]
  expect contents(arrange(in_order(finds), 3)) == ["jar 1:3 2 5 1"]
}

test "a joined pot's scale depends on its caption, but not on a wall that isn't drawn" {
  flange = Wall(path([(0, 0), (900, 30)]), path([(-5, 0), (-5, 30)]))
  (depth, scale) = each((669, 3), (670, 4))
  finds = [Find { ..sherd_of("V", "1"), wall: flange }, sherd_of("V", "2", 200, depth)]
  expect contents(arrange(finds, 3)) == ["jar 1:{scale} 2"]
}

type Shape = bowl | jar
type Length = Int where 1 <= it <= 900
type SmallScale = Int where 1 <= it <= 5
data Pot { shape: Shape, diameter: Length, depth: Length }

test "every find is placed once, on the page and clear of the others" (
  pots: List<Pot>,
  wanted: SmallScale,
) {
  finds = List.filled_by(pots.size, at => {
    cylinder("{at}", pots[at].shape.name, pots[at].diameter, pots[at].depth)
  })

  var placed = List<Text>()
  for plate in arrange(finds, wanted) {
    expect not plate.cells.is_empty()
    for at, cell in plate.cells {
      placed.push(cell.figure.catalog())
      expect cell.figure.shape() == plate.shape
      expect cell.figure.drawing.width <= cell.width * plate.scale
      expect 0 <= cell.left <= 190 - cell.width and 0 <= cell.top <= 243 - cell.height
      expect plate.cells[..at].all(earlier => {
        earlier.left + earlier.width <= cell.left or earlier.top + earlier.height <= cell.top
      })
    }
  }

  expect placed.sorted() == finds.map(find => find.catalog).sorted()
}

test "a shape gets the first scale at which it fits, and a rejected diameter doesn't count" (
  whole: List<Pot>,
  rejected: List<Pot>,
  wanted: SmallScale,
) {
  // A quarter of a rim that's over 200 mm across is reliable, and 5° of one never is.
  finds = whole.map(pot => cylinder("1", pot.shape.name, 200 + pot.diameter, pot.depth))
    + rejected.map(pot => cylinder("2", pot.shape.name, 10 * pot.diameter, pot.depth, degrees: 5))

  for plate in arrange(finds, wanted) {
    expected = [1, 2, 3, 4, 5, 6].first_where(scale => {
      scale >= wanted
        and whole.all(pot => pot.shape.name != plate.shape or 200 + pot.diameter <= 184 * scale)
        and (whole + rejected).all(pot => pot.shape.name != plate.shape or pot.depth <= 227 * scale)
    })

    expect expected == plate.scale
  }
}
