// Groups the drawings by shape, chooses their scale and places them on plates. Lengths on paper are
// whole millimeters.
import unicode
import ./drawing { Drawing }
import ./finds { Find, natural_key }
import ./packing { runs, spread }

// The part of a page that holds figures.
pub const area_width = 190
pub const area_height = 243

// A figure is its drawing with a caption below, and padding around both.
pub const padding = 3
const caption_height = 10
const min_caption_width = 28
const max_row_gap = 8
const max_drawing_width = area_width - 2 * padding
const max_drawing_height = area_height - 2 * padding - caption_height

// Catalog numbers are set in a fixed-width font.
pub const catalog_column_width = 2

// The N of 1:N.
pub type Scale = Int where 1 <= it <= 10_000_000

pub data Figure { find: Find, drawing: Drawing }
pub data Cell { figure: Figure, left: Int, top: Int, width: Int, height: Int }

pub type Plate {
  pub readonly shape: Text,
  pub readonly scale: Scale,
  pub readonly cells: List<Cell>,
}

pub fn arrange(finds: [Find], wanted: Scale) -> List<Plate> {
  figures = finds.map(find => Figure { find, drawing: Drawing(find.wall, find.verdict) })

  // Within a shape, the whole pots come before the lone sections.
  sorted = figures.sorted_by(figure => {
    (natural_key(figure.find.shape), figure.find.shape, figure.find.verdict is :doubtful(_))
  })

  var plates = List<Plate>()
  for group in sorted.chunks_by(figure => figure.find.shape) {
    plates.append(arrange_shape(group[0].find.shape, group, wanted))
  }

  plates
}

fn arrange_shape(shape: Str, figures: [Figure], wanted: Scale) -> List<Plate> {
  scale = common_scale(figures, wanted)
  rows = runs(figures, area_width, figure => figure.width(scale))
  runs(rows, area_height, row => row_height(row, scale)).map(page => place(shape, scale, page))
}

// The wanted scale if every figure fits a page at it, and otherwise the next customary one that
// does.
fn common_scale(figures: [Figure], wanted: Scale) -> Scale {
  var needed = 1
  for figure in figures {
    needed = max(needed, figure.drawing.width.ceil_div(max_drawing_width))
    needed = max(needed, figure.drawing.height.ceil_div(max_drawing_height))
  }

  if needed <= wanted { return wanted }
  if needed <= 6 { needed } else if needed <= 10 { needed.round_up(2) } else { needed.round_up(5) }
}

fn place(shape: Str, scale: Scale, rows: [List<Figure>]) -> Plate {
  tops = spread(rows.map(row => row_height(row, scale)), area_height, max_row_gap)
  var cells = List<Cell>()
  for at, row in rows { cells.append(place_row(row, tops[at], scale)) }
  Plate { shape, scale, cells }
}

fn place_row(row: [Figure], top: Int, scale: Scale) -> List<Cell> {
  lefts = spread(row.map(figure => figure.width(scale)), area_width, area_width)
  var cells = List<Cell>()
  for at, figure in row {
    cells.push(Cell {
      figure,
      left: lefts[at],
      top,
      width: figure.width(scale),
      height: figure.height(scale),
    })
  }

  cells
}

fn row_height(row: [Figure], scale: Scale) -> Int {
  row.map(figure => figure.height(scale)).max() else 0
}

fn Figure.width(self, scale: Scale) -> Int {
  max(@drawing.width.ceil_div(scale), caption_width(@find.catalog)) + 2 * padding
}

fn Figure.height(self, scale: Scale) -> Int {
  @drawing.height.ceil_div(scale) + caption_height + 2 * padding
}

// A catalog number that's wider than the page is set smaller, and never cut short.
fn caption_width(catalog: Str) -> Int {
  (unicode.display_width(catalog) * catalog_column_width).clamp(
    min_caption_width, max_drawing_width,
  )
}
