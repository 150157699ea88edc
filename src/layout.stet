// Groups the drawings by shape, chooses their scale and places them on plates. Lengths on paper are
// whole millimeters.
import ./captions { Caption }
import ./drawing { Drawing }
import ./finds { Find, has_one_shape_per_vessel, natural_key }
import ./packing { runs, spread }
import ./vessels { Group }

// The part of a page that holds figures.
pub const area_width = 190
pub const area_height = 243

// A figure is its drawing with a caption below, and padding around both.
pub const padding = 3
const max_row_gap = 8
const max_drawing_width = area_width - 2 * padding

// The N of 1:N.
pub type Scale = Int where 1 <= it <= 10_000_000

pub type Figure {
  pub readonly group: Group,
  pub readonly drawing: Drawing,
  pub readonly caption: Caption,
}
  claim vessels.has_one_shape(@group)
  // A section stands alone exactly when its rim is in doubt, and it isn't joined to others.
  claim @drawing.reconstructed.is_empty() == @group.is_lone_section()
  // It's drawn from its lead's wall, and if that stands alone, from nothing else.
  claim if @group.standing is :joined(_, pot) {
    identical(@drawing, drawing.whole_pot(@group.lead().wall, pot.radius()))
  } else {
    identical(@drawing, Drawing(@group.lead().wall, @group.lead().verdict))
  }
  claim if @group.is_lone_section() {
    identical(@drawing, drawing.section_alone(@group.lead().wall))
  }
  // Its caption has the number of each of its sherds once, and only grows for a joined pot.
  claim identical(
    @caption.numbers.flat_map(line => line),
    @group.sherds.map(sherd => sherd.catalog),
  )
  claim @group.standing is :joined(_, _) or @caption.height() == 10

pub data Cell { figure: Figure, left: Int, top: Int, width: Int, height: Int }

pub type Plate {
  pub readonly shape: Text,
  pub readonly scale: Scale,
  pub readonly cells: List<Cell>,
}
  // Every fragment on it has its shape, whether or not that fragment's wall is drawn.
  claim every cell in @cells {
    every sherd in cell.figure.group.sherds { sherd.shape == @shape }
  }
  claim every cell in @cells { is_on_page(cell) and holds_its_figure(cell, @scale) }
  claim are_apart(@cells)

pub spec fn is_on_page(cell: Cell) -> Bool {
  0 <= cell.left <= area_width - cell.width and 0 <= cell.top <= area_height - cell.height
}

// Inside its padding, a cell has room for its drawing, and for the caption below that.
pub spec fn holds_its_figure(cell: Cell, scale: Int) -> Bool {
  width = cell.width - 2 * padding
  height = cell.height - 2 * padding
  cell.figure.drawing.width <= width * scale
    and cell.figure.drawing.height <= (height - cell.figure.caption.height()) * scale
    and width >= cell.figure.caption.width
}

// Each cell is to the left of every later one, or above it.
spec fn are_apart(cells: [Cell]) -> Bool {
  every later in 0..cells.size {
    every at in 0..later {
      cells[at].left + cells[at].width <= cells[later].left
        or cells[at].top + cells[at].height <= cells[later].top
    }
  }
}

pub spec fn figures_on(plates: [Plate]) -> [Figure] {
  plates.flat_map(plate => plate.cells.map(cell => cell.figure))
}

pub spec fn finds_on(plates: [Plate]) -> [Find] {
  vessels.sherds_in(figures_on(plates).map(figure => figure.group))
}

spec fn is_customary(scale: Int) -> Bool { scale <= 6 or scale == 8 or scale % 5 == 0 }

pub spec fn fits_a_page(figure: Figure, scale: Int) -> Bool {
  figure.drawing.width <= 184 * scale
    and figure.drawing.height <= (237 - figure.caption.height()) * scale
}

// The figure is too large for a page at the wanted scale, and at each customary one before
// `chosen`.
spec fn needs_reduction(figure: Figure, wanted: Int, chosen: Int) -> Bool {
  every scale in wanted..chosen {
    if scale == wanted or is_customary(scale) { not fits_a_page(figure, scale) }
  }
}

// The figure has to be reduced, and `chosen` is the first scale at which it fits a page.
pub spec fn needs_scale(figure: Figure, wanted: Int, chosen: Int) -> Bool {
  chosen > wanted and needs_reduction(figure, wanted, chosen) and fits_a_page(figure, chosen)
}

spec fn is_scale_for(chosen: Int, shape: Str, figures: [Figure], wanted: Int) -> Bool {
  chosen == wanted
    or (chosen > wanted and is_customary(chosen) and any figure in figures {
      figure.shape() == shape and needs_reduction(figure, wanted, chosen)
    })
}

pub fn arrange(finds: [Find], wanted: Scale) -> List<Plate> {
  proved require has_one_shape_per_vessel(finds)

  // Every find is on the plates exactly once, unchanged.
  claim is_permutation(finds_on(result), finds)

  // Finds share a figure only if they're the usable sherds of a vessel that can be joined.
  claim every figure in figures_on(result) { vessels.is_group_of(figure.group, finds) }

  // A plate is at the wanted scale, or reduced no further than a drawing of its own shape needs.
  claim every plate in result {
    is_scale_for(plate.scale, plate.shape, figures_on(result), wanted)
  }

  groups = vessels.gather(finds)
  spec gathered = groups
  figures = groups.map(group => Figure(group))
  spec unsorted = figures
  prove identical(unsorted.map(figure => figure.group), gathered)

  // Within a shape, the whole pots come before the lone sections.
  sorted = figures.sorted_by(figure => {
    (natural_key(figure.shape()), figure.shape(), figure.group.is_lone_section())
  })

  proof vessels.reordering_keeps_sherds(sorted.map(figure => figure.group), gathered)
  prove is_permutation(vessels.sherds_in(sorted.map(figure => figure.group)), finds)
  prove every figure in sorted { vessels.is_group_of(figure.group, finds) }

  shapes = sorted.chunks_by(figure => figure.shape())
  var plates = List<Plate>()
  for at, of_shape in shapes {
    invariant identical(figures_on(plates), shapes[..at].flat_map(done => done))

    plates.append(arrange_shape(of_shape[0].shape(), of_shape, wanted))
  }

  plates
}

fn Figure.new(take group: Group) -> Figure {
  proved require group.standing is :joined(_, _) or group.sherds.size == 1
  proved require vessels.has_one_shape(group)
  claim identical(result.group, group)

  catalogs = group.sherds.map(sherd => sherd.catalog)
  lead = group.lead()
  (drawn, caption) = match group.standing {
    :joined(vessel, pot) => (drawing.whole_pot(lead.wall, pot.radius()), Caption(catalogs, vessel))
    :unrelated | :apart(_, _) => (Drawing(lead.wall, lead.verdict), Caption(catalogs, none))
  }

  Figure { group, drawing: drawn, caption }
}

pub fn Figure.shape(self) -> Str { @group.lead().shape }
pub fn Figure.catalog(self) -> Str { @group.lead().catalog }

fn arrange_shape(shape: Str, figures: [Figure], wanted: Scale) -> List<Plate> {
  proved require every figure in figures { figure.shape() == shape }
  claim identical(figures_on(result), figures)
  claim every plate in result {
    plate.shape == shape and is_scale_for(plate.scale, shape, figures, wanted)
  }

  scale = common_scale(figures, wanted)
  rows = runs(figures, area_width, figure => figure.width(scale))
  pages = runs(rows, area_height, row => row_height(row, scale))
  var plates = List<Plate>()
  for at, page in pages {
    invariant identical(figures_on(plates), pages[..at].flat_map(done => done).flat_map(row => row))

    plates.push(place(shape, scale, page))
  }

  plates
}

// The scale of the figure that has to be reduced the most.
fn common_scale(figures: [Figure], wanted: Scale) -> Scale {
  claim every figure in figures {
    figure.width(result) <= area_width and figure.height(result) <= area_height
  }

  claim result == wanted
    or (result > wanted
      and is_customary(result)
      and any figure in figures { needs_reduction(figure, wanted, result) })

  figures.map(figure => figure.scale_alone(wanted)).max() else wanted
}

// The wanted scale if the figure fits a page at it, and otherwise the next customary one that does.
pub fn Figure.scale_alone(self, wanted: Scale) -> Scale {
  claim fits_a_page(self, result)
  claim result == wanted or (is_customary(result) and needs_scale(self, wanted, result))

  max_drawing_height = area_height - 2 * padding - @caption.height()
  needed =
    max(@drawing.width.ceil_div(max_drawing_width), @drawing.height.ceil_div(max_drawing_height))
  if needed <= wanted { return wanted }
  if needed <= 6 { needed } else if needed <= 10 { needed.round_up(2) } else { needed.round_up(5) }
}

fn place(shape: Str, scale: Scale, rows: [List<Figure>]) -> Plate {
  proved require every row in rows {
    every figure in row { figure.shape() == shape }
  }

  claim result.shape == shape and result.scale == scale
  claim identical(result.cells.map(cell => cell.figure), rows.flat_map(row => row))

  tops = spread(rows.map(row => row_height(row, scale)), area_height, max_row_gap)
  var cells = List<Cell>()
  for at, row in rows {
    // The rows so far end above every later one.
    invariant are_apart(cells)
    invariant every cell in cells {
      every later in at..rows.size { cell.top + cell.height <= tops[later] }
    }

    cells.append(place_row(row, tops[at], scale))
  }

  Plate { shape, scale, cells }
}

fn place_row(row: [Figure], top: Int, scale: Scale) -> List<Cell> {
  claim identical(result.map(cell => cell.figure), row)
  claim are_apart(result)
  claim every cell in result {
    0 <= cell.left <= area_width - cell.width
      and holds_its_figure(cell, scale)
      and cell.top == top
      and cell.height <= row_height(row, scale)
  }

  lefts = spread(row.map(figure => figure.width(scale)), area_width, area_width)
  var cells = List<Cell>()
  for at, figure in row {
    cells.push(Cell {
      figure,
      left: lefts[at],
      top,
      width: figure.width(scale),
      height: figure.height(scale),
    })
  }

  cells
}

fn row_height(row: [Figure], scale: Scale) -> Int {
  claim every figure in row { figure.height(scale) <= result }

  row.map(figure => figure.height(scale)).max() else 0
}

fn Figure.width(self, scale: Scale) -> Int {
  max(@drawing.width.ceil_div(scale), @caption.width) + 2 * padding
}

fn Figure.height(self, scale: Scale) -> Int {
  @drawing.height.ceil_div(scale) + @caption.height() + 2 * padding
}
