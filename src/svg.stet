// Writes a plate as an A4 page of SVG, whose unit is a millimeter on paper, and reads back its
// catalog numbers.
import html
import markup
import unicode
import ./captions { Caption, column_width, columns_of, gap_columns, line_height }
import ./drawing { Line }
import ./geometry { Point, distance, point, segments }
import ./layout { Cell, Plate, Scale, area_height, area_width, padding }
import ./stated { Stated }
import ./vessels { Group }

const page_width = 210
const page_height = 297
const area_left = (page_width - area_width) / 2
const area_top = 27
const text_left = area_left + padding
const text_right = page_width - text_left
const footer_top = area_top + area_height + 2

const max_title_width = 150.0
const max_scale_bar_width = 50

// In hundredths of a millimeter.
const full_monospace_size = 328
const max_vessel_size = 270

// The width of a fixed-width character, in thousandths of the font size.
const monospace_advance = 609

// The width of a title's character, as a fraction of the font size.
const serif_advance = 0.7

pub fn render(plate: Plate, number: Int) -> Text { page(plate, number).xml() }

fn page(plate: Plate, number: Int) -> Html {
  // The page has a figure for each of the plate's cells, and no others.
  claim every cell in plate.cells { shows(result, figure(cell, plate.scale)) }
  claim figure.calls.size == plate.cells.size

  // It's headed with its number.
  claim result.text().contains(">Plate {number}</text>")

  // The scale that's printed is the one for every point, and for the scale bar.
  claim result.text().contains(">1:{plate.scale}</text>")
  claim before on_paper(_, scale) { scale == plate.scale }
  claim before scale_bar(scale) { scale == plate.scale }

  figures = concatenated(plate.cells.map(cell => figure(cell, plate.scale)))
  """
    <svg xmlns="http://www.w3.org/2000/svg" width="{page_width}mm" height="{page_height}mm"
      viewBox="0 0 {page_width} {page_height}" stroke-linejoin="round"
      font-family="'Times New Roman', 'Liberation Serif', serif" font-size="2.9">
    <title>Plate {number}: {plate.shape}</title>
    <linearGradient id="clay">
      <stop offset="0" stop-color="#fcf7f0"/>
      <stop offset="0.55" stop-color="#f4e6d5"/>
      <stop offset="1" stop-color="#dfc1a0"/>
    </linearGradient>
    <rect width="{page_width}" height="{page_height}" fill="white"/>
    {heading(plate.shape, number)}
    {figures}{footer(plate.scale)}
    </svg>

    """
}

spec fn shows(whole: Html, part: Html) -> Bool { whole.text().contains(part.text()) }

proof fn shows_through(whole: Html, middle: Html, part: Html) {
  about shows(whole, middle), shows(middle, part)
  claim if shows(whole, middle) and shows(middle, part) { shows(whole, part) }
}

proof fn labels_show_through(whole: Html, part: Html, catalog: Str) {
  about shows(whole, part), has_label(part, catalog)
  claim if shows(whole, part) and has_label(part, catalog) { has_label(whole, catalog) }
}

fn concatenated(parts: [Html]) -> Html {
  claim every part in parts { shows(result, part) }

  "{parts}"
}

fn figure(cell: Cell, scale: Scale) -> Html {
  claim every sherd in cell.figure.group.sherds { has_label(result, sherd.catalog) }

  claim result.text().contains(section_points(cell.figure.drawing.section, scale))

  // Every reconstructed line is drawn, and drawn dashed.
  claim every line in cell.figure.drawing.reconstructed {
    shows(result, dashed(cell.figure.drawing.clear_of_outline(line, scale), scale))
  }

  claim dashed.calls.size == cell.figure.drawing.reconstructed.size

  drawing = cell.figure.drawing
  at = origin(cell)
  tints = drawing.reconstructed.filter(line => line.role is :outline).map(line => tint(line, scale))
  lines = concatenated(
    drawing.reconstructed.map(line => dashed(drawing.clear_of_outline(line, scale), scale))
  )
  """
    <g class="fragment" transform="translate({at.x} {at.y})">
    {tints}{lines}<polygon class="section" points="{coordinates(drawing.section, scale)}"/>
    {caption(cell, scale)}
    </g>

    """
}

spec fn section_points(section: [Point], scale: Scale) -> [u8] {
  `<polygon class="section" points="`.bytes
    + coordinates(section, scale).html_escaped()
    + `"/>`.bytes
}

spec fn has_label(whole: Html, catalog: Str) -> Bool {
  whole.text().contains(">".bytes + catalog.html_escaped() + "</text>".bytes)
}

// Where the middle of the drawing's top edge goes on the page.
fn origin(cell: Cell) -> Point {
  point(F64(area_left + cell.left) + F64(cell.width) / 2, F64(area_top + cell.top + padding))
}

// Each point of a drawing lands inside its cell, with most of the padding to spare, and above the
// caption.
pub proof fn stays_in_its_cell(cell: Cell, scale: Scale, p: Point) {
  require layout.is_on_page(cell), layout.holds_its_figure(cell, scale)
  require drawing.is_within(p, cell.figure.drawing.width, cell.figure.drawing.height)

  spec at = origin(cell) + on_paper(p, scale)
  claim F64(area_left + cell.left + 2) <= at.x <= F64(area_left + cell.left + cell.width - 2)
  claim F64(area_top + cell.top + 2) <= at.y <= F64(area_top + cell.top + cell.height - 12)

  // That's within the margins of an A4 page, and between its heading and its footer.
  claim 10 <= at.x <= 200 and 27 <= at.y <= 270
}

// Shades the outside of the pot, between its outline and the axis.
fn tint(outline: Line, scale: Scale) -> Html {
  ends = outline.points.last_items(1) + outline.points.first_items(1)
  area = outline.points + ends.map(end => point(0, end.y))
  """
    <polygon class="outside" fill="url(#clay)" points="{coordinates(area, scale)}"/>

    """
}

// This is the only stroke in a drawing. The dashes of a very short line shrink so that it has gaps.
fn dashed(line: Line, scale: Scale) -> Html {
  // It's written with dashes and gaps that are too long to round to zero.
  claim result.text().starts_with("<polyline ")
  claim any dash: F64 {
    0.02 <= dash <= 2.5 and result.text().contains(dash_pattern(dash))
  }

  (weight, full_dash) = match line.role {
    :outline => (0.35, 1.5)
    :ring => (0.2, 1.5)
    :axis => (0.2, 2.5)
  }

  points = line.drawn_points(scale)
  length = segments(points).sum(segment => distance(segment.start, segment.end)) / F64(scale)
  dash = if length / 3 > 0.02 { min(length / 3, full_dash) } else { 0.02 }
  """
    <polyline class="{line.role.name}" fill="none" stroke="black" stroke-width="{weight}"
      stroke-dasharray="{mm(dash)} {mm(dash / 2)}" points="{coordinates(points, scale)}"/>

    """
}

spec fn dash_pattern(dash: F64) -> [u8] {
  ` stroke-dasharray="`.bytes
    + mm(dash).html_escaped()
    + " ".bytes
    + mm(dash / 2).html_escaped()
    + `"`.bytes
}

fn caption(cell: Cell, scale: Scale) -> Html {
  claim every sherd in cell.figure.group.sherds { has_label(result, sherd.catalog) }

  text = cell.figure.caption
  room = cell.width - 2 * padding
  top = caption_top(cell, scale)
  last_baseline = top + text.height() - 2
  numbers = number_lines(text, top, room)
  vessel: Html = if text.vessel_line is some(line) {
    vessel_label(line, last_baseline - line_height, room)
  } else {
    ""
  }

  """
    {numbers}{vessel}<text class="note" y="{last_baseline}" text-anchor="middle">{note(cell.figure.group)}</text>
    """
}

fn caption_top(cell: Cell, scale: Scale) -> Int {
  // The caption is below the drawing, and its last line is clear of the cell's bottom padding.
  claim result * scale >= cell.figure.drawing.height
  claim if layout.holds_its_figure(cell, scale) {
    result + cell.figure.caption.height() - 2 < cell.height - 2 * padding
  }

  cell.figure.drawing.height.ceil_div(scale) + 1
}

fn number_lines(text: Caption, top: Int, room: Int) -> Html {
  claim every line in text.numbers {
    every catalog in line { has_label(result, catalog) }
  }

  pitch = text.pitch()
  max_size = full_monospace_size * pitch / (100 * line_height)
  lines = List.filled_by(text.numbers.size, at => {
    line = text.numbers[at]
    size = min(monospace_size(columns_of(line), room), max_size)
    number_line(line, F64(100 * top + (at + 1) * pitch) / 100, F64(size) / 100)
  })

  concatenated(lines)
}

// A number may hold spaces, commas or a plus, so neighbors are parted by a wide gap with a dot.
fn number_line(catalogs: [Text], baseline: F64, size: F64) -> Html {
  claim every catalog in catalogs { has_label(result, catalog) }

  advance = size * F64(monospace_advance) / 1000
  gap = F64(gap_columns) * advance
  var parts = List<Html>(), left = -F64(columns_of(catalogs)) * advance / 2
  for at, catalog in catalogs {
    invariant every done in catalogs[..at] {
      any part in parts { has_label(part, done) }
    }

    width = F64(unicode.display_width(catalog)) * advance
    x: Text? = if catalogs.size == 1 { none } else { mm(left + width / 2) }
    if at > 0 { parts.push(separator(left - gap / 2, baseline, size)) }
    parts.push(catalog_label(catalog, x, baseline, size))
    left += width + gap
  }

  concatenated(parts)
}

fn catalog_label(catalog: Str, x: Text?, baseline: F64, size: F64) -> Html {
  claim has_label(result, catalog)

  """
    <text class="catalog" x="{x}" y="{baseline}" text-anchor="middle" font-family="monospace"
      font-weight="bold" font-size="{mm(size)}"
      xml:space="preserve">{catalog}</text>

    """
}

// The numbers in a page's captions. It has to read the plates that earlier versions saved, too.
pub fn catalogs_in(source: Str) -> List<Text> {
  source.split_text(`<text class="catalog"`)[1..]
    .filter_map(label => label.cut('<').0.cut('>').1.map(escaped => html.unescape(escaped)))
}

fn separator(x: F64, baseline: F64, size: F64) -> Html {
  """
    <text class="dot" x="{mm(x)}" y="{baseline}" text-anchor="middle" font-size="{mm(size)}">·</text>

    """
}

fn vessel_label(line: Str, baseline: Int, room: Int) -> Html {
  size = min(monospace_size(unicode.display_width(line), room), max_vessel_size)
  """
    <text class="vessel" y="{baseline}" text-anchor="middle" font-family="monospace"
      font-size="{mm(F64(size) / 100)}" xml:space="preserve">{line}</text>

    """
}

fn note(group: Group) -> Html {
  if group.standing is :joined(_, pot) { return measures(pot.stated()) }

  match group.lead().verdict {
    :reliable(rim) => measures(rim.stated())
    :doubtful(doubt) => "<tspan font-style='italic'>{doubt.reason}</tspan>"
  }
}

fn measures(rim: Stated) -> Html { "Ø {(rim.diameter / 10).to_fixed(1)} cm · {rim.percent}%" }

// The font size at which a line of catalog numbers, or the vessel's line, fits its room. It's in
// hundredths of a millimeter, which is as finely as it's written. It's rounded down, since a long
// number would add up the error of rounding to the nearest.
fn monospace_size(columns: Int, room: Int) -> Int {
  require columns >= 0, room >= 0
  claim result * columns * 609 <= room * 100_000
  claim if columns * column_width <= room { result == full_monospace_size }

  if columns == 0 { return full_monospace_size }
  min(full_monospace_size, room * 100_000 / (columns * monospace_advance))
}

fn heading(shape: Str, number: Int) -> Html {
  claim result.text().contains(">Plate {number}</text>")

  size = min(6.5, max_title_width / serif_advance / F64(unicode.display_width(shape)))
  """
    <text class="shape" x="{text_left}" y="{area_top - 6}" font-size="{mm(size)}">{shape}</text>
    {plate_label(number)}
    {rule(area_top - 3)}
    """
}

fn plate_label(number: Int) -> Html {
  claim result.text().contains(">Plate {number}</text>")

  """
    <text x="{text_right}" y="{area_top - 6}" font-size="4.2" text-anchor="end">Plate {number}</text>
    """
}

fn footer(scale: Scale) -> Html {
  """
    {rule(footer_top)}
    <g transform="translate({text_left} {footer_top + 5})">{scale_bar(scale)}</g>
    <g transform="translate({text_right} {footer_top + 7})" text-anchor="end">
    <text>Black: measured section. Dashed: reconstructed.</text>
    <text y="4">Ø: rim diameter. %: share of the rim that survives.</text>
    </g>
    """
}

fn rule(y: Int) -> Html {
  "<rect x='{text_left}' y='{y}' width='{text_right - text_left}' height='0.2'/>"
}

fn scale_bar(scale: Scale) -> Html {
  cm = scale_bar_cm(scale)
  width = F64(10 * cm) / F64(scale)
  blocks = [0.0, 0.4, 0.8].map(start => scale_block(start * width, width / 5))
  """
    <rect class="bar" width="{mm(width)}" height="1.6" fill="none" stroke="black" stroke-width="0.15"/>
    {blocks}
    <text y="5" text-anchor="middle">0</text>
    <text class="bar-length" x="{mm(width)}" y="5" text-anchor="middle">{cm} cm</text>
    <text class="scale" x="{mm(width + 6)}" y="2" font-size="3.6">1:{scale}</text>
    """
}

fn scale_block(x: F64, width: F64) -> Html {
  "<rect x='{mm(x)}' width='{mm(width)}' height='1.6'/>"
}

// The longest of 5, 10, 25, 50, 100, 250 cm and so on that fits, so that each fifth is round.
fn scale_bar_cm(scale: Scale) -> Int {
  limit = max_scale_bar_width * scale / 10
  var unit = 5
  while unit * 10 <= limit { unit *= 10 }
  if unit * 5 <= limit { unit * 5 } else if unit * 2 <= limit { unit * 2 } else { unit }
}

fn coordinates(points: [Point], scale: Scale) -> Text {
  points.map(p => on_paper(p, scale)).map(p => "{mm(p.x)},{mm(p.y)}").join(" ")
}

fn on_paper(p: Point, scale: Scale) -> Point {
  // Enlarged by the scale, it's the real point again, to within a thousandth of a millimeter.
  claim if p.x.abs() <= 1e9 { (result.x * F64(scale) - p.x).abs() <= 0.001 }
  claim if p.y.abs() <= 1e9 { (result.y * F64(scale) - p.y).abs() <= 0.001 }

  point(p.x / F64(scale), p.y / F64(scale))
}

fn mm(length: F64) -> Text { length.to_fixed(2) }
