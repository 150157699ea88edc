import ./samples { arc, cylinder, path, sherd_of }
import ./finds { Find }
import ./rim
import ./wall { Wall }

fn plate_of(find: Find, scale: Scale) -> Text { render(layout.arrange([find], scale)[0], 7) }

test "a pot is drawn at the plate's scale, with its mirrored outline dashed" {
  page = plate_of(cylinder("A1", "jar", 200, 40), 4)
  expect page.contains(`class="section" points="-23.75,10.00 -23.75,0.00 -25.00,0.00 -25.00,10.00"`)
  expect page.contains(`stroke-dasharray="1.50 0.75" points="25.00,0.00 25.00,10.00"`)
  expect page.count("<polyline") == page.count("stroke-dasharray")
  expect page.contains(each(">1:4<", ">Plate 7<", ">jar<", ">Ø 20.0 cm · 25%<"))
}

test "a lone section has no other line and no diameter" {
  page = plate_of(cylinder("A1", "jar", 200, 40, degrees: 9), 4)
  expect page.count("<poly") == 1
  expect page.contains(">rim too short<") and not page.contains("Ø 2")
}

test "a joined pot's caption has its numbers, then its vessel, then its size" {
  finds = [sherd_of("<V>", "1"), sherd_of("<V>", "2", depth: 40), sherd_of("<V>", "3 + 4")]
  page = render(layout.arrange(finds, 3)[0], 7)
  texts = page.split_text("</text>").map(piece => piece.cut_last('>').1 else "")
  expect texts[2..9] == ["2", "·", "1", "·", "3 + 4", "vessel &lt;V&gt;", "Ø 20.0 cm · 75%"]
}

test "markup in a label is shown as text" {
  page = plate_of(cylinder("<b>&  1", "</svg>", 200, 40), 4)
  expect page.count(">&lt;b&gt;&amp;  1<") == 1
  expect page.count("</svg>") == 1
}

test "a catalog number is set small enough for the page, however long it is" {
  (length, size) = each((1, "3.28"), (92, "3.28"), (93, "3.24"), (4600, "0.06"), (20_000, "0.01"))
  page = plate_of(cylinder("7".repeat(length), "jar", 200, 40), 4)
  expect page.contains(`font-weight="bold" font-size="` + size)
  expect page.contains(">{"7".repeat(length)}<")
}

test "a line that's shorter than a dash still has gaps" {
  line = Line { role: :outline, points: [point(0, 0), point(0, 6)] }
  expect dashed(line, 10).text().contains(`stroke-dasharray="0.20 0.10"`)
}

test "the shortest dashes and gaps don't round to zero" {
  line = Line { role: each(drawing.Role.all), points: [point(0, 0), point(0, each(0.0, 0.1))] }
  expect dashed(line, 100).text().contains(`stroke-dasharray="0.02 0.01"`)
}

test "the zigzag of a dense scan doesn't close the gaps between dashes" {
  points = List.filled_by(3001, at => point(F64(at % 2) * 0.2, F64(at) / 100))
  drawn = dashed(Line { role: :outline, points }, 3)
  expect drawn.text().count(",") < 40
  expect drawn.text().contains(`"0.00,0.00 `) and drawn.text().contains(` 0.00,10.00"`)
}

// A dashed line, as it's written on a page.
data Stroke { points: List<Point>, width: F64, dash: F64, gap: F64 }

fn numbers_in(element: Str, attribute: Str) -> List<F64> {
  (_, some(rest)) = element.cut_text(" " + attribute + `="`) else panic("a line has this attribute")
  rest.cut('"').0.replace(",", " ").words().map(word => word.to_float() else panic("it's a number"))
}

fn strokes_on(page: Str) -> List<Stroke> {
  page.split_text("<polyline").list()[1..].map(element => {
    pattern = numbers_in(element, "stroke-dasharray")
    Stroke {
      points: numbers_in(element, "points").chunks(2).map(pair => point(pair[0], pair[1])),
      width: numbers_in(element, "stroke-width")[0],
      dash: pattern[0],
      gap: pattern[1],
    }
  })
}

fn Stroke.is_dash_at(self, length: F64) -> Bool {
  period = @dash + @gap
  length - (length / period).floor() * period < @dash
}

// Whether one of its dashes lies along another line at p, close enough to touch it. A line that
// comes in at 30° or more doesn't count, since it's much thinner than a gap.
fn Stroke.runs_beside(self, p: Point, heading: Point, width: F64) -> Bool {
  var passed = 0.0
  for side in segments(@points) {
    length = distance(side.start, side.end)
    direction = (side.end - side.start).normalize_or_zero()
    (along, across) = (direction.dot(p - side.start), direction.cross(p - side.start).abs())
    is_beside = 0 <= along < length
      and across <= (@width + width) / 2
      and direction.cross(heading).abs() < 0.5
    if is_beside and @is_dash_at(passed + along) { return true }
    passed += length
  }

  false
}

fn plate_of_wall(wall: Wall, radius: F64, scale: Scale) -> Text {
  rim.Assessment { verdict, usable } = rim.assess(arc(radius, 90), 0)
  plate_of(Find { catalog: "1", shape: "dish", wall, verdict, usable }, scale)
}

// How far any line goes before it has a gap that no other line fills, on a plate with one pot.
fn longest_unbroken_mm(wall: Wall, radius: F64, scale: Scale) -> F64 {
  strokes = strokes_on(plate_of_wall(wall, radius, scale))
  expect strokes.size >= 4

  var longest = 0.0
  for stroke in strokes {
    others = strokes.filter(other => other != stroke)
    var passed = 0.0, along = 0.0, last_gap = 0.0
    for side in segments(stroke.points) {
      length = distance(side.start, side.end)
      heading = (side.end - side.start).normalize_or_zero()
      while along < passed + length {
        p = side.start + heading.scale(along - passed)
        is_inked = stroke.is_dash_at(along)
          or others.any(other => other.runs_beside(p, heading, stroke.width))
        if not is_inked { last_gap = along }
        longest = max(longest, along - last_gap)
        along += 0.1
      }

      passed += length
    }
  }

  longest
}

// Two lines that meet can join a pair of dashes, but that's shorter than this.
const solid_mm = 5.0

test "a base that isn't quite level is still dashed" {
  dish = Wall(path([(0, 0), (-20, 40), (-80, 40.3)]), path([(-5, 0), (-24, 34), (-80, 34)]))
  expect longest_unbroken_mm(dish, 90, 3) < solid_mm

  // A ring still closes the bottom, from where the outline ends.
  expect strokes_on(plate_of_wall(dish, 90, 3))
    .any(stroke => stroke.points == path([(3.33, 13.33), (0, 13.33)]))
}

test "a ring doesn't fill the gaps of an outline that zigzags beside it" {
  outer = path([(0, 0), (15, 0.1), (-7, 0.1), (9, 5), (9, 15)])
  expect longest_unbroken_mm(Wall(outer, path([(-12, 0), (-12, 15)])), 210, 8) < solid_mm
}

type Across = Int where -40 <= it <= 40
type Drop = Int where 0 <= it <= 12
type Steps = List<(Across, Drop)> where it.size <= 5
type UsualScale = Int where 1 <= it <= 10

test "every line has gaps that show, however its wall slopes" (steps: Steps, scale: UsualScale) {
  // The drops are squared, so that many steps are nearly level.
  var outer = path([(0, 0)])
  for (across, drop) in steps + [(0, 10)] {
    outer.push(outer[outer.size - 1] + point(F64(across), F64(drop * drop) / 10))
  }

  wall = Wall(outer, outer.map(p => p - point(5, 0))) catch _ { return }
  expect longest_unbroken_mm(wall, 210, scale) < solid_mm
}

test "the outline that's printed reaches as far from the axis as the outer face" {
  wall = samples.winding_wall(each(0..600)) else return
  scale: Scale = each(3, 10)
  radius = wall.inward_reach() + 20
  reach = radius + geometry.bounds(wall.outer).high.x
  (_, some(outline)) = plate_of_wall(wall, radius, scale).cut_text(`class="outline"`)
    else panic("a pot has an outline")
  expect numbers_in(outline, "points").chunks(2).any(pair => pair[0] > reach / F64(scale) - 0.01)
}

expect [1, 2, 4, 5, 10, 25].map(scale => scale_bar_cm(scale)) == [5, 10, 10, 25, 50, 100]
