import ./rim
import ./samples { arc, path }

fn carinated() -> Wall {
  Wall(path([(0, 0), (10, 20), (-10, 40)]), path([(-5, 0), (5, 20), (-15, 38)]))
}

fn rounded(points: [Point]) -> List<Point> { points.map(p => p.map(value => value.round())) }

fn Drawing.lines(self, role: Role) -> List<List<Point>> {
  @reconstructed.filter(line => line.role == role).map(line => rounded(line.points))
}

test "the wall is cut open on the left, and mirrored on the right" {
  drawing = Drawing(carinated(), rim.assess(arc(79.9, 90), 15).verdict)
  expect rounded(drawing.section)
    == path([(-65, 38), (-85, 20), (-75, 0), (-80, 0), (-90, 20), (-70, 40)])
  expect drawing.lines(:outline) == [path([(80, 0), (90, 20), (72, 38), (70, 40)])]
  expect drawing.lines(:axis) == [path([(0, 0), (0, 40)])]
  expect drawing.lines(:ring).map(ring => ring[0]) == path([(80, 0), (90, 20), (-75, 0), (-85, 20)])
  expect (drawing.width, drawing.height) == (180, 40)
}

test "a doubtful rim gives the section alone" {
  drawing = Drawing(carinated(), :doubtful(each(rim.Doubt.all)))
  expect drawing.section
    == path([(12.5, 38), (-7.5, 20), (2.5, 0), (-2.5, 0), (-12.5, 20), (7.5, 40)])
  expect drawing.reconstructed.is_empty()
  expect (drawing.width, drawing.height) == (25, 40)
}

test "a pot whose base survives is closed at the bottom" {
  dish = Wall(path([(0, 0), (-10, 20), (-50, 20)]), path([(-5, 0), (-13, 15), (-50, 15)]))
  expect Drawing(dish, rim.assess(arc(50, 90), 50).verdict)
    .lines(:ring)
    .has(path([(40, 20), (0, 20)]))
}

fn broken_dish() -> Wall {
  Wall(path([(0, 0), (-20, 40), (-55, 40)]), path([(-6, 0), (-24, 34), (-55, 34)]))
}

test "so is one with just a part of its base, or a foot ring" {
  expect whole_pot(broken_dish(), 100).lines(:ring).has(path([(80, 40), (0, 40)]))

  outer = path([(0, 0), (-40, 40), (-40, 50), (-48, 50), (-48, 43), (-65, 43)])
  footed = Wall(outer, path([(-7, 0), (-43, 35), (-65, 37)]))
  expect whole_pot(footed, 100).lines(:ring).has(path([(60, 50), (0, 50)]))
}

fn shouldered() -> Wall {
  Wall(path([(0, 0), (0, 30), (40, 30)]), path([(-6, 0), (-6, 36), (40, 36)]))
}

test "the outline goes out along a level shoulder" {
  drawing = whole_pot(shouldered(), 100)
  expect drawing.lines(:outline) == [path([(100, 0), (100, 30), (140, 30)])]
  expect drawing.lines(:ring).has(path([(100, 30), (0, 30)]))
}

test "a turn's line runs from the wall to a raised boss, and stops there" {
  outer = path([(0, 0), (-5, 40), (-50, 60), (-70, 60), (-90, 30), (-100, 30)])
  inner = path([(-5, 0), (-10, 37), (-51, 55), (-68, 55), (-87, 25), (-100, 25)])
  rings = whole_pot(Wall(outer, inner), each(99.98, 100.0, 100.02)).lines(:ring)
  expect rings.filter(ring => ring[0].y == 37) == [path([(-90, 37), (-21, 37)])]
}

test "an inner face that ends level has a line there, from its end nearer the axis" {
  expect whole_pot(shouldered(), 100).lines(:ring).has(path([(-94, 36), (0, 36)]))
  expect whole_pot(broken_dish(), 100).lines(:ring).has(path([(-45, 34), (0, 34)]))
}

test "a flat lid still has a right half" {
  lid = Wall(path([(0, 0), (10, 0)]), path([(0, 5), (10, 5)]))
  expect Drawing(lid, rim.assess(arc(50, 90), 0).verdict).lines(:outline)
    == [path([(60, 0), (60, 5)])]
}

type Step = Int where -12 <= it <= 12

test "every line stays within the drawing's width and height" (
  outer: List<(Step, Step)>,
  inner: List<(Step, Step)>,
  radius: u8,
) {
  wall = Wall(
    path([(14, -9)]) + outer.map(((x, y)) => point(F64(x + 12), F64(y))) + path([(14, 9)]),
    path([(-14, -7)]) + inner.map(((x, y)) => point(F64(x - 12), F64(y))) + path([(-14, 7)]),
  ) catch _ {
    return
  }

  drawing = Drawing(wall, rim.assess(arc(F64(radius), 120), wall.inward_reach()).verdict)
  points = drawing.section + drawing.reconstructed.flat_map(line => line.points)
  for p in points {
    expect p.x.abs() <= F64(drawing.width) / 2
    expect 0 <= p.y <= F64(drawing.height)
  }

  // Neither is a whole millimeter more than it has to be.
  expect points.any(p => 2 * p.x.abs() > F64(drawing.width - 1))
  expect points.any(p => p.y > F64(drawing.height - 1))
}

test "a pot's right half reaches as far from the axis as its outer face" {
  wall = samples.winding_wall(each(0..1000)) else return
  radius = wall.inward_reach() + 20
  [outline] = whole_pot(wall, radius).lines(:outline) else panic("a pot has one outline")
  expect bounds(outline).high.x >= (radius + bounds(wall.outer).high.x).round()
}

// The depth of each level line on the right half.
fn Drawing.outer_levels(self) -> List<F64> {
  @reconstructed
    .filter(line => line.role is :ring and line.points[0].x > 0)
    .map(line => line.points[0].y)
}

test "the bottom is closed if the outer face ends 3 mm inside where it first gets there" {
  wall = samples.winding_wall(each(0..1000)) else return
  deepest = bounds(wall.outer).high.y
  depth = deepest - bounds(wall.surface()).low.y
  foot = wall.outer.first_where(p => p.y == deepest) else panic("some point is the deepest")
  if foot.x - wall.outer[wall.outer.size - 1].x >= 3 and depth >= 4 {
    expect whole_pot(wall, wall.inward_reach() + 20).outer_levels().has(depth)
  }
}

test "3 mm of base is enough however it's rounded, and a little less isn't" {
  (start, radius) = (-60 - F64(each(0..10)) / 10, 100 + F64(each(0..10)) / 7)
  (base, levels): (F64, List<F64>) = each((3, [0, 20]), (2.9, [0]))
  outer = path([(0, 0), (start, 20), (start - base, 20)])
  dish = Wall(outer, path([(-9, 0), (start - base, 15)]))
  expect whole_pot(dish, radius).outer_levels() == levels
}

test "a base that's narrower than 3 mm is closed if most of it survives" {
  cone = Wall(path([(0, 0), (-48, 60), (-50, 60)]), path([(-5, 0), (-50, 54)]))
  expect whole_pot(cone, 50).outer_levels() == [0, 60]
}

test "a flat bottom has its line, even if the wall rises from it and curls back" {
  outer = path([(0, 0), (-10, 30), (-50, 40), (-60, 40), (-40, 20)])
  inner = path([(-4, 0), (-13, 27), (-50, 37), (-53, 37), (-37, 22)])
  expect whole_pot(Wall(outer, inner), 100).outer_levels() == [0, 40, 30]
}

test "rounding along an upright wall doesn't add a millimeter to the width" {
  depth = F64(each(20..60))
  wall = Wall(path([(0, 0), (0, depth)]), path([(-5, 0), (-5, 7), (-5, depth)]))
  radius = each(90..100)
  expect whole_pot(wall, F64(radius)).width == 2 * radius
}

// The points between two stretches of 3 mm or more where a face turns by over 30°.
fn sharp_points(face: [Point]) -> List<Point> {
  var found = List<Point>()
  for at in 1..face.size - 1 {
    (before, after) = (face[at] - face[at - 1], face[at + 1] - face[at])
    is_sharp = before.dot(after) < 0.866 * before.length() * after.length()
    if is_sharp and min(before.length(), after.length()) >= 3 { found.push(face[at]) }
  }

  found
}

// Whether the section is just above, and just below, a spot that's this far from the axis.
fn Drawing.clay_around(self, x: F64, y: F64) -> (Bool, Bool) {
  sides = geometry.segments(@section + [@section[0]])
  [above, below] = [y - 0.001, y + 0.001].map(depth => {
    sides.count(side => side.top() < depth < side.bottom() and side.x_at(depth) < -x) % 2 == 1
  }) else panic("there are two depths")

  (above, below)
}

// Spots that are a quarter of a millimeter apart, strictly between two distances from the axis.
fn spots(near: F64, far: F64) -> List<F64> {
  List.filled_by(((far - near) * 4).floor().to_int_clamped(0, 9999), at => far - F64(at) / 4 - 0.11)
}

// The depth, and the near and far ends, of each level line on the cut-open half.
fn Drawing.inner_levels(self) -> List<(F64, F64, F64)> {
  @reconstructed
    .filter(line => line.role is :ring and line.points[0].x < 0)
    .map(line => (line.points[0].y, -line.points[1].x, -line.points[0].x))
}

// A pot, and its outer and inner faces as they'd lie on its right half. Its wall either stops well
// short of the axis, or all but reaches it.
fn winding_pot() -> (Drawing, List<Point>, List<Point>)? {
  wall = try samples.winding_wall(each(0..500))
  lip = point(wall.inward_reach() + each(20.0, 0.02), -bounds(wall.surface()).low.y)
  (whole_pot(wall, lip.x), wall.outer.map(p => p + lip), wall.inner.map(p => p + lip))
}

test "a turn that shows from outside has a level line, or is within 4 mm of one" {
  (pot, outer, _) = winding_pot() else return
  for turn in sharp_points(outer) {
    in_front = spots(turn.x, F64(pot.width) / 2).map(x => pot.clay_around(x, turn.y))
    if in_front.all(clay => not clay.0) or in_front.all(clay => not clay.1) {
      expect pot.outer_levels().any(depth => (depth - turn.y).abs() < 4)
    }
  }
}

test "so does one that shows on the cut-open half, and a speck of a line won't do" {
  (pot, _, inner) = winding_pot() else return
  for turn in sharp_points(inner) {
    // From the turn toward the axis: along any level edge of the section, and then in the open.
    way = spots(0, turn.x).map(x => pot.clay_around(x, turn.y))
    beyond = way[way.find_where(clay => clay.0 == clay.1) else way.size..]
    open_mm = F64(beyond.find_where(clay => clay.0 or clay.1) else beyond.size) / 4
    if open_mm > 0 {
      expect pot.inner_levels().any(((depth, near, far)) => {
        (depth - turn.y).abs() < 4 and (far - near >= 3 or open_mm < 3.5)
      })
    }
  }
}

test "a line on the cut-open half stops at the section or the axis, and crowds no other" {
  (pot, _, _) = winding_pot() else return
  levels = pot.inner_levels()
  for (depth, near, far) in levels {
    expect spots(near, far).all(x => pot.clay_around(x, depth) != (true, true))
    expect near == 0 or pot.clay_around(near - 0.0001, depth) != (false, false)
    expect levels.count(other => (other.0 - depth).abs() < 4) == 1
  }
}
