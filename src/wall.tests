import ./samples { path }

test "a wall is measured from the outer edge of its lip, wherever the origin was" {
  wall = Wall(path([(50, 10), (40, 40)]), path([(45, 10), (35, 40)]))
  expect wall.surface() == path([(-15, 30), (-5, 0), (0, 0), (-10, 30)])
  expect wall.inward_reach() == 15
}

test "the faces may meet at the lip, and a hooked rim may turn upward" {
  outer = path([(0, 0), (9, 4), (9, 12), (6, 12), (5, 6), (0, 6), (0, 30)])
  expect Wall(outer, path([(0, 0), (-5, 3), (-5, 30)])).inward_reach() == 5
}

test "a wall needs both of its faces" {
  face = path([(0, 0), (0, 30)])
  expect Wall(face, []) fails :too_few_points
  expect Wall(path([(5, 0)]), face) fails :too_few_points
}

test "swapped faces, heights in place of depths and no thickness are refused" {
  outer = path([(0, 0), (0, 30)])
  expect Wall(path([(-5, 0), (-5, 30)]), outer) fails :inside_out
  expect Wall(path([(0, 30), (0, 0)]), path([(-5, 30), (-5, 0)])) fails :inside_out
  expect Wall(outer, outer) fails :inside_out
}

test "rounding doesn't give a wall a thickness" {
  face = samples.jittered(path([(0, 0), (3, 10), (5, 20), (4, 30)]), 1, each(0..20))
  expect Wall(face, face) fails :inside_out
}

test "faces that cross, or run in opposite directions, are refused" {
  outer = path([(0, 0), (0, 30)])
  expect Wall(outer, path([(-5, 0), (1, 20), (-5, 30)])) fails :crosses_itself(_)
  expect Wall(outer, path([(-5, 30), (-5, 0)])) fails :crosses_itself(_)
}

test "faces that cross exactly at a measured point are refused too" {
  outer = each(path([(0, 0), (0, 30)]), path([(0, 0), (0, 20), (0, 30)]))
  expect Wall(outer, path([(-6, 0), (0, 20), (4, 30)])) fails :crosses_itself(_)
  expect Wall(outer, path([(-6, 0), (0, 15), (0, 20), (4, 30)])) fails :crosses_itself(_)
}

test "a rim may fold over until it touches the wall" {
  outer = path([(0, 0), (6, 5), (0, 12), (3, 6), (0, 4), (0, 30)])
  expect Wall(outer, path([(-5, 0), (-5, 30)])) succeeds
}

// On so small a grid, points often fall on each other and on sides.
type Step = Int where 0 <= it <= 3
type Face = List<(Step, Step)> where 2 <= it.size <= 4

fn on_grid(face: Face) -> List<Point> { face.map(((x, y)) => geometry.point(F64(x), F64(y))) }

// How many times the section goes clockwise round each of many spots, none of them on a side.
fn turns_round_spots(section: [Point]) -> List<Int> {
  sides = geometry.segments(section + [section[0]])
  List.filled_by(100, at => {
    spot = geometry.point(F64(at % 10) / 3 + 0.001, F64(at / 10) / 3 + 0.00013)
    angle = sides.sum(side => {
      (from, to) = (side.start - spot, side.end - spot)
      from.cross(to).atan2(from.dot(to))
    })

    (angle.to_degrees() / 360).round().to_int() else panic("it's a few turns at most")
  })
}

fn has_clean_crossing(section: [Point]) -> Bool {
  sides = geometry.segments(section + [section[0]])
  sides.any(a => sides.any(b => straddles(a, b) and straddles(b, a)))
}

fn straddles(a: geometry.Segment, b: geometry.Segment) -> Bool {
  along = b.end - b.start
  along.cross(a.start - b.start) * along.cross(a.end - b.start) < 0
}

test "a section is accepted just when it goes once round its clay, and no sides cross" (
  outer: Face,
  inner: Face,
) {
  section = on_grid(outer) + on_grid(inner).reversed()
  turns = turns_round_spots(section)
  if turns.has(1) and turns.all(count => count is 0 | 1) and not has_clean_crossing(section) {
    expect Wall(on_grid(outer), on_grid(inner)) succeeds
  } else {
    expect Wall(on_grid(outer), on_grid(inner)) fails _
  }
}
