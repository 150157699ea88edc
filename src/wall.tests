import ./samples { path }

test "a wall is measured from the outer edge of its lip, wherever the origin was" {
  wall = Wall(path([(50, 10), (40, 40)]), path([(45, 10), (35, 40)]))
  expect wall.surface() == path([(-15, 30), (-5, 0), (0, 0), (-10, 30)])
  expect wall.inward_reach() == 15
}

test "the faces may meet at the lip, and a hooked rim may turn upward" {
  outer = path([(0, 0), (9, 4), (9, 12), (6, 12), (5, 6), (0, 6), (0, 30)])
  expect Wall(outer, path([(0, 0), (-5, 3), (-5, 30)])).inward_reach() == 5
}

test "a wall needs both of its faces" {
  face = path([(0, 0), (0, 30)])
  expect Wall(face, []) fails :too_few_points
  expect Wall(path([(5, 0)]), face) fails :too_few_points
}

test "swapped faces, heights in place of depths and no thickness are refused" {
  outer = path([(0, 0), (0, 30)])
  expect Wall(path([(-5, 0), (-5, 30)]), outer) fails :inside_out
  expect Wall(path([(0, 30), (0, 0)]), path([(-5, 30), (-5, 0)])) fails :inside_out
  expect Wall(outer, outer) fails :inside_out
}

test "rounding doesn't give a wall a thickness" {
  face = samples.jittered(path([(0, 0), (3, 10), (5, 20), (4, 30)]), 1, each(0..20))
  expect Wall(face, face) fails :inside_out
}

test "faces that cross, or run in opposite directions, are refused" {
  outer = path([(0, 0), (0, 30)])
  expect Wall(outer, path([(-5, 0), (1, 20), (-5, 30)])) fails :crosses_itself(_)
  expect Wall(outer, path([(-5, 30), (-5, 0)])) fails :crosses_itself(_)
}

test "faces that cross exactly at a measured point are refused too" {
  outer = each(path([(0, 0), (0, 30)]), path([(0, 0), (0, 20), (0, 30)]))
  expect Wall(outer, path([(-6, 0), (0, 20), (4, 30)])) fails :crosses_itself(_)
  expect Wall(outer, path([(-6, 0), (0, 15), (0, 20), (4, 30)])) fails :crosses_itself(_)
}
