import ./samples { arc, jittered, path }

test "a plain wall shows its two faces" {
  surface = path([(-15, 30), (-5, 0), (0, 0), (-10, 30)])
  expect outermost(surface, 30) == path([(0, 0), (-10, 30)])
  expect innermost(surface, 30) == path([(-5, 0), (-15, 30)])
}

test "a hooked rim hides the wall behind it" {
  hooked = path([(0, 0), (8, 4), (8, 12), (6, 12), (4, 8), (0, 8), (0, 24)])
  expect outermost(hooked, 24) == path([(0, 0), (8, 4), (8, 8), (8, 12), (0, 12), (0, 24)])
}

test "an inner face that runs deeper isn't taken for the outside" {
  expect outermost(path([(-5, 40), (-5, 0), (0, 0), (0, 30)]), 30) == path([(0, 0), (0, 30)])
}

test "an outline's turns are sharp ones, and not smooth curves or noise" {
  expect outline_turns(path([(0, 0), (0, 10), (10, 20), (0, 30)])) == path([(10, 20), (0, 10)])
  expect outline_turns(path([(8, 0), (8, 10), (0, 10), (0, 30)])) == path([(0, 10)])
  expect outline_turns(arc(60, 120)).is_empty()
  expect outline_turns(jittered(arc(60, 120, 500), each(0.1, 0.3), 1)).is_empty()
}
