import ./samples { cylinder, in_order, path, sherd_of }
import ./wall { Wall }

fn described(finds: [Find]) -> List<Text> {
  gather(in_order(finds)).map(group => {
    catalogs = group.sherds.map(sherd => sherd.catalog).join("+")
    match group.standing {
      :unrelated => catalogs
      :apart(vessel, none) => "{catalogs} apart from {vessel}"
      :apart(vessel, some(obstacle)) => "{catalogs} apart from {vessel}: {obstacle.reason}"
      :joined(vessel, pot) => "{catalogs} in {vessel}: {pot.stated().percent}%"
    }
  })
}

test "only the sherds that name the same vessel are joined" {
  finds = [
    sherd_of("V", "1"),
    cylinder("2", "jar", 200, 30),
    cylinder("3", "jar", 200, 30),
    sherd_of("v", "4"),
    sherd_of("V", "5"),
  ]
  expect described(finds) == ["1+5 in V: 50%", "2", "3", "4"]
  expect gather([]).is_empty()
}

test "a group goes by its tallest sherd, or the first of those that tie" {
  finds = [
    sherd_of("V", "8"),
    cylinder("9", "jar", 200, 30),
    sherd_of("V", "10", depth: 31),
    sherd_of("V", "11", depth: 31),
  ]
  expect described(finds) == ["9", "10+8+11 in V: 75%"]
}

fn with_wall(catalog: Str, outer: (F64, F64), inner: (F64, F64)) -> Find {
  wall = Wall(path([(0, outer.0), (0, outer.1)]), path([(-5, inner.0), (-5, inner.1)]))
  Find { ..sherd_of("V", catalog), wall }
}

test "a section's height takes in both faces, and doesn't depend on its origin" {
  taller = with_wall("2", (0, 30), each((0.0, 30.01), (-0.01, 20.0)))
  expect described([sherd_of("V", "1"), taller]) == ["2+1 in V: 50%"]

  // As floats, 32.2 - 2.2 is more than 30.
  moved = with_wall("2", (2.2, 32.2), (2.2, 32.2))
  expect described([sherd_of("V", "1"), moved]) == ["1+2 in V: 50%"]
}

test "it takes two usable sherds, with nothing in their way" {
  short = sherd_of("V", "3", degrees: 9)
  expect described([sherd_of("V", "1"), short]) == ["1 apart from V", "3 apart from V"]
  expect described([sherd_of("V", "1"), sherd_of("V", "2", 300), short])
    == ["1", "2", "3"].map(catalog => "{catalog} apart from V: diameters differ")
}

type Diameter = Int where 180 <= it <= 240
type Depth = Int where 28 <= it <= 32
type Degrees = Int where 10 <= it <= 120
type Drawn = List<(Diameter, Depth, Degrees)> where it.size <= 6

fn joined_in(finds: [Find]) -> List<Group> {
  gather(finds).filter(group => group.standing is :joined(_, _))
}

test "a sherd that isn't usable stays a lone section, and changes nothing about its vessel" (
  drawn: Drawn,
  diameter: Diameter,
  depth: Depth,
) {
  others = drawn.map(((across, down, degrees)) => sherd_of("V", "2", across, down, F64(degrees)))
  short = sherd_of("V", "1", 10 * diameter, depth, degrees: 17)
  expect joined_in([short] + others) == joined_in(others)
  expect gather([short] + others).any(group => group.sherds == [short] and group.is_lone_section())
}
