// Made-up measurements that the tests share.
import random
import ./finds { Find }
import ./geometry { Point, point }
import ./rim
import ./wall { Wall }

// Evenly spaced points on an arc around the origin.
pub fn arc(radius: F64, degrees: F64, count: Int = 9, start: F64 = 0) -> List<Point> {
  List.filled_by(count, at => on_circle(radius, start + degrees * F64(at) / F64(count - 1)))
}

// Even points on so many degrees of a pot's rim, as they'd be typed with this many decimal places.
pub fn even_rim(
  diameter: F64,
  degrees: F64,
  count: Int = 7,
  start: F64 = 0,
  places: Int = 2,
) -> List<Point> {
  rounded(arc(diameter / 2, degrees, count, start), places)
}

// Points at these angles in degrees, to a tenth of a millimeter.
pub fn rim_at(diameter: F64, angles: [F64]) -> List<Point> {
  rounded(angles.map(degrees => on_circle(diameter / 2, degrees)), 1)
}

fn on_circle(radius: F64, degrees: F64) -> Point {
  angle = degrees.to_radians()
  point(radius * angle.cos(), radius * angle.sin())
}

fn rounded(points: [Point], places: Int) -> List<Point> {
  steps = F64(10.pow(places))
  points.map(p => p.map(mm => (mm * steps).round() / steps))
}

// Moves each coordinate by up to `mm` either way.
pub fn jittered(points: [Point], mm: F64, seed: Int) -> List<Point> {
  var rng = random.new(u64(seed))
  points.map(p => p + point(rng.float() * 2 - 1, rng.float() * 2 - 1).scale(mm))
}

pub fn path(pairs: [(F64, F64)]) -> List<Point> { pairs.map(((x, y)) => point(x, y)) }

// A wall of a few straight stretches that go any way, and are often exactly level or upright. So it
// may have a shoulder, a hooked rim, a foot or a boss. It's none if it runs into itself.
pub fn winding_wall(seed: Int) -> Wall? {
  var rng = random.new(u64(seed)), steps = List<Point>()
  for _ in 0..2 + rng.below(5) {
    drop = [-21, -10, 0, 0, 2, 10, 19, 30][rng.below(8)]
    step = point(F64(10 * (rng.below(7) - 4)), F64(drop))
    if step.length() > 0 { steps.push(step) }
  }

  if steps.is_empty() { return none }
  var outer = path([(0, 0)])
  for step in steps { outer.push(outer[outer.size - 1] + step) }

  // The inner face keeps its distance from each stretch, to the nearest half millimeter.
  thickness = F64(3 + rng.below(4))
  normals = steps.map(step => point(-step.y, step.x).normalize_or_zero())
  inner = List.filled_by(outer.size, at => {
    (before, after) = (normals[max(at - 1, 0)], normals[min(at, steps.size - 1)])
    offset = (before + after).scale(thickness / max(1 + before.dot(after), 0.2))
    (outer[at] + offset).map(mm => (2 * mm).round() / 2)
  })

  Wall(outer, inner) catch _ { none }
}

pub const header = "catalog,shape,part,x,y\n"
pub const vessel_header = "vessel," + header

// A fragment as the registrar would enter it. Its wall is straight, and 5 mm thick.
pub data Sherd {
  catalog: Text,
  shape: Text = "bowl",
  vessel: Text = "",
  rim: List<Point> = [],
  depth: Int = 30,
  lean: Int = 5,  // how much nearer the axis the wall ends than it starts
}

// A quarter of a 200 mm pot, which the index gives as 200 ± 3 and 25%.
pub fn quarter(catalog: Str, shape: Str = "bowl", vessel: Str = "") -> Sherd {
  Sherd { catalog, shape, vessel, rim: even_rim(200, 90, count: 5, places: 1), depth: 40, lean: 12 }
}

// Its rows below `header`, which has no column for the vessel.
pub fn Sherd.rows(self) -> Text {
  wall: List<Text> = [
    "outer,0,0",
    "outer,{-@lean},{@depth}",
    "inner,-5,0",
    "inner,{-@lean - 5},{@depth}",
  ]
  (@rim.map(p => "rim,{p.x},{p.y}") + wall).map(rest => "{@catalog},{@shape},{rest}\n").join("")
}

// The file only has a column for the vessel if some sherd is in one.
pub fn csv_of(sherds: [Sherd]) -> Text {
  if sherds.all(sherd => sherd.vessel.is_empty()) {
    header + sherds.map(sherd => sherd.rows()).join("")
  } else {
    vessel_header + sherds.map(sherd => in_vessel(sherd.vessel, sherd.rows())).join("")
  }
}

// The rows for an upright wall with no rim.
pub fn wall_rows(catalog: Str, shape: Str = "jar") -> Text {
  Sherd { catalog, shape, lean: 0 }.rows()
}

pub fn quoted(cell: Str) -> Text { `"` + cell.replace(`"`, `""`) + `"` }

// Puts a cell for the vessel before each of the rows.
pub fn in_vessel(vessel: Str, rows: Str) -> Text {
  rows.lines().map(row => "{vessel},{row}\n").join("")
}

// A pot with an upright wall. The rim is a hair small, so that its width rounds up to the diameter.
pub fn cylinder(catalog: Str, shape: Str, diameter: Int, depth: Int, degrees: F64 = 90) -> Find {
  wall = Wall(path([(0, 0), (0, F64(depth))]), path([(-5, 0), (-5, F64(depth))]))
  rim.Assessment { verdict, usable } = rim.assess(arc(F64(diameter) / 2 - 0.001, degrees), 5)
  Find { catalog, shape, wall, verdict, usable }
}

// A sherd of such a pot, in a vessel.
pub fn sherd_of(
  vessel: Str,
  catalog: Str,
  diameter: Int = 200,
  depth: Int = 30,
  degrees: F64 = 90,
) -> Find {
  Find { ..cylinder(catalog, "jar", diameter, depth, degrees), vessel }
}

// Gives each find its place in the catalog.
pub fn in_order(finds: [Find]) -> List<Find> {
  List.filled_by(finds.size, place => Find { ..finds[place], place })
}
