// Points, segments and polygons in a plane, in millimeters.
import vectors { Vec2 }

pub type Point = Vec2<F64>
pub data Segment { start: Point, end: Point }
pub data Bounds { low: Point, high: Point }

pub fn point(x: F64, y: F64) -> Point { Point { x, y } }

pub fn distance(a: Point, b: Point) -> F64 { (a - b).length() }

pub fn centroid(points: [Point]) -> Point {
  require not points.is_empty()

  count = F64(points.size)
  point(points.sum(p => p.x) / count, points.sum(p => p.y) / count)
}

pub fn bounds(points: [Point]) -> Bounds {
  require not points.is_empty()
  claim every p in points { not (p.y < result.low.y) }
  claim if are_below_top(points) { not (result.high.y < 0) }

  var low = points[0], high = points[0]
  for p in points {
    low = low.min(p)
    high = high.max(p)
  }

  Bounds { low, high }
}

// No point is above y = 0. Worded this way, it doesn't have to rule out a NaN.
pub spec fn are_below_top(points: [Point]) -> Bool {
  every p in points { not (p.y < 0) }
}

// The segments of an open line.
pub fn segments(line: [Point]) -> List<Segment> {
  var found = List<Segment>()
  for at in 1..line.size { found.push(Segment { start: line[at - 1], end: line[at] }) }
  found
}

// Drops each point that's within `spacing` of the last one kept, but keeps both ends.
pub fn thinned(line: [Point], spacing: F64) -> List<Point> {
  var kept = List<Point>()
  for at, p in line {
    is_crowded = kept.last() is some(last) and distance(last, p) < spacing
    if not is_crowded or at == line.size - 1 { kept.push(p) }
  }

  kept
}

// The area is positive if the polygon runs clockwise when y points down.
pub fn signed_area(polygon: [Point]) -> F64 {
  sides(polygon).sum(side => side.start.cross(side.end)) / 2
}

// Returns a side of the polygon that crosses another. Sides that only touch don't count.
pub fn crossing_side(polygon: [Point]) -> Segment? {
  by_top = sides(polygon).sorted_by(side => side.top())
  for at, side in by_top {
    for other in by_top[at + 1..] {
      if other.top() > side.bottom() { break }
      if side.separates(other) and other.separates(side) { return side }
    }
  }

  none
}

pub fn Segment.top(self) -> F64 { min(@start.y, @end.y) }
pub fn Segment.bottom(self) -> F64 { max(@start.y, @end.y) }

// Whether the other's ends are on opposite sides of this one's line, by more than rounding.
fn Segment.separates(self, other: Segment) -> Bool {
  along = (@end - @start).normalize_or_zero()
  first = along.cross(other.start - @start)
  second = along.cross(other.end - @start)
  min(first, second) < -1e-6 and max(first, second) > 1e-6
}

fn sides(polygon: [Point]) -> List<Segment> { segments(polygon + polygon.first_items(1)) }

expect distance(point(1, 1), point(4, 5)) == 5
expect centroid([point(0, 0), point(4, 2)]) == point(2, 1)
expect bounds([point(3, -1), point(2, 7)]) == Bounds { low: point(2, -1), high: point(3, 7) }
