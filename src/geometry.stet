// Points, segments and polygons in a plane, in millimeters.
import vectors { Vec2 }

// Lengths below this are put down to rounding.
pub const rounding = 1e-6

pub type Point = Vec2<F64>
pub data Segment { start: Point, end: Point }
pub data Bounds { low: Point, high: Point }

pub fn point(x: F64, y: F64) -> Point { Point { x, y } }

pub fn distance(a: Point, b: Point) -> F64 { (a - b).length() }

pub fn centroid(points: [Point]) -> Point {
  require not points.is_empty()

  count = F64(points.size)
  point(points.sum(p => p.x) / count, points.sum(p => p.y) / count)
}

pub fn bounds(points: [Point]) -> Bounds {
  require not points.is_empty()
  claim every p in points { not (p.y < result.low.y) }
  claim if are_below_top(points) { not (result.high.y < 0) }

  var low = points[0], high = points[0]
  for p in points {
    low = low.min(p)
    high = high.max(p)
  }

  Bounds { low, high }
}

// No point is above y = 0. Worded this way, it doesn't have to rule out a NaN.
pub spec fn are_below_top(points: [Point]) -> Bool {
  every p in points { not (p.y < 0) }
}

// The segments of an open line.
pub fn segments(line: [Point]) -> List<Segment> {
  var found = List<Segment>()
  for at in 1..line.size { found.push(Segment { start: line[at - 1], end: line[at] }) }
  found
}

// The area is positive if the polygon runs clockwise when y points down.
pub fn signed_area(polygon: [Point]) -> F64 {
  sides(polygon).sum(side => side.start.cross(side.end)) / 2
}

// Returns a point near where the polygon crosses itself. It may touch itself without crossing.
pub fn crossing(polygon: [Point]) -> Point? {
  by_top = sides(polygon).filter(side => side.start != side.end).sorted_by(side => side.top())
  var touches = List<Point>()
  for at, side in by_top {
    for other in by_top[at + 1..] {
      if other.top() > side.bottom() { break }
      if other.right() < side.left() or other.left() > side.right() { continue }
      if side.separates(other) and other.separates(side) { return side.start }
      if side.passes(other.start) { touches.push(other.start) }
      if other.passes(side.start) { touches.push(side.start) }
    }
  }

  // If it goes through at a touch, then just above or below is a part that it encloses twice, or
  // the wrong way round.
  turn = if signed_area(polygon) < 0 { -1 } else { 1 }
  touches.first_where(p => [p.y - 0.01, p.y + 0.01].any(y => not winds_once(by_top, y, turn)))
}

// Whether the sides go round each spot at this depth once or not at all. A `turn` of 1 is
// clockwise.
fn winds_once(sides: [Segment], y: F64, turn: Int) -> Bool {
  passes = sides
    .filter(side => side.top() <= y < side.bottom())
    .map(side => (side.x_at(y), if side.end.y < side.start.y { 1 } else { -1 }))
    .sorted_by(((x, _)) => x)

  var turns = 0
  for at in 1..passes.size {
    ((left, direction), (right, _)) = (passes[at - 1], passes[at])
    turns += direction
    if turns != 0 and turns != turn and right - left > rounding { return false }
  }

  true
}

pub fn Segment.is_level(self) -> Bool { @start.y == @end.y }
pub fn Segment.top(self) -> F64 { min(@start.y, @end.y) }
pub fn Segment.bottom(self) -> F64 { max(@start.y, @end.y) }
pub fn Segment.left(self) -> F64 { min(@start.x, @end.x) }
pub fn Segment.right(self) -> F64 { max(@start.x, @end.x) }

// This form gives each end exactly, so that neighboring pieces share their points.
pub fn Segment.x_at(self, y: F64) -> F64 {
  along = (y - @start.y) / (@end.y - @start.y)
  @start.x * (1 - along) + @end.x * along
}

// Whether the point is on it, anywhere but at the end, where the next side starts.
fn Segment.passes(self, p: Point) -> Bool {
  p != @end and distance(@start, p) + distance(p, @end) < distance(@start, @end) + rounding
}

// Whether the other's ends are on opposite sides of this one's line, by more than rounding.
fn Segment.separates(self, other: Segment) -> Bool {
  along = (@end - @start).normalize_or_zero()
  first = along.cross(other.start - @start)
  second = along.cross(other.end - @start)
  min(first, second) < -rounding and max(first, second) > rounding
}

fn sides(polygon: [Point]) -> List<Segment> { segments(polygon + polygon.first_items(1)) }

expect distance(point(1, 1), point(4, 5)) == 5
expect centroid([point(0, 0), point(4, 2)]) == point(2, 1)
expect bounds([point(3, -1), point(2, 7)]) == Bounds { low: point(2, -1), high: point(3, 7) }
