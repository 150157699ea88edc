// Points in a plane, in millimeters.
import vectors { Vec2 }

pub type Point = Vec2<F64>

pub fn point(x: F64, y: F64) -> Point { Point { x, y } }

pub fn distance(a: Point, b: Point) -> F64 { (a - b).length() }

pub fn centroid(points: [Point]) -> Point {
  require not points.is_empty()

  count = F64(points.size)
  point(points.sum(p => p.x) / count, points.sum(p => p.y) / count)
}

expect distance(point(1, 1), point(4, 5)) == 5
expect centroid([point(0, 0), point(4, 2)]) == point(2, 1)
