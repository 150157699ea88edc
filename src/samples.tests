// Made-up measurements that the tests share.
import random
import ./geometry { Point, point }

// Evenly spaced points on an arc around the origin.
pub fn arc(radius: F64, degrees: F64, count: Int = 9, start: F64 = 0) -> List<Point> {
  List.filled_by(count, at => {
    angle = (start + degrees * F64(at) / F64(count - 1)).to_radians()
    point(radius * angle.cos(), radius * angle.sin())
  })
}

// Moves each coordinate by up to `mm` either way.
pub fn jittered(points: [Point], mm: F64, seed: Int) -> List<Point> {
  var rng = random.new(u64(seed))
  points.map(p => p + point(rng.float() * 2 - 1, rng.float() * 2 - 1).scale(mm))
}

pub fn path(pairs: [(F64, F64)]) -> List<Point> { pairs.map(((x, y)) => point(x, y)) }
