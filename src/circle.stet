// Fits a circle to measured points by least squares.
import ./geometry { Point, centroid, distance, point }

const max_refinements = 100
const settled_mm = 1e-7

// Vectors count as parallel when their spread across is about a millionth of their spread along.
const singular_ratio = 1e-12

pub data Circle { center: Point, radius: F64 }

// Returns the circle that's closest to the points, or none if they lie on one straight line.
pub fn fit(points: [Point]) -> Circle? {
  if points.size < 3 { return none }

  // The algebraic fit makes short, noisy arcs too tight, so it's only the starting point.
  var best = around(try algebraic_center(points), points)
  for _ in 0..max_refinements { best = best.refined(points) else break }
  best
}

// The sum of the squares of the points' distances from the circle.
pub fn Circle.squared_error(self, points: [Point]) -> F64 { points.sum(p => @miss(p).powi(2)) }

// The standard error of the fitted radius for each millimeter of error in the points. It grows
// quickly as the arc gets shorter, and is none if the points don't determine a radius at all.
pub fn Circle.radius_sensitivity(self, points: [Point]) -> F64? {
  directions = @directions(points)
  mean = centroid(directions)
  (1 / F64(points.size) + mean.dot(try solve_normal(centered(directions), mean))).sqrt()
}

fn Circle.miss(self, p: Point) -> F64 { distance(p, @center) - @radius }

fn Circle.directions(self, points: [Point]) -> List<Point> {
  points.map(p => (p - @center).normalize_or_zero())
}

// Takes one Gauss-Newton step, shortened until it helps. Returns none once the fit has settled.
fn Circle.refined(self, points: [Point]) -> Circle? {
  error = @squared_error(points)
  var step = try slope(@directions(points), points.map(p => @miss(p)))
  while step.is_finite() and step.length() > settled_mm {
    moved = around(@center + step, points)
    if moved.squared_error(points) < error { return moved }
    step = step.scale(0.5)
  }

  none
}

// The best circle that has this center.
fn around(center: Point, points: [Point]) -> Circle {
  Circle { center, radius: points.sum(p => distance(p, center)) / F64(points.size) }
}

// Kåsa's fit: on a circle, |p|² / 2 is a linear function of p, whose slope is the center.
fn algebraic_center(points: [Point]) -> Point? {
  offset = try slope(points, centered(points).map(p => p.length_squared() / 2))
  centroid(points) + offset
}

// The slope of the plane that best fits a value at each position.
fn slope(positions: [Point], values: [F64]) -> Point? {
  offsets = centered(positions)
  var weighted = point(0, 0)
  for at, offset in offsets { weighted += offset.scale(values[at]) }
  solve_normal(offsets, weighted)
}

// Solves AᵀA·result = target, where A has these rows.
fn solve_normal(rows: [Point], target: Point) -> Point? {
  xx = rows.sum(p => p.x * p.x)
  xy = rows.sum(p => p.x * p.y)
  yy = rows.sum(p => p.y * p.y)
  determinant = xx * yy - xy * xy
  if determinant <= singular_ratio * (xx + yy).powi(2) { return none }
  point(
    (yy * target.x - xy * target.y) / determinant,
    (xx * target.y - xy * target.x) / determinant,
  )
}

fn centered(points: [Point]) -> List<Point> {
  middle = centroid(points)
  points.map(p => p - middle)
}
