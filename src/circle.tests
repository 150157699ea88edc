import ./samples { arc, jittered, path }

type Radius = Int where 5 <= it <= 1000
type Degrees = Int where 10 <= it <= 350

fn fitted(points: [Point]) -> Circle { fit(points) else panic("these points are on a curve") }

test "an exact arc gives back its circle, wherever it lies" (
  radius: Radius,
  degrees: Degrees,
  start: Degrees,
  x: i16,
  y: i16,
) {
  center = point(F64(x), F64(y))
  found = fitted(arc(F64(radius), F64(degrees), start: F64(start)).map(p => p + center))
  expect (found.radius - F64(radius)).abs() < 0.001
  expect distance(found.center, center) < 0.001
}

test "no circle fits a straight line, a single spot or two points" {
  expect fit(path([(0, 0), (1, 2), (2, 4), (5, 10)])) is none
  expect fit(path([(3, 3), (3, 3), (3, 3)])) is none
  expect fit(path([(0, 0), (1, 2)])) is none
  expect fit([]) is none
}

test "the fit is at least as close to noisy points as their true circle is" (
  degrees: Degrees,
  seed: u16,
) {
  points = jittered(arc(100, F64(degrees)), 0.3, seed)
  truth = Circle { center: point(0, 0), radius: 100 }
  expect fitted(points).squared_error(points) <= truth.squared_error(points)
}

test "short noisy arcs don't come out too tight on average" {
  radii = List.filled_by(400, seed => fitted(jittered(arc(100, 35, 30), 0.8, seed)).radius)
  expect (radii.sum() / 400 - 100).abs() < 1.5
}

test "the sensitivity predicts how much the radius varies" {
  exact = arc(100, each(30.0, 90.0, 300.0))
  errors = List.filled_by(400, seed => fitted(jittered(exact, 0.2, seed)).radius - 100)
  observed = (errors.sum(error => error * error) / 400).sqrt()
  sensitivity = fitted(exact).radius_sensitivity(exact) else panic("an arc has a radius")
  deviation = 0.2 / F64(3).sqrt()
  expect 0.9 < observed / (sensitivity * deviation) < 1.1
}
