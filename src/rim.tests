import ./geometry { point }
import ./samples { arc, jittered, path }

type Radius = Int where 40 <= it <= 500
type Degrees = Int where 60 <= it <= 300

fn reliable(points: [Point]) -> Rim {
  :reliable(rim) = assess(points, 0) else panic("this rim should be reliable")
  rim
}

test "a good arc gives its diameter and share, in either direction" (
  radius: Radius,
  degrees: Degrees,
  start: u16,
  is_clockwise: Bool,
) {
  sweep = F64(if is_clockwise { -degrees } else { degrees })
  rim = reliable(arc(F64(radius), sweep, start: F64(start)))
  expect (rim.diameter() - F64(2 * radius)).abs() < 0.001
  expect (rim.percent() - F64(degrees) / 3.6).abs() < 0.001
}

test "a rim that goes round to its first point is complete" {
  round = arc(80, 315, 8)
  expect reliable(round + [round[0]]).percent() == 100

  quarter = arc(80, 90)
  expect reliable(quarter + [quarter[0]]).percent().round() == 25
}

test "it takes five different points" {
  four = arc(80, 120, 4)
  expect assess([], 0) is :doubtful(:too_few_points)
  expect assess(four + four, 0) is :doubtful(:too_few_points)
  expect assess(arc(80, 120, 5), 0) is :reliable(_)
}

test "under 5% of a rim is too short, however well it was measured" {
  expect assess(arc(400, 17.9, 50), 0) is :doubtful(:too_short)
  expect assess(arc(400, 18.1, 50), 0) is :reliable(_)
  expect assess(path([(0, 0), (10, 0), (20, 0), (30, 0), (40, 0)]), 0) is :doubtful(:too_short)
}

test "an oval rim is irregular" {
  expect assess(arc(80, 270).map(p => point(p.x * 1.15, p.y)), 0) is :doubtful(:irregular)
}

test "a small or rough arc leaves the diameter uncertain" {
  expect assess(arc(30, 30), 0) is :doubtful(:uncertain)
  expect assess(arc(100, 40), 0) is :reliable(_)
  expect assess(jittered(arc(100, 40), 1.5, 1), 0) is :doubtful(:uncertain)
}

test "a wall may reach the axis, but not pass through it" {
  expect assess(arc(50, 120), 50) is :reliable(_)
  expect assess(arc(50, 120), 55) is :doubtful(:wall_crosses_axis)
}

test "a diameter that's given is seldom out by a tenth, and never by a third" {
  var given = 0, poor = 0
  for seed in 0..3000 {
    radius = F64(40 + seed % 7 * 30)
    points = jittered(arc(radius, F64(8 + seed % 83), 5 + seed % 8), F64(seed % 5) * 0.4, seed)
    :reliable(rim) = assess(points, 0) else continue
    error = (rim.radius() / radius - 1).abs()
    expect error < 0.33
    given += 1
    if error > 0.1 { poor += 1 }
  }

  expect given > 1200
  expect poor * 50 < given
}
