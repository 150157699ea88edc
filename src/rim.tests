import ./geometry { distance, point }
import ./samples { arc, jittered, path }

type Radius = Int where 40 <= it <= 500
type Degrees = Int where 60 <= it <= 300

fn verdict_on(points: [Point], inward_reach: F64) -> Verdict {
  assess(points, inward_reach).verdict
}

fn Fit.percent(self) -> F64 { 100 * @share }

fn reliable(points: [Point]) -> Rim {
  :reliable(rim) = verdict_on(points, 0) else panic("this rim should be reliable")
  rim
}

test "a good arc gives its diameter and share, in either direction" (
  radius: Radius,
  degrees: Degrees,
  start: u16,
  is_clockwise: Bool,
) {
  sweep = F64(if is_clockwise { -degrees } else { degrees })
  rim = reliable(arc(F64(radius), sweep, start: F64(start)))
  expect (rim.fit.diameter() - F64(2 * radius)).abs() < 0.001
  expect (rim.fit.percent() - F64(degrees) / 3.6).abs() < 0.001
}

test "a rim that goes round to its first point is complete" {
  round = arc(80, 315, 8)
  expect reliable(round + [round[0]]).fit.percent() == 100

  quarter = arc(80, 90)
  expect reliable(quarter + [quarter[0]]).fit.percent().round() == 25
}

test "it takes five different points" {
  four = arc(80, 120, 4)
  expect verdict_on([], 0) is :doubtful(:too_few_points)
  expect verdict_on(four + four, 0) is :doubtful(:too_few_points)
  expect verdict_on(path([(0, 80), (-0.0, 80), (0, -80), (-0.0, -80), (80, 0), (-80, 0)]), 0)
    is :doubtful(:too_few_points)
  expect verdict_on(arc(80, 120, 5), 0) is :reliable(_)
}

test "under 5% of a rim is too short, however well it was measured" {
  expect verdict_on(arc(400, 17.9, 50), 0) is :doubtful(:too_short)
  expect verdict_on(arc(400, 18.1, 50), 0) is :reliable(_)
  expect verdict_on(path([(0, 0), (10, 0), (20, 0), (30, 0), (40, 0)]), 0) is :doubtful(:too_short)
}

test "an oval rim is irregular" {
  expect verdict_on(arc(80, 270).map(p => point(p.x * 1.15, p.y)), 0) is :doubtful(:irregular)
}

test "a small or rough arc leaves the diameter uncertain" {
  expect verdict_on(arc(30, 30), 0) is :doubtful(:uncertain)
  expect verdict_on(arc(100, 40), 0) is :reliable(_)
  expect verdict_on(jittered(arc(100, 40), 1.5, 1), 0) is :doubtful(:uncertain)
}

test "a wall may reach the axis, but not pass through it" {
  expect verdict_on(arc(50, 120), 50) is :reliable(_)
  expect verdict_on(arc(50, 120), 55) is :doubtful(:wall_crosses_axis)
}

test "a diameter that's given is seldom out by a tenth, and never by a third" {
  var given = 0, poor = 0
  for seed in 0..3000 {
    radius = F64(40 + seed % 7 * 30)
    points = jittered(arc(radius, F64(8 + seed % 83), 5 + seed % 8), F64(seed % 5) * 0.4, seed)
    :reliable(rim) = verdict_on(points, 0) else continue
    error = (rim.fit.radius / radius - 1).abs()
    expect error < 0.33
    given += 1
    if error > 0.1 { poor += 1 }
  }

  expect given > 1200
  expect poor * 50 < given
}

type Count = Int where 5 <= it <= 300
type ShortArc = Int where 19 <= it <= 120

// The ± for even points on an exact arc, in closed form. Each is taken to be good to 0.2 mm.
fn expected_margin(degrees: F64, count: Int) -> F64 {
  bulges = arc(1, degrees, count, start: -degrees / 2).map(p => p.x)
  mean = bulges.sum() / F64(count)
  variance = bulges.sum(bulge => (bulge - mean).powi(2)) / F64(count)
  4 * 0.2 * ((1 + mean * mean / variance) / F64(min(count, 12))).sqrt()
}

test "the ± gives credit for a dozen different points at most, wherever it's used" (
  radius: Radius,
  degrees: ShortArc,
  count: Count,
  repeats: u8,
) {
  different = arc(F64(radius), F64(degrees), count)
  points = different.first_items(repeats) + different
  margin = expected_margin(F64(degrees), count)
  if margin > 0.2 * F64(radius) {
    expect verdict_on(points, 0) is :doubtful(:uncertain)
    return
  }

  expect (reliable(points).fit.diameter_margin() / margin - 1).abs() < 0.0001
  expect verdict_on(points, F64(radius) + 0.499 * margin) is :reliable(_)
  expect verdict_on(points, F64(radius) + 0.501 * margin) is :doubtful(:wall_crosses_axis)
}

// How many of 300 sherds of pots that are 2% oval get a diameter that's out by more than its ±.
fn misleading_ovals(count: Int) -> Int {
  var misleading = 0
  for seed in 0..300 {
    radius = F64(60 + seed % 7 * 20)
    round = arc(radius, F64(30 + seed % 83), count, start: F64(seed * 37))
    points = jittered(round.map(p => point(p.x * 1.01, p.y * 0.99)), 0.3, seed)
    :reliable(rim) = verdict_on(points, 0) else continue
    if (rim.fit.diameter() - 2 * radius).abs() > rim.fit.diameter_margin() { misleading += 1 }
  }

  misleading
}

test "a dense scan of an oval pot misleads no more often than a dozen points do" {
  expect misleading_ovals(each(24, 200)) <= misleading_ovals(12)
}

type Bearing = Int where 0 <= it < 360
type Bearings = List<Bearing> where it.size >= 5

// The rim is so large that its diameter is never uncertain, however its points are bunched.
fn at_bearings(bearings: [Bearing], turn: Bearing = 0) -> List<Point> {
  bearings.map(bearing => {
    angle = F64(bearing + turn).to_radians()
    point(7000 + 5000 * angle.cos(), -3000 + 5000 * angle.sin())
  })
}

// The whole degrees from each different bearing to the next one round, smallest first.
fn gaps_between(bearings: [Bearing]) -> List<Int> {
  Set.of(bearings)
    .keys()
    .map(bearing => {
      var gap = 1
      while not bearings.has((bearing + gap) % 360) { gap += 1 }
      gap
    })
    .sorted()
}

test "a round rim is reliable just when no gap takes over half of its arc" (
  bearings: Bearings,
  turn: Bearing,
  returns_to_start: Bool,
) {
  gaps = gaps_between(bearings)
  within_arc = gaps[..gaps.size - 1]
  degrees = within_arc.sum()
  points = at_bearings(bearings, turn)
  verdict = verdict_on(if returns_to_start { points + [points[0]] } else { points }, 0)

  // Exactly on a limit, either answer will do.
  if gaps.size < 5 or degrees < 18 or within_arc.any(gap => 2 * gap > degrees) {
    expect verdict is :doubtful(_)
  } else if degrees > 18 and within_arc.all(gap => 2 * gap < degrees) {
    expect verdict is :reliable(_)
  }
}

type Step = Int where 10 <= it <= 70

test "a repeated first point completes just the rims that have no break, and changes no other" (
  steps: List<Step>,
  last: Bearing,
  first: u8,
  turn: Bearing,
) {
  // The points go round by uneven steps as far as `last`, and the list may start at any of them.
  var bearings: List<Bearing> = [0], reached = 0
  for step in steps + List.filled(9, Step(40)) {
    reached += step
    if reached <= last { bearings.push(reached) }
  }

  bearings.swap(0, first % bearings.size)
  points = at_bearings(bearings, turn)
  closed = verdict_on(points + [points[0]], 0)
  :reliable(open) = verdict_on(points, 0) else {
    expect closed == verdict_on(points, 0)
    return
  }

  [widest, next_widest, ..] = gaps_between(bearings).reversed() else panic("there are five points")
  expect (open.fit.percent() - F64(360 - widest) / 3.6).abs() < 0.001

  // Exactly on a limit, either answer will do.
  if widest > 180 or widest > 2 * next_widest {
    expect closed == :reliable(open)
  } else if widest < 180 and widest < 2 * next_widest {
    expect closed == :reliable(Rim { fit: Fit { ..open.fit, share: 1 } })
  }
}

test "a complete rim's arc still leaves out its widest gap" {
  expect verdict_on(at_bearings([0, 30, 60, 100, 220, 0]), 0) is :doubtful(:gap_in_points)
  expect reliable(at_bearings([0, 30, 60, 120, 220, 0])).fit.percent() == 100
}

test "of two widest gaps, only one is the lost part" {
  expect verdict_on(at_bearings([0, 15, 30, 180, 195, 210]), 0) is :doubtful(:gap_in_points)
}

test "a gap is the last reason to be given" {
  points = at_bearings([0, 2, 4, 6, 30])
  expect verdict_on(points, 0) is :doubtful(:gap_in_points)
  expect verdict_on(points, 6000) is :doubtful(:wall_crosses_axis)
  expect verdict_on(points.map(p => p.scale(0.005)), 0) is :doubtful(:uncertain)
}

test "a lost decimal point that throws a point far from the rest never gives a diameter" {
  var tried = 0
  for seed in 0..2000 {
    exact = arc(F64(40 + seed % 7 * 30), F64(30 + seed % 83), 5 + seed % 8, start: F64(seed))
    var points = jittered(exact, 0.3, seed)
    at = seed / 8 % points.size
    if seed % 3 == 0 { points[at].x *= 10 } else { points[at].y *= 10 }

    sherd_width = distance(exact[0], exact[exact.size - 1])
    if exact.any(p => distance(p, points[at]) < 2 * sherd_width) { continue }
    expect verdict_on(points, 0) is :doubtful(_)
    tried += 1
  }

  expect tried > 1500
}

test "a sherd is usable if its only fault is its ±" {
  short = arc(30, 30)
  expect verdict_on(short, 0) is :doubtful(:uncertain)
  expect assess(each(short, arc(80, 90)), 0).usable is not none

  oval = arc(80, 270).map(p => point(p.x * 1.15, p.y))
  expect assess(each([], arc(80, 120, 4), arc(400, 17.9), oval), 0).usable is none
}

test "an uncertain sherd isn't usable if it also has a gap, or its wall crosses the axis" {
  gapped = at_bearings([0, 2, 4, 6, 30]).map(p => p.scale(0.005))
  (points, reach) = each((gapped, 0.0), (arc(30, 30), 60.0))
  expect verdict_on(points, reach) is :doubtful(:uncertain)
  expect assess(points, reach).usable is none
}
