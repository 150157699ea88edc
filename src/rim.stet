// Estimates a rim's diameter and surviving share, and decides whether they can be relied on.
import math { tau }
import ./circle { Circle }
import ./geometry { Point }
import ./stated { Stated }

// Any three points fit a circle exactly, so it takes more to notice an irregular rim.
const min_points = 5
const min_share = 0.05
const max_scatter = 0.02
pub const max_margin = 0.1

// A circle can pass close to both a stray point and the cluster of good ones, and then the other
// figures all look sound. What gives it away is the empty arc between them.
const max_gap = 0.5

// Points that happen to fit perfectly still weren't measured more finely than this.
const least_error_mm = 0.2

// A rim that isn't round is out in the same way at neighboring points, so beyond this many, more
// of them don't make its diameter any surer.
const max_credited_points = 12

// What a rim's points show, whether or not it can be relied on.
pub type Fit {
  pub readonly radius: F64,
  pub readonly share: F64,  // as a fraction of the whole rim
  scatter: F64,  // how far the points typically are from the circle, as a fraction of the radius
  margin: F64,  // the radius's ±, as a fraction of the radius
  gap: F64,  // the widest gap within the points' arc, as a fraction of that arc
}

// The part of a circle that points lie along, and the widest gap between neighbors within it. Both
// are in radians.
data Arc { angle: F64, widest_gap: F64 }

// A reliable estimate. Only this module can make one.
pub type Rim { pub readonly fit: Fit }
  // At least 5% of the rim survives, it's round to within 2%, and its size is known to within 10%.
  claim @fit.share >= 0.05 and @fit.scatter <= 0.02 and @fit.margin <= 0.1
  // No more than half of its arc is in one gap.
  claim @fit.gap <= 0.5

// A sherd that can be joined to others, since nothing is wrong with it but perhaps its ±.
pub type Usable { pub readonly fit: Fit, pub readonly inward_reach: F64 }
  claim @fit.share >= 0.05 and @fit.scatter <= 0.02 and @fit.gap <= 0.5
  claim @inward_reach <= @fit.radius * (1 + @fit.margin)

pub table Doubt     | reason: Str {
  too_few_points    | "too few rim points"
  too_short         | "rim too short"
  irregular         | "rim irregular"
  uncertain         | "diameter uncertain"
  wall_crosses_axis | "wall crosses axis"
  gap_in_points     | "gap in rim points"
}

pub type Verdict = reliable(Rim) | doubtful(Doubt)

// A verdict doesn't say whether a sherd is usable, since `uncertain` hides the reasons after it.
pub data Assessment { verdict: Verdict, usable: Usable? }

pub fn Fit.diameter(self) -> F64 { 2 * @radius }
pub fn Fit.diameter_margin(self) -> F64 { @diameter() * @margin }

pub fn Rim.stated(self) -> Stated { Stated(@fit.diameter(), @fit.diameter_margin(), @fit.share) }

// `inward_reach` is how far the fragment's wall reaches from the lip toward the axis.
pub fn assess(points: [Point], inward_reach: F64) -> Assessment {
  claim if points.size < 5 { result.verdict is :doubtful(:too_few_points) }

  // A rim has too few points exactly when it lacks five different ones.
  claim if are_numbers(points) {
    (result.verdict is not :doubtful(:too_few_points))
      == any chosen: List<Point> { are_five_different(chosen, points) }
  }

  // A rim's share is the arc that its points cover, unless they go all the way round.
  spec different = without_repeats(points)
  claim if result.verdict is :reliable(rim) {
    circle.fit(different) is some(best)
      and is_share_of(rim.fit.share, spanned_arc(different, best.center), points)
  }

  // The ± that a rim is judged by, and keeps, gives credit for a dozen different points at most.
  claim if result.verdict is :reliable(rim) {
    circle.fit(different) is some(best)
      and radius_error(best, different) is some(error)
      and identical(rim.fit.radius, best.radius)
      and rim.fit.margin == 2 * error * (F64(max(different.size, 12)) / 12).sqrt() / best.radius
  }

  // A reliable rim is usable, with the same figures. Of the doubtful, only an uncertain one can be.
  claim match result.verdict {
    :reliable(rim) => result.usable is some(sherd) and identical(sherd.fit, rim.fit)
    :doubtful(doubt) => result.usable is none or doubt is :uncertain
  }

  claim if result.usable is some(sherd) { identical(sherd.inward_reach, inward_reach) }

  // A point that was entered twice is no more evidence than it was once.
  distinct = without_repeats(points)
  prove if are_numbers(points) and distinct.size >= 5 { are_five_different(distinct, points) }
  prove every chosen: List<Point> {
    if are_five_different(chosen, points) { distinct.size >= 5 }
  } by {
    pigeonhole(chosen, p => p, distinct)
  }

  if distinct.size < min_points { return unusable(:too_few_points) }

  fit = measure(distinct, points.first() == points.last()) else return unusable(:too_short)
  judge(fit, inward_reach)
}

// A point that holds a NaN isn't equal to itself. The CSV reader refuses those.
spec fn are_numbers(points: [Point]) -> Bool {
  every p in points { p == p }
}

spec fn are_five_different(chosen: [Point], points: [Point]) -> Bool {
  chosen.size >= 5 and chosen.all_distinct(p => p) and every p in chosen { points.has(p) }
}

spec fn is_share_of(share: F64, arc: Arc, listed: [Point]) -> Bool {
  covered = arc.angle / tau
  has_no_break = covered > 0.5 and tau - arc.angle <= 2 * arc.widest_gap
  share == if has_no_break and listed.first() == listed.last() { 1 } else { covered }
}

fn without_repeats(points: [Point]) -> List<Point> {
  claim if are_numbers(points) { result.all_distinct(p => p) }
  claim every p in result { p != p or points.has(p) }
  claim every p in points { p != p or result.has(p) }

  var sorted = points.sorted_by(p => (p.x, p.y))
  sorted.dedup()
  sorted
}

// Each test is negated so that a value that isn't a number fails it.
fn judge(fit: Fit, inward_reach: F64) -> Assessment {
  spec is_otherwise_sound = fit.share >= 0.05
    and fit.scatter <= 0.02
    and fit.margin <= 0.1
    and inward_reach <= fit.radius * (1 + fit.margin)

  // A sound rim is never turned down, and a gap is the reason only when there's no other.
  claim (result.verdict is :reliable(_)) == (is_otherwise_sound and fit.gap <= 0.5)
  claim (result.verdict is :doubtful(:gap_in_points))
    == (is_otherwise_sound and not (fit.gap <= 0.5))

  if not fit.is_long_enough() { return unusable(:too_short) }
  if not fit.is_round() { return unusable(:irregular) }

  // These make a sherd unusable too, even when its ± is the reason that's given.
  fault: Doubt? = if not fit.has_room_for(inward_reach) {
    :wall_crosses_axis
  } else if not fit.has_no_gap() {
    :gap_in_points
  } else {
    none
  }

  usable: Usable? = if fault is none { Usable { fit, inward_reach } } else { none }
  verdict: Verdict = if not (fit.margin <= max_margin) {
    :doubtful(:uncertain)
  } else if fault is some(doubt) {
    :doubtful(doubt)
  } else {
    :reliable(Rim { fit })
  }

  Assessment { verdict, usable }
}

fn unusable(doubt: Doubt) -> Assessment { Assessment { verdict: :doubtful(doubt), usable: none } }

fn Fit.is_long_enough(self) -> Bool { @share >= min_share }
fn Fit.is_round(self) -> Bool { @scatter <= max_scatter }
fn Fit.has_room_for(self, inward_reach: F64) -> Bool { inward_reach <= @radius * (1 + @margin) }
fn Fit.has_no_gap(self) -> Bool { @gap <= max_gap }

// Returns none if the points show no curve.
fn measure(points: [Point], returns_to_start: Bool) -> Fit? {
  best = try circle.fit(points)
  error_mm = try radius_error(best, points)
  widening = (F64(max(points.size, max_credited_points)) / F64(max_credited_points)).sqrt()
  arc = spanned_arc(points, best.center)
  Fit {
    radius: best.radius,
    share: if returns_to_start and arc.goes_round() { 1 } else { arc.angle / tau },
    scatter: scatter_mm(best, points) / best.radius,
    margin: 2 * error_mm * widening / best.radius,
    gap: arc.widest_gap / arc.angle,
  }
}

fn scatter_mm(best: Circle, points: [Point]) -> F64 {
  (best.squared_error(points) / F64(points.size - 3)).sqrt()
}

// The radius's standard error in millimeters, if each point's error is independent of the others'.
fn radius_error(best: Circle, points: [Point]) -> F64? {
  max(scatter_mm(best, points), least_error_mm) * (try best.radius_sensitivity(points))
}

// Whether the rest of the circle could be just one more step between points, and not a lost part.
fn Arc.goes_round(self) -> Bool { @angle / tau > 0.5 and tau - @angle <= 2 * @widest_gap }

// The widest gap between the points is taken to be the part that's lost.
fn spanned_arc(points: [Point], center: Point) -> Arc {
  angles = points.map(p => (p.y - center.y).atan2(p.x - center.x)).sorted_by(angle => angle)
  var gaps: List<F64> = [angles[0] + tau - angles[angles.size - 1]]
  for at in 1..angles.size { gaps.push(angles[at] - angles[at - 1]) }
  gaps.sort_by(gap => -gap)
  Arc { angle: tau - gaps[0], widest_gap: gaps[1] }
}
