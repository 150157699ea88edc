// What can be seen of a wall once it's turned around the pot's axis. x grows outward.
import ./geometry { Point, Segment, are_below_top, distance, point, rounding, segments }

// A turn is at least this sharp, between the points this far before and after it, so that neither a
// smooth curve nor the noise in closely spaced points counts as one.
const turn_degrees = 30.0
const turn_reach_mm = 3.0

// The outer edge of a connected line, from its top down to `bottom`, which is one of its depths.
// It leaves out whatever is hidden, such as the hollow under a hooked rim.
pub fn outermost(line: [Point], bottom: F64) -> List<Point> {
  claim if are_below_top(line) { are_below_top(result) }

  var depths = line.map(p => p.y).filter(y => y <= bottom).sorted_by(y => y)
  depths.dedup()
  prove if are_below_top(line) {
    every y in depths { not (y < 0) }
  }

  // The line doesn't cross itself, so one segment is outermost between each depth and the next.
  // A level one is in no band, but may reach beyond those above and below it.
  var bands: List<Segment?> = List.filled(depths.size - 1, none)
  var level_reach = List.filled(depths.size, -F64.infinity())
  for segment in segments(line) {
    invariant if are_below_top(line) {
      every band in bands { is_below_top(band) }
    }

    first = depths.partition_point(y => y < segment.top())
    if segment.is_level() and segment.top() <= bottom {
      level_reach[first] = max(level_reach[first], segment.right())
    }

    for at in first..bands.size {
      if depths[at] >= segment.bottom() { break }
      piece = Segment {
        start: at_depth(segment, depths[at]),
        end: at_depth(segment, depths[at + 1]),
      }

      if bands[at] is some(best) and middle_x(best) >= middle_x(piece) { continue }
      bands[at] = piece
    }
  }

  var outline = List<Point>()
  for at, y in depths {
    below =
      bands.get(at).map(band => band else panic("a connected line passes through every depth"))
    reach = level_reach[at]
    is_beyond_above = outline.last_items(1).all(p => p.x < reach)
    is_beyond_below = if below is some(piece) { piece.start.x < reach } else { true }
    if is_beyond_above and is_beyond_below { outline.push(point(reach, y)) }
    if below is some(piece) { outline.extend([piece.start, piece.end]) }
  }

  outline.dedup()
  outline
}

spec fn is_below_top(band: Segment?) -> Bool {
  if band is some(piece) { not (piece.start.y < 0 or piece.end.y < 0) } else { true }
}

pub fn innermost(line: [Point], bottom: F64) -> List<Point> {
  mirrored(outermost(mirrored(line), bottom))
}

pub fn mirrored(line: [Point]) -> List<Point> { line.map(p => point(-p.x, p.y)) }

// Whether it's one of the points of an outline that `outermost` gave.
pub fn is_on(outline: [Point], p: Point) -> Bool {
  first = outline.partition_point(other => other.y < p.y)
  last = outline.partition_point(other => other.y <= p.y)
  outline[first..last].has(p)
}

// The positions where a line turns sharply, as at a neck or a carination. The sharpest comes first.
pub fn turn_positions(line: [Point]) -> List<Int> {
  claim every at in result { 0 <= at < line.size }

  // A point that's within reach along the line is within reach, so a scan's many are passed over.
  var along: List<F64> = [0]
  for segment in segments(line) {
    along.push(along[along.size - 1] + distance(segment.start, segment.end))
  }

  reach = turn_reach_mm - rounding
  var found = List<(F64, Int)>()
  for at, here in line {
    near_from = along.partition_point(mm => mm <= along[at] - reach)
    near_to = along.partition_point(mm => mm < along[at] + reach)
    before = line[..near_from].last_where(p => distance(p, here) >= reach) else continue
    after = line[near_to..].first_where(p => distance(p, here) >= reach) else continue
    turn = degrees_between(here - before, after - here)
    if turn >= turn_degrees { found.push((turn, at)) }
  }

  found.sorted_by(((turn, _)) => -turn).map(((_, at)) => at)
}

// An outline's turns, which include the edge of whatever hides a part of the wall. A level step
// counts only at its end nearer the axis, so that a line from there doesn't retrace it.
pub fn outline_turns(outline: [Point]) -> List<Point> {
  claim if are_below_top(outline) { are_below_top(result) }

  turn_positions(outline).filter_map(at => {
    here = outline[at]
    neighbors = outline[..at].last_items(1) + outline[at + 1..].first_items(1)
    if neighbors.any(p => p.y == here.y and p.x < here.x) { none } else { here }
  })
}

// What shows of the ring through a point of a section, when the pot is cut open. It starts beyond
// any level side that it would retrace, and runs to the axis, or to a part of the section that's in
// the way, such as a boss. It's none if the section hides it.
pub fn inside_view(sides: [Segment], edge: Point) -> Segment? {
  claim if result is some(ring) {
    identical(ring.start.y, edge.y) and identical(ring.end.y, edge.y)
  }

  touching = sides.filter(side => side.top() <= edge.y <= side.bottom())
  var start = edge.x
  for side in touching.filter(side => side.is_level()).sorted_by(side => -side.right()) {
    if side.right() >= start { start = min(start, side.left()) }
  }

  // An odd number of sides beyond it means that it starts in the clay.
  beyond = touching
    .filter(side => edge.y < side.bottom())
    .map(side => side.x_at(edge.y))
    .filter(x => x < start - rounding)
  if start <= 0 or beyond.size % 2 == 1 { return none }

  Segment { start: point(start, edge.y), end: point(max(beyond.max() else 0, 0), edge.y) }
}

// How near the axis an outline gets between two depths while it's within 30° of level, if it ever
// is.
pub fn least_level_x(outline: [Point], top: F64, bottom: F64) -> F64? {
  var ends = List<Point>()
  for segment in segments(outline) {
    is_steep = 2 * (segment.bottom() - segment.top()) > distance(segment.start, segment.end)
    if is_steep { continue }

    ends.append([segment.start, segment.end].filter(p => top <= p.y <= bottom))
    for y in [top, bottom] {
      if segment.top() < y < segment.bottom() { ends.push(at_depth(segment, y)) }
    }
  }

  ends.map(p => p.x).min()
}

fn degrees_between(a: Point, b: Point) -> F64 { a.cross(b).atan2(a.dot(b)).abs().to_degrees() }

fn middle_x(segment: Segment) -> F64 { (segment.start.x + segment.end.x) / 2 }

fn at_depth(segment: Segment, y: F64) -> Point {
  // Rounding could put it just beyond both ends, and so add a millimeter to the drawing's width.
  point(min(max(segment.x_at(y), segment.left()), segment.right()), y)
}
