// One fragment's drawing, at life size. The origin is the middle of its top edge.
import ./geometry { Point, Segment, are_below_top, bounds, point, rounding, segments }
import ./rim { Verdict }
import ./silhouette { corners, innermost, inside_view, is_on, mirrored, outermost, turns }
import ./wall { Wall }

// Dashed lines that are closer than this would run together into a solid one when they're reduced.
const ring_spacing_mm = 4.0

// A shorter line can hardly be seen, as where a boss all but reaches the axis. So it gives way to a
// longer one.
const speck_mm = 3.0

const min_base_mm = 3.0

// Whole millimeters. Measurements are within a kilometer, so no reliable rim comes near the limit.
pub type Extent = Int where 0 <= it <= 1_000_000_000

// A ring is a circle around the pot, such as its mouth, which from the side is a level line.
pub type Role = outline | ring | axis
pub data Line { role: Role, points: List<Point> }

// The section is all that was measured. Every other line is reconstructed.
pub type Drawing {
  pub readonly section: List<Point>,
  pub readonly reconstructed: List<Line>,
  pub readonly width: Extent,
  pub readonly height: Extent,
}
  // Nothing is drawn outside the stated width and height.
  claim every p in @section { is_within(p, @width, @height) }
  claim every line in @reconstructed {
    every p in line.points { is_within(p, @width, @height) }
  }

pub spec fn is_within(p: Point, width: Extent, height: Extent) -> Bool {
  2 * p.x.abs() <= F64(width) and 0 <= p.y <= F64(height)
}

pub fn Drawing.new(wall: Wall, verdict: Verdict) -> Drawing {
  // Without a reliable diameter the section stands alone, and with one it never does.
  claim result.reconstructed.is_empty() == (verdict is :doubtful(_))

  // A lone section depends on nothing but its wall, so a rejected diameter can't change its size.
  claim if verdict is :doubtful(_) { identical(result, section_alone(wall)) }

  match verdict {
    :reliable(rim) => whole_pot(wall, rim.radius())
    :doubtful(_) => section_alone(wall)
  }
}

pub fn whole_pot(wall: Wall, radius: F64) -> Drawing {
  claim not result.reconstructed.is_empty()

  lip = point(radius, -bounds(wall.surface()).low.y)
  framed(cut_open(wall, lip), reconstruct(wall, lip))
}

pub fn section_alone(wall: Wall) -> Drawing {
  box = bounds(wall.surface())
  framed(cut_open(wall, point(-(box.low.x + box.high.x) / 2, -box.low.y)), [])
}

// The section is drawn on the left, as the mirror image of a wall whose lip is at `lip`.
fn cut_open(wall: Wall, lip: Point) -> List<Point> { mirrored(wall.surface().map(p => p + lip)) }

// The size is taken from the points that will be drawn, so that no line can be left out of it.
fn framed(take section: List<Point>, take reconstructed: List<Line>) -> Drawing {
  proved require are_below_top(section)
  proved require every line in reconstructed { are_below_top(line.points) }

  var (width, height) = size_of(section)
  for at, line in reconstructed {
    invariant every seen in reconstructed[..at] {
      every p in seen.points { is_within(p, width, height) }
    }

    (line_width, line_height) = size_of(line.points)
    width = max(width, line_width)
    height = max(height, line_height)
  }

  Drawing { section, reconstructed, width, height }
}

fn size_of(points: [Point]) -> (Extent, Extent) {
  claim if are_below_top(points) {
    every p in points { is_within(p, result.0, result.1) }
  }

  (extent(points.map(p => 2 * p.x.abs())), extent(points.map(p => p.y)))
}

// The outside of the pot on the right of the axis, and its inside on the left.
fn reconstruct(wall: Wall, lip: Point) -> List<Line> {
  proved require are_below_top(wall.surface().map(p => p + lip))
  claim not result.is_empty()
  claim every line in result { are_below_top(line.points) }

  // The break closes the surface here, since on a level wall it's the edge that shows.
  surface = (wall.surface() + wall.inner.last_items(1)).map(p => p + lip)
  outer = wall.outer.map(p => p + lip)
  outside = outermost(surface, visible_depth(outer, surface))
  inside = innermost(surface, visible_depth(wall.inner.map(p => p + lip), surface))
  prove are_below_top(surface) and are_below_top(outer)
  axis = Line { role: :axis, points: [point(0, 0), point(0, bounds(surface).high.y)] }

  // A turn can be in view without being a corner of either silhouette, as it is at the end of one,
  // or behind a boss. The break is left out, since it isn't a turn of the pot.
  sharp = turns(surface[..surface.size - 1])
  seen_outside = sharp.map(at => surface[at]).filter(p => is_on(outside, p))
  on_lip_or_inside = sharp.filter(at => at <= wall.inner.size).map(at => surface[at])

  var lines = outer_rings(outside.first_items(1) + base(outer) + corners(outside) + seen_outside)
  lines.append(inner_rings(inside.first_items(1) + corners(inside) + on_lip_or_inside, surface))
  lines.push(Line { role: :outline, points: outside })
  lines.push(axis)
  lines
}

// A face is seen as far down as it was measured. One that's just the level top of the wall, as on a
// flat lid, can't be seen from the side, so the wall's edge is shown.
fn visible_depth(face: [Point], surface: [Point]) -> F64 {
  depth = bounds(face).high.y
  if depth > 0 { depth } else { bounds(surface).high.y }
}

// Where the pot stood, if the outer face goes on toward the axis from where it first reaches its
// lowest. Otherwise the wall just broke off. Of a very narrow base, over half is enough.
fn base(outer: [Point]) -> List<Point> {
  claim if are_below_top(outer) { are_below_top(result) }

  bottom = bounds(outer).high.y
  end = outer[outer.size - 1]
  lowest = outer.filter(p => p.y == bottom)
  nearest = min(end.x, lowest[lowest.size - 1].x)
  lowest.first_items(1).filter(p => p.x - nearest >= min_base_mm - rounding or end.x < p.x / 2)
}

// A ring from each edge to the axis. Where two would crowd each other, the earlier one is kept.
fn outer_rings(edges: [Point]) -> List<Line> {
  claim if are_below_top(edges) {
    every line in result { are_below_top(line.points) }
  }

  spaced(edges.map(edge => Segment { start: edge, end: point(0, edge.y) }))
    .map(ring => Line { role: :ring, points: [ring.start, ring.end] })
}

// The same on the cut-open half, where only a part of a ring may show, or none of it.
fn inner_rings(edges: [Point], surface: [Point]) -> List<Line> {
  claim if are_below_top(edges) {
    every line in result { are_below_top(line.points) }
  }

  sides = segments(surface)
  var kept = List<Segment>(), specks = List<Segment>()
  for edge in edges {
    // This comes first, since a scan has many edges at each turn, and each view takes a search.
    if not has_room(edge, kept) { continue }

    ring = inside_view(sides, edge) else continue
    if ring.start.x - ring.end.x < speck_mm { specks.push(ring) } else { kept.push(ring) }
  }

  spaced(kept + specks).map(ring => Line { role: :ring, points: mirrored([ring.start, ring.end]) })
}

fn spaced(rings: [Segment]) -> List<Segment> {
  claim every ring in result {
    any given in rings { identical(ring, given) }
  }

  var kept = List<Segment>()
  for ring in rings {
    if has_room(ring.start, kept) { kept.push(ring) }
  }

  kept
}

fn has_room(edge: Point, rings: [Segment]) -> Bool {
  rings.all(ring => (ring.start.y - edge.y).abs() >= ring_spacing_mm)
}

// The whole millimeters that cover each of the lengths.
fn extent(lengths: [F64]) -> Extent {
  claim every length in lengths { length <= F64(result) }

  longest = lengths.max() else 0
  longest.ceil().to_int(0, 1_000_000_000) else panic("a pot is less than 1,000 km across")
}
