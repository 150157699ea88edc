// One fragment's drawing, at life size. The origin is the middle of its top edge.
import ./geometry { Point, bounds, point }
import ./rim { Verdict }
import ./silhouette { corners, innermost, mirrored, outermost }
import ./wall { Wall }

// Dashed lines that are closer than this would run together into a solid one when they're reduced.
const ring_spacing_mm = 4.0

// Whole millimeters. Measurements are within a kilometer, so no reliable rim comes near the limit.
pub type Extent = Int where 0 <= it <= 1_000_000_000

// A ring is a circle around the pot, such as its mouth, which from the side is a level line.
pub type Role = outline | ring | axis
pub data Line { role: Role, points: List<Point> }

// The section is all that was measured. Every other line is reconstructed.
pub type Drawing {
  pub readonly section: List<Point>,
  pub readonly reconstructed: List<Line>,
  pub readonly width: Extent,
  pub readonly height: Extent,
}

pub fn Drawing.new(wall: Wall, verdict: Verdict) -> Drawing {
  // Without a reliable diameter the section stands alone, and with one it never does.
  claim result.reconstructed.is_empty() == (verdict is :doubtful(_))

  box = bounds(wall.surface())
  lip_x = match verdict {
    :reliable(rim) => rim.radius()
    :doubtful(_) => -(box.low.x + box.high.x) / 2
  }

  lip = point(lip_x, -box.low.y)
  Drawing {
    section: mirrored(wall.surface().map(p => p + lip)),
    reconstructed: if verdict is :reliable(_) { reconstruct(wall, lip) } else { [] },
    width: extent(2 * max(lip.x + box.high.x, -(lip.x + box.low.x))),
    height: extent(box.high.y - box.low.y),
  }
}

// The outside of the pot on the right of the axis, and its inside on the left.
fn reconstruct(wall: Wall, lip: Point) -> List<Line> {
  // The break closes the surface here, since on a level wall it's the edge that shows.
  surface = (wall.surface() + wall.inner.last_items(1)).map(p => p + lip)
  outer = wall.outer.map(p => p + lip)
  outside = outermost(surface, visible_depth(outer, surface))
  inside = innermost(surface, visible_depth(wall.inner.map(p => p + lip), surface))
  axis = Line { role: :axis, points: [point(0, 0), point(0, bounds(surface).high.y)] }

  var lines = rings(outside.first_items(1) + base(outer) + corners(outside))
  lines.append(rings(mirrored(inside.first_items(1) + corners(inside))))
  lines.push(Line { role: :outline, points: outside })
  lines.push(axis)
  lines
}

// A face is seen as far down as it was measured. One that's just the level top of the wall, as on a
// flat lid, can't be seen from the side, so the wall's edge is shown.
fn visible_depth(face: [Point], surface: [Point]) -> F64 {
  depth = bounds(face).high.y
  if depth > 0 { depth } else { bounds(surface).high.y }
}

// Where the pot stood, if the outer face goes on past its lowest point and ends at least halfway
// to the axis. Otherwise the wall just broke off, and the drawing stays open.
fn base(outer: [Point]) -> List<Point> {
  bottom = bounds(outer).high.y
  end = outer[outer.size - 1]
  outer.filter(p => p.y == bottom and end.x < p.x / 2).first_items(1)
}

// A line from each point to the axis. Where two would crowd each other, the earlier one is kept.
fn rings(edges: [Point]) -> List<Line> {
  var kept = List<Point>()
  for edge in edges {
    if kept.all(other => (other.y - edge.y).abs() >= ring_spacing_mm) { kept.push(edge) }
  }

  kept.map(edge => Line { role: :ring, points: [edge, point(0, edge.y)] })
}

fn extent(mm: F64) -> Extent {
  mm.ceil().to_int(0, 1_000_000_000) else panic("a pot is less than 1,000 km across")
}
