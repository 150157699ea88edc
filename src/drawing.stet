// One fragment's drawing, at life size. The origin is the middle of its top edge.
part rings

import ./geometry { Point, Segment, are_below_top, bounds, distance, point, rounding, segments }
import ./profile { Profile }
import ./rim { Verdict }
import ./silhouette { inside_view, is_on, least_level_x, mirrored, outline_turns }
import ./wall { Wall }

// On paper. The zigzag of a dense scan would use up a gap's length on the spot, and a dashed line
// would look solid.
const min_dashed_step = 0.3

// Whole millimeters. Measurements are within a kilometer, so no reliable rim comes near the limit.
pub type Extent = Int where 0 <= it <= 1_000_000_000

// A ring is a level line.
pub type Role = outline | ring | axis
pub data Line { role: Role, points: List<Point> }

// The points to draw at 1:`scale`, which leave out each that's too near the last one kept. But both
// ends are kept, and so is the point that's furthest right. On an outline that's where the pot is
// widest, and without it the right half wouldn't reach as far as the measured wall.
pub fn Line.drawn_points(self, scale: Int) -> List<Point> {
  spacing = min_dashed_step * F64(scale)
  widest = @points.find_max_by(p => p.x)
  var kept = List<Point>()
  for at, p in @points {
    is_crowded = kept.last() is some(last) and distance(last, p) < spacing
    if not is_crowded or at == @points.size - 1 or at == widest { kept.push(p) }
  }

  kept
}

// The section is all that was measured. Every other line is reconstructed.
pub type Drawing {
  pub readonly section: List<Point>,
  pub readonly reconstructed: List<Line>,
  pub readonly width: Extent,
  pub readonly height: Extent,
}
  // Nothing is drawn outside the stated width and height.
  claim every p in @section { is_within(p, @width, @height) }
  claim every line in @reconstructed {
    every p in line.points { is_within(p, @width, @height) }
  }

pub spec fn is_within(p: Point, width: Extent, height: Extent) -> Bool {
  2 * p.x.abs() <= F64(width) and 0 <= p.y <= F64(height)
}

pub fn Drawing.new(wall: Wall, verdict: Verdict) -> Drawing {
  // Without a reliable diameter the section stands alone, and with one it never does.
  claim result.reconstructed.is_empty() == (verdict is :doubtful(_))

  // A lone section depends on nothing but its wall, so a rejected diameter can't change its size.
  claim if verdict is :doubtful(_) { identical(result, section_alone(wall)) }

  match verdict {
    :reliable(rim) => whole_pot(wall, rim.fit.radius)
    :doubtful(_) => section_alone(wall)
  }
}

pub fn whole_pot(wall: Wall, radius: F64) -> Drawing {
  claim not result.reconstructed.is_empty()

  lip = point(radius, -bounds(wall.surface()).low.y)
  framed(cut_open(wall, lip), reconstruct(Profile(wall, lip)))
}

pub fn section_alone(wall: Wall) -> Drawing {
  box = bounds(wall.surface())
  framed(cut_open(wall, point(-(box.low.x + box.high.x) / 2, -box.low.y)), [])
}

// The section is drawn on the left, as the mirror image of a wall whose lip is at `lip`.
fn cut_open(wall: Wall, lip: Point) -> List<Point> { mirrored(wall.surface().map(p => p + lip)) }

// The size is taken from the points that will be drawn, so that no line can be left out of it.
fn framed(take section: List<Point>, take reconstructed: List<Line>) -> Drawing {
  proved require are_below_top(section)
  proved require every line in reconstructed { are_below_top(line.points) }

  var (width, height) = size_of(section)
  for at, line in reconstructed {
    invariant every seen in reconstructed[..at] {
      every p in seen.points { is_within(p, width, height) }
    }

    (line_width, line_height) = size_of(line.points)
    width = max(width, line_width)
    height = max(height, line_height)
  }

  Drawing { section, reconstructed, width, height }
}

fn size_of(points: [Point]) -> (Extent, Extent) {
  claim if are_below_top(points) {
    every p in points { is_within(p, result.0, result.1) }
  }

  (extent(points.map(p => 2 * p.x.abs())), extent(points.map(p => p.y)))
}

// The outside of the pot on the right of the axis, and its inside on the left.
fn reconstruct(profile: Profile) -> List<Line> {
  claim not result.is_empty()
  claim every line in result { are_below_top(line.points) }

  bottom = bounds(profile.closed_section).high.y
  var lines = outer_rings(profile)
  lines.append(inner_rings(profile))
  lines.push(Line { role: :outline, points: profile.outside })
  lines.push(Line { role: :axis, points: [point(0, 0), point(0, bottom)] })
  lines
}

// The whole millimeters that cover each of the lengths.
fn extent(lengths: [F64]) -> Extent {
  claim every length in lengths { length <= F64(result) }

  longest = lengths.max() else 0
  longest.ceil().to_int(0, 1_000_000_000) else panic("a pot is less than 1,000 km across")
}
