// A wall in its place on the right of a pot's axis, and what shows of it from each side.
import ./geometry { Point, are_below_top, bounds }
import ./silhouette { innermost, outermost, turn_positions }
import ./wall { Wall }

pub data Turn { point: Point, is_inner_or_lip: Bool }

pub type Profile {
  pub readonly closed_section: List<Point>,  // the wall's surface, and then its break
  pub readonly outer_face: List<Point>,
  pub readonly outside: List<Point>,  // its outline, as seen from outside the pot
  pub readonly inside: List<Point>,   // and as seen from the axis
  pub readonly turns: List<Turn>,     // the sharpest first, whether or not they show
}
  claim are_below_top(@closed_section) and are_below_top(@outer_face)
  claim are_below_top(@outside) and are_below_top(@inside)
  claim every turn in @turns { not (turn.point.y < 0) }

pub fn Profile.new(wall: Wall, lip: Point) -> Profile {
  proved require are_below_top(wall.surface().map(p => p + lip))

  surface = wall.surface().map(p => p + lip)
  outer_face = wall.outer.map(p => p + lip)
  inner_face = wall.inner.map(p => p + lip)

  // The break isn't a turn of the pot, so turns are found on the surface alone.
  turns = turn_positions(surface)
    .map(at => Turn { point: surface[at], is_inner_or_lip: wall.is_inner_or_lip(at) })

  // But it's part of the outlines, since on a level wall it's the edge that shows.
  closed_section = surface + surface.first_items(1)
  outside = outermost(closed_section, visible_depth(outer_face, closed_section))
  inside = innermost(closed_section, visible_depth(inner_face, closed_section))
  Profile { closed_section, outer_face, outside, inside, turns }
}

// A face is seen as far down as it was measured. One that's just the level top of the wall, as on a
// flat lid, can't be seen from the side, so the wall's edge is shown.
fn visible_depth(face: [Point], section: [Point]) -> F64 {
  depth = bounds(face).high.y
  if depth > 0 { depth } else { bounds(section).high.y }
}
