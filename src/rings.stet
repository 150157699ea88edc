// Chooses a pot's level lines. Each is a ring around the pot, such as its mouth, seen edge on.
// They're chosen at life size, and only `clear_of_outline` has to wait for the plate's scale.
part of drawing

// Dashed lines that are closer than this would run together into a solid one when they're reduced.
const ring_spacing_mm = 4.0

// On paper. A ring and an outline that run closer than this fill each other's gaps.
const outline_clearance = 0.4

// A shorter line can hardly be seen, as where a boss all but reaches the axis. So it gives way to a
// longer one.
const speck_mm = 3.0

const min_base_mm = 3.0

// The places on one half of a pot that call for a ring. It takes both kinds of turn to find them
// all.
data Edges {
  mouth: Point,
  bottom: Point? = none,
  // These include the edge of whatever hides a part of the wall, where the wall itself may not
  // turn.
  outline_turns: List<Point>,
  // These include a turn that the outline misses, because it's at its end or behind a boss.
  wall_turns: List<Point>,
}

// Where two rings would crowd each other, the one whose edge comes first here is drawn. Each list
// of turns has the sharpest first.
fn Edges.by_priority(self) -> List<Point> {
  var edges: List<Point> = [@mouth]
  if @bottom is some(bottom) { edges.push(bottom) }
  edges + @outline_turns + @wall_turns
}

// On the right half, each ring runs from its edge to the axis.
fn outer_rings(profile: Profile) -> List<Line> {
  claim every line in result { are_below_top(line.points) }

  edges = Edges {
    mouth: profile.outside[0],
    bottom: bottom_edge(profile.outer_face),
    outline_turns: outline_turns(profile.outside),
    wall_turns: profile.turns.map(turn => turn.point).filter(p => is_on(profile.outside, p)),
  }

  var kept = List<Segment>()
  for edge in edges.by_priority() {
    if has_room(edge, kept) { kept.push(Segment { start: edge, end: point(0, edge.y) }) }
  }

  kept.map(ring => Line { role: :ring, points: [ring.start, ring.end] })
}

// On the cut-open half, only a part of a ring may show, or none of it.
fn inner_rings(profile: Profile) -> List<Line> {
  claim every line in result { are_below_top(line.points) }

  edges = Edges {
    mouth: profile.inside[0],
    outline_turns: outline_turns(profile.inside),
    wall_turns: profile.turns.filter(turn => turn.is_inner_or_lip).map(turn => turn.point),
  }

  sides = segments(profile.closed_section)
  var kept = List<Segment>(), specks = List<Segment>()
  for edge in edges.by_priority() {
    invariant every ring in specks { are_below_top([ring.start, ring.end]) }

    // This comes first, since a scan has many edges at each turn, and each view takes a search.
    if not has_room(edge, kept) { continue }

    ring = inside_view(sides, edge) else continue
    if ring.start.x - ring.end.x < speck_mm { specks.push(ring) } else { kept.push(ring) }
  }

  // The specks get whatever room the longer lines have left.
  for speck in specks {
    invariant every ring in kept { are_below_top([ring.start, ring.end]) }

    if has_room(speck.start, kept) { kept.push(speck) }
  }

  kept.map(ring => Line { role: :ring, points: mirrored([ring.start, ring.end]) })
}

fn has_room(edge: Point, rings: [Segment]) -> Bool {
  rings.all(ring => (ring.start.y - edge.y).abs() >= ring_spacing_mm)
}

// Where the pot stood, which is where the outer face first reaches its greatest depth. It's none if
// the wall just broke off there, and doesn't go on toward the axis.
fn bottom_edge(outer_face: [Point]) -> Point? {
  claim if are_below_top(outer_face) and result is some(edge) { not (edge.y < 0) }

  depth = bounds(outer_face).high.y
  deepest = outer_face.filter(p => p.y == depth)
  (foot, last_deepest) = (deepest[0], deepest[deepest.size - 1])
  end = outer_face[outer_face.size - 1]
  has_enough_base = foot.x - min(last_deepest.x, end.x) >= min_base_mm - rounding

  // A very narrow base has less than that to give, so there it's enough that most of it survives.
  ends_over_halfway_to_axis = end.x < foot.x / 2
  if has_enough_base or ends_over_halfway_to_axis { foot } else { none }
}

// One of its lines, as it's drawn at 1:`scale`. Where the outline runs along a ring, as on a base
// that's nearly level, the ring starts from where they part. Nothing is left of it if they reach
// the axis together.
pub fn Drawing.clear_of_outline(self, line: Line, scale: Int) -> Line {
  claim if line.role is not :ring { identical(result, line) }
  claim if stays_within(line, self) { stays_within(result, self) }

  if line.role is not :ring { return line }
  outline = @reconstructed.first_where(other => other.role is :outline)
    else panic("a pot with rings has an outline")

  edge = line.points[0]
  clearance = outline_clearance * F64(scale)
  parting = least_level_x(outline.drawn_points(scale), edge.y - clearance, edge.y + clearance)
    else return line
  if not (parting < edge.x) { return line }
  Line { role: :ring, points: [point(max(parting, 0), edge.y), point(0, edge.y)] }
}

spec fn stays_within(line: Line, whole: Drawing) -> Bool {
  every p in line.points { is_within(p, whole.width, whole.height) }
}
