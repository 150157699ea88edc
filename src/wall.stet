// The measured section through a fragment's wall. x grows outward, and y downward.
import ./geometry { Point, bounds, crossing, signed_area }

// In square millimeters. Rounding can give a wall of no thickness an area just above zero.
const min_area = 0.001

// Both faces run from the lip down to the break. The origin is the first outer point, which is the
// edge of the lip that the rim's curve was measured along.
pub type Wall { pub readonly outer: List<Point>, pub readonly inner: List<Point> }

pub type Flaw = too_few_points | crosses_itself(near: Point) | inside_out

pub fn Wall.new(outer: [Point], inner: [Point]) -> Wall {
  if outer.size < 2 or inner.size < 2 { fail Flaw.too_few_points }
  section = outer + inner.reversed()
  if crossing(section) is some(near) { fail Flaw.crosses_itself(near) }
  if signed_area(section) < min_area { fail Flaw.inside_out }

  lip = outer[0]
  Wall { outer: outer.map(p => p - lip), inner: inner.map(p => p - lip) }
}

// The line up the inner face, over the lip and down the outer face. The break closes it.
pub fn Wall.surface(self) -> List<Point> { @inner.reversed() + @outer }

// Whether the point at this position in `surface` is on the inner face, or is the edge of the lip.
pub fn Wall.is_inner_or_lip(self, position: Int) -> Bool { position <= @inner.size }

// How far the wall reaches from the lip toward the pot's axis.
pub fn Wall.inward_reach(self) -> F64 { -bounds(@surface()).low.x }

// In whole millionths of a millimeter, so that equal heights are equal from any origin.
pub fn Wall.rounded_height(self) -> F64 {
  box = bounds(@surface())
  ((box.high.y - box.low.y) * 1e6).round()
}

pub fn Flaw.message(self) -> Text {
  match self {
    :too_few_points => "it needs at least two outer and two inner points"
    :crosses_itself(near) =>
      "its section crosses itself near ({near.x}, {near.y}); list both faces from lip to break"
    :inside_out => "its inner face isn't inside its outer one; x must grow outward, and y downward"
  }
}
