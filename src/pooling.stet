// Estimates a vessel's diameter from its usable sherds, and decides whether they can be one pot.
import ./rim { Usable, max_margin }
import ./stated { Stated }

// As a fraction of the vessel's diameter.
const max_difference = 0.1

// The shares are estimates, so those of a complete rim can add up to a little over the whole.
const max_share = 1.05

// `margin` is the diameter's ± in millimeters, and `share` is a fraction of the whole rim.
pub type Estimate { diameter: F64, margin: F64, share: F64 }

pub table Obstacle  | reason: Str {
  uncertain         | "diameter uncertain"
  diameters_differ  | "diameters differ"
  too_much_rim      | "too much rim"
  wall_crosses_axis | "wall crosses axis"
}

pub fn Estimate.new(sherds: [Usable]) -> Estimate {
  total_weight = sherds.sum(sherd => weight(sherd))
  diameter = total_weight / sherds.sum(sherd => weight(sherd) / sherd.fit.diameter())
  Estimate {
    diameter,
    margin: diameter.powi(2) / total_weight.sqrt(),
    share: sherds.sum(sherd => share_of(sherd, diameter)),
  }
}

// A sherd really measures its curvature, 1/d, whose ± is m/d². This is one over the square of that.
fn weight(sherd: Usable) -> F64 {
  sherd.fit.diameter().powi(4) / sherd.fit.diameter_margin().powi(2)
}

fn share_of(sherd: Usable, diameter: F64) -> F64 {
  sherd.fit.share * sherd.fit.diameter() / diameter
}

// The first reason not to join the sherds, if there is one. Each test is negated so that a value
// that isn't a number fails it.
pub fn Estimate.obstacle(self, sherds: [Usable]) -> Obstacle? {
  claim (result is none) == can_be_one_pot(sherds, self)

  if not (@margin <= max_margin * @diameter) { return :uncertain }
  if not sherds.all(sherd => @agrees_with(sherd)) { return :diameters_differ }
  if not (@share <= max_share) { return :too_much_rim }
  if not sherds.all(sherd => @has_room_for(sherd)) { return :wall_crosses_axis }
  none
}

pub spec fn can_be_one_pot(sherds: [Usable], pot: Estimate) -> Bool {
  pot.margin <= 0.1 * pot.diameter and pot.share <= 1.05 and every sherd in sherds {
    difference = (sherd.fit.diameter() - pot.diameter).abs()
    (difference <= 2 * sherd.fit.diameter_margin() or difference <= 0.1 * pot.diameter)
      and sherd.inward_reach <= (pot.diameter + pot.margin) / 2
  }
}

fn Estimate.agrees_with(self, sherd: Usable) -> Bool {
  difference = (sherd.fit.diameter() - @diameter).abs()
  difference <= 2 * sherd.fit.diameter_margin() or difference <= max_difference * @diameter
}

fn Estimate.has_room_for(self, sherd: Usable) -> Bool {
  sherd.inward_reach <= (@diameter + @margin) / 2
}

pub fn Estimate.radius(self) -> F64 { @diameter / 2 }

pub fn Estimate.stated(self) -> Stated { Stated(@diameter, @margin, @share) }

// The vessel's diameter and ±, with just this sherd's share of its rim.
pub fn Estimate.stated_for(self, sherd: Usable) -> Stated {
  Stated(@diameter, @margin, share_of(sherd, @diameter))
}
