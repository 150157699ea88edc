// Decides which finds share a figure: the usable sherds of a vessel do, if they can be one pot.
import ./finds { Find }
import ./pooling { Estimate, Obstacle }
import ./rim { Usable }

pub type Standing =
  | unrelated                                 // It's in no vessel, or is the only sherd of one.
  | apart(vessel: Text, obstacle: Obstacle?)  // The obstacle is to joining any of the vessel.
  | joined(vessel: Text, pot: Estimate)

pub type Sherds = List<Find> where it.size > 0

// The finds that make one figure, in the order of its caption.
pub data Group { sherds: Sherds, standing: Standing }

// The sherd whose wall is drawn, and whose number the figure goes by.
pub fn Group.lead(self) -> read Find { @sherds[0] }

pub fn Group.is_lone_section(self) -> Bool {
  @standing is not :joined(_, _) and @lead().verdict is :doubtful(_)
}

pub spec fn sherds_in(groups: [Group]) -> [Find] { groups.flat_map(group => group.sherds) }

// A joined group has all the usable sherds of one vessel and no others. Its estimate comes from
// them alone, and nothing stands in the way of joining them. Any other group is a single sherd.
pub spec fn is_group_of(group: Group, finds: [Find]) -> Bool {
  :joined(vessel, pot) = group.standing else return group.sherds.size == 1
  usable = finds.filter(find => find.vessel == vessel and find.usable is not none)
  usable.size >= 2
    and is_permutation(group.sherds, usable)
    and is_pot_of(pot, usable.filter_map(find => find.usable))
}

spec fn is_pot_of(pot: Estimate, rims: [Usable]) -> Bool {
  identical(pot, Estimate(rims)) and pooling.can_be_one_pot(rims, pot)
}

// The groups are in the catalog order of their leads.
pub fn gather(finds: [Find]) -> List<Group> {
  // Every find is in exactly one group, unchanged.
  claim is_permutation(sherds_in(result), finds)
  claim every group in result { is_group_of(group, finds) }

  var groups = List<Group>()
  for vessel, sherds in finds.group_by(find => find.vessel) {
    groups.append(
      if vessel is some(name) and sherds.size > 1 {
        join(name, sherds)
      } else {
        singly(sherds, :unrelated)
      }
    )
  }

  groups.sort_by(group => group.lead().place)
  groups
}

fn join(vessel: Str, sherds: [Find]) -> List<Group> {
  usable = sherds.filter(sherd => sherd.usable is not none)
  if usable.size < 2 { return singly(sherds, :apart(vessel, none)) }

  rims = usable.filter_map(sherd => sherd.usable)
  pot = Estimate(rims)
  if pot.obstacle(rims) is some(obstacle) { return singly(sherds, :apart(vessel, obstacle)) }

  var groups = singly(sherds.filter(sherd => sherd.usable is none), :apart(vessel, none))
  groups.push(Group { sherds: tallest_first(usable), standing: :joined(vessel, pot) })
  groups
}

fn singly(sherds: [Find], standing: Standing) -> List<Group> {
  sherds.map(sherd => Group { sherds: [sherd], standing })
}

// The rest follow in the index's order, which also settles a tie.
fn tallest_first(sherds: [Find]) -> Sherds {
  var listed = sherds.sorted_by(sherd => sherd.index_key())
  at = listed.find_max_by(sherd => sherd.wall.rounded_height())
    else panic("a joined pot has sherds")
  tallest = listed.remove(at)
  listed.insert(0, tallest)
  listed
}
