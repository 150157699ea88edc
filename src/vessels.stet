// Decides which finds share a figure: the usable sherds of a vessel do, if they can be one pot.
import ./finds { Find, has_one_shape_per_vessel, is_find_of }
import ./fragments { Fragment }
import ./pooling { Estimate, Obstacle }
import ./rim

pub type Standing =
  | unrelated                                 // It's in no vessel, or is the only sherd of one.
  | apart(vessel: Text, obstacle: Obstacle?)  // The obstacle is to joining any of the vessel.
  | joined(vessel: Text, pot: Estimate)

pub type Sherds = List<Find> where it.size > 0

// The finds that make one figure, in the order of its caption.
pub data Group { sherds: Sherds, standing: Standing }

// The sherd whose wall is drawn, and whose number the figure goes by.
pub fn Group.lead(self) -> read Find { @sherds[0] }

pub fn Group.is_lone_section(self) -> Bool {
  @standing is not :joined(_, _) and @lead().verdict is :doubtful(_)
}

pub spec fn has_one_shape(group: Group) -> Bool {
  every sherd in group.sherds { sherd.shape == group.lead().shape }
}

pub spec fn sherds_in(groups: [Group]) -> [Find] { groups.flat_map(group => group.sherds) }

pub proof fn reordering_keeps_sherds(a: [Group], b: [Group]) {
  require is_permutation(a, b)
  claim is_permutation(sherds_in(a), sherds_in(b))

  prove every find: Find { sherds_in(a).count_of(find) == sherds_in(b).count_of(find) } by {
    count_by_groups(a, find)  // One count is a sum over the groups,
    count_by_groups(b, find)  // and so is the other.

    // A sum is the same in any order.
    permutation_sum(a, b, group => group.sherds.count_of(find))
  }
}

proof fn count_by_groups(groups: [Group], find: Find) {
  claim sherds_in(groups).count_of(find) == groups.sum(group => group.sherds.count_of(find))
}

pub spec fn is_group_of(group: Group, finds: [Find]) -> Bool {
  vessel = group.lead().vessel
  is_group_in(group, vessel, finds.filter(find => find.vessel == vessel))
}

// A joined group has all the usable sherds of its vessel and no others, and its estimate comes from
// them alone. Any other group is a single sherd that couldn't be joined.
spec fn is_group_in(group: Group, vessel: Text?, sherds: [Find]) -> Bool {
  usable = sherds.filter(sherd => sherd.usable is not none)
  rims = usable.filter_map(sherd => sherd.usable)
  can_join =
    vessel is not none and usable.size >= 2 and pooling.can_be_one_pot(rims, Estimate(rims))
  if group.standing is :joined(name, pot) {
    can_join
      and vessel == name
      and is_permutation(group.sherds, usable)
      and identical(pot, Estimate(rims))
  } else {
    group.sherds.size == 1 and (group.lead().usable is none or not can_join)
  }
}

// Whatever else is in its vessel, a sherd that isn't usable is a lone section.
pub proof fn unusable_stays_alone(fragment: Fragment, group: Group, finds: [Find]) {
  require rim.assess(fragment.rim, fragment.wall.inward_reach()).usable is none
  require is_group_of(group, finds), any sherd in group.sherds { is_find_of(sherd, fragment) }

  claim group.sherds.size == 1 and group.is_lone_section()
}

proof fn group_has_one_shape(group: Group, finds: [Find]) {
  claim if has_one_shape_per_vessel(finds) and is_group_of(group, finds) { has_one_shape(group) }
}

// The groups are in the catalog order of their leads.
pub fn gather(finds: [Find]) -> List<Group> {
  // Every find is in exactly one group, unchanged.
  claim is_permutation(sherds_in(result), finds)
  claim every group in result { is_group_of(group, finds) }
  claim if has_one_shape_per_vessel(finds) {
    every group in result { has_one_shape(group) }
  }

  by_vessel = finds.group_by(find => find.vessel)
  var groups = List<Group>()
  for vessel, sherds in by_vessel {
    invariant every group in groups { is_group_of(group, finds) }
    invariant every find: Find {
      sherds_in(groups).count_of(find)
        == if _rest.has(find.vessel) { 0 } else { finds.count_of(find) }
    }

    prove identical(sherds, finds.filter(find => find.vessel == vessel))
    prove every find: Find {
      sherds.count_of(find) == if find.vessel == vessel { finds.count_of(find) } else { 0 }
    }

    groups.append(
      if vessel is some(name) and sherds.size > 1 {
        join(name, sherds)
      } else {
        singly(sherds, :unrelated)
      }
    )
  }

  spec unsorted = groups
  prove is_permutation(sherds_in(unsorted), finds)
  groups.sort_by(group => group.lead().place)
  proof reordering_keeps_sherds(groups, unsorted)
  proof permutation_transitive(sherds_in(groups), sherds_in(unsorted), finds)
  prove every group in groups {
    if has_one_shape_per_vessel(finds) { has_one_shape(group) }
  } by {
    group_has_one_shape(group, finds)
  }

  groups
}

fn join(vessel: Str, sherds: [Find]) -> List<Group> {
  proved require every sherd in sherds { sherd.vessel == vessel }
  claim is_permutation(sherds_in(result), sherds)
  claim every group in result {
    is_group_in(group, vessel, sherds) and group.lead().vessel == vessel
  }

  proof permutation_partition(
    sherds,
    sherd => sherd.usable is none,
    sherd => sherd.usable is not none,
  )
  usable = sherds.filter(sherd => sherd.usable is not none)
  if usable.size < 2 { return singly(sherds, :apart(vessel, none)) }

  rims = usable.filter_map(sherd => sherd.usable)
  pot = Estimate(rims)
  if pot.obstacle(rims) is some(obstacle) { return singly(sherds, :apart(vessel, obstacle)) }

  var groups = singly(sherds.filter(sherd => sherd.usable is none), :apart(vessel, none))
  groups.push(Group { sherds: tallest_first(usable), standing: :joined(vessel, pot) })
  groups
}

fn singly(sherds: [Find], standing: Standing) -> List<Group> {
  claim identical(sherds_in(result), sherds)
  claim every group in result {
    group.sherds.size == 1 and identical(group.standing, standing)
  }

  sherds.map(sherd => Group { sherds: [sherd], standing })
}

// The rest follow in the index's order, which also settles a tie.
fn tallest_first(sherds: [Find]) -> Sherds {
  claim is_permutation(result, sherds)

  var listed = sherds.sorted_by(sherd => sherd.index_key())
  at = listed.find_max_by(sherd => sherd.wall.rounded_height())
    else panic("a joined pot has sherds")
  tallest = listed.remove(at)
  listed.insert(0, tallest)
  listed
}
