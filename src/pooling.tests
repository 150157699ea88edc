import ./samples { arc, jittered }

fn sherd(diameter: F64, degrees: F64, inward_reach: F64 = 0) -> Usable {
  rim.assess(arc(diameter / 2, degrees, 7), inward_reach).usable
    else panic("this sherd should be usable")
}

fn obstacle_to(sherds: [Usable]) -> Obstacle? { Estimate(sherds).obstacle(sherds) }

test "four equal sherds keep their diameter, halve its ± and add up their shares" {
  one = sherd(200, 36)
  pot = Estimate([one, one, one, one])
  expect (pot.diameter - 200).abs() < 1e-6
  expect (pot.margin - one.fit.diameter_margin() / 2).abs() < 1e-6
  expect (pot.stated().percent, pot.stated_for(one).percent) == (40, 10)
}

test "a short sherd counts for little, and its share is of the vessel's rim" {
  short = sherd(240, 24)
  pot = Estimate([sherd(200, 90), short])
  listed = pot.stated_for(short)
  expect (listed.diameter, listed.margin, listed.percent) == (200, 3, 8)
}

test "sherds that are each uncertain make a pot if there are enough of them" {
  expect obstacle_to(List.filled(4, sherd(200, 22))) == :uncertain
  expect obstacle_to(List.filled(5, sherd(200, 22))) is none
}

test "a diameter differs only if it's out by both twice its ± and a tenth" {
  sure = sherd(200, 240)
  expect obstacle_to([sure, sherd(each(181.0, 219.0), 60)]) is none
  expect obstacle_to([sure, sherd(each(179.0, 221.0), 60)]) == :diameters_differ

  // The ± of a 30° sherd is 23 mm.
  expect obstacle_to([sure, sherd(each(156.0, 244.0), 30)]) is none
  expect obstacle_to([sure, sherd(each(153.0, 247.0), 30)]) == :diameters_differ
}

test "the shares may add up to 105%, but no more than 100% is stated" {
  sherds = [sherd(200, 200), sherd(200, 177.9)]
  expect obstacle_to(sherds) is none and Estimate(sherds).stated().percent == 100
  expect obstacle_to([sherd(200, 200), sherd(200, 178.1)]) == :too_much_rim
}

test "a wall may pass the vessel's axis by half of its ±" {
  // The vessel is 120 ± 2.4.
  expect obstacle_to([sherd(120, 90), sherd(160, 22, 61)]) is none
  expect obstacle_to([sherd(120, 90), sherd(160, 22, 62)]) == :wall_crosses_axis
}

test "the first reason that applies is given" {
  expect obstacle_to([sherd(20, 22), sherd(150, 22)]) == :uncertain
  expect obstacle_to([sherd(160, 200), sherd(220, 200, 110)]) == :diameters_differ
  expect obstacle_to([sherd(200, 200), sherd(220, 200, 110)]) == :too_much_rim
}

test "the sherds of one round pot are seldom turned down, or given a ± that misleads" {
  var joined = 0, misleading = 0
  for seed in 0..1000 {
    radius = F64(60 + seed % 7 * 20)
    sherds = List
      .filled_by(
        3,
        at => jittered(arc(radius, F64(30 + (seed + 17 * at) % 60)), 0.4, 3 * seed + at),
      )
      .filter_map(points => rim.assess(points, 0).usable)
    pot = Estimate(sherds)
    if pot.obstacle(sherds) is not none { continue }
    joined += 1
    if (pot.diameter - 2 * radius).abs() > pot.margin { misleading += 1 }
  }

  expect joined > 950
  expect misleading * 10 < joined
}
