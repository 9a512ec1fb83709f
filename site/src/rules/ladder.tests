test "a climb of exactly three leaps needs two pools, and a centimeter more needs three" {
  expect Ladder(100, 400, 100).levels == [100, 200, 300, 400]
  expect Ladder(100, 401, 100).levels == [100, 175, 250, 325, 401]
}

test "a climb of one leap needs no pool" { expect Ladder(0, 90, 90).pool_count() == 0 }

test "spare pools make the steps lower, and asking for too few changes nothing" {
  expect Ladder(0, 300, 100, wanted_pools: 5).tallest_step() == 50
  expect Ladder(0, 300, 100, wanted_pools: 1).tallest_step() == 100
}

test "the steps are even to within a centimeter" (rise: u8, leap: Leap) {
  ladder = Ladder(700, 701 + Int(rise), leap)
  for i in 1..ladder.levels.size {
    expect ladder.levels[i] - ladder.levels[i - 1] >= ladder.tallest_step() - 1
  }
}

test "a salmon can climb steps as tall as its leap, whatever leap they were built for" {
  expect Ladder(0, 330, 130).can_be_climbed_by(:sockeye)
  expect not Ladder(0, 331, 130).can_be_climbed_by(:sockeye)
}
