import ./samples { at, join, part_at, plan_of }

fn waterworks() -> Plan {
  plan_of([part_at(:lake, 0, 0), part_at(:intake, 2, 0), part_at(:turbine, 4, 0)])
}

fn inlet(path: [Cell], to: Int = 1) -> Conduit { Conduit { medium: :inlet, from: 0, to, path } }

test "a conduit is refused if it has a gap, cuts a corner or stops short" {
  var plan = waterworks()
  expect plan.lay(inlet([])) fails Refusal.broken
  expect plan.lay(inlet([at(0, 1), at(2, 1)])) fails Refusal.broken
  expect plan.lay(inlet([at(0, 1), at(1, 0)])) fails Refusal.broken
  expect plan.lay(inlet([at(0, 1), at(1, 1)])) fails Refusal.broken
  expect plan.lay(inlet([at(1, 1), at(2, 1)])) fails Refusal.broken
  plan.lay(inlet([at(0, 1), at(1, 1), at(2, 1)]))
  expect plan.conduits.size == 1
}

test "a conduit is refused if an end is missing, or is the wrong kind of part" {
  var plan = waterworks()
  expect plan.lay(inlet([at(1, 0)], to: each(-1, 0, 2, 3))) fails Refusal.mismatched
  expect join(edit plan, :cable, 0, 1) fails Refusal.mismatched
}

test "an intake has nothing to pass on until the lake feeds it" {
  var plan = waterworks()
  expect join(edit plan, :penstock, 1, 2) fails Refusal.unfed
  join(edit plan, :inlet, 0, 1)
  join(edit plan, :penstock, 1, 2)
  expect plan.can_supply(2, :shaft) and not plan.can_supply(2, :passage)
}

test "nothing may take a cell that a part, a conduit or its margin has" {
  var plan = waterworks()
  plan.lay(Conduit { ..inlet([at(1, 0)]), margin: [at(1, 1)] })
  expect plan.place(part_at(:canteen, 1, each(0, 1))) fails Refusal.taken
  expect plan.place(part_at(:canteen, 2, 0)) fails Refusal.taken
  expect plan.lay(inlet([at(0, 1), at(1, 1), at(2, 1)])) fails Refusal.taken

  below = inlet([at(0, -1), at(1, -1), at(2, -1)])
  expect plan.lay(Conduit { ..below, margin: [at(4, 0)] }) fails Refusal.taken
  plan.lay(below)
}

test "a conduit may not come back through a cell of its own" {
  var plan = waterworks()
  round_a_square = [at(0, 1), at(1, 1), at(1, 2), at(0, 2), at(0, 1), at(1, 1), at(2, 1)]
  expect plan.lay(inlet(round_a_square)) fails Refusal.doubled
  expect plan.lay(inlet([at(1, 0), at(1, 1), at(1, 0)])) fails Refusal.doubled
  expect plan.lay(Conduit { ..inlet([at(1, 0)]), margin: [at(1, 0)] }) fails Refusal.doubled
  expect plan.lay(Conduit {
    ..inlet([at(1, 0)]),
    margin: [at(1, 1), at(1, 1)],
  }) fails Refusal.doubled
}

test "a margin is joined to its path, and is at most two cells thick" {
  var plan = waterworks()
  short = inlet([at(1, 0)])
  expect plan.lay(Conduit { ..short, margin: [at(9, 9)] }) fails Refusal.adrift
  expect plan.lay(Conduit { ..short, margin: [at(1, -1), at(1, 2)] }) fails Refusal.adrift
  expect plan.lay(Conduit { ..short, margin: [at(1, 1), at(1, 2), at(1, 3)] }) fails Refusal.adrift
  plan.lay(Conduit { ..short, margin: [at(1, 2), at(1, 1), at(1, -1)] })
}

test "a part has to fill a cell" {
  var plan = Plan()
  block = Block { x: 0, y: 0, z: 0, width: 1, height: 1 }
  flat =
    each(Block { ..block, width: 0 }, Block { ..block, height: -1 }, Block { ..block, depth: 0 })
  expect plan.place(Part { kind: :lake, block: flat }) fails Refusal.empty
}
