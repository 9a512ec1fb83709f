import ./samples { at, join, part_at, plan_of }

fn waterworks() -> Plan {
  plan_of([part_at(:lake, 0, 0), part_at(:intake, 2, 0), part_at(:turbine, 4, 0)])
}

fn inlet(path: [Cell], to: Int = 1) -> Conduit { Conduit { medium: :inlet, from: 0, to, path } }

test "a conduit is refused if it has a gap, cuts a corner or stops short" {
  var plan = waterworks()
  expect plan.lay(inlet([])) fails Refusal.broken
  expect plan.lay(inlet([at(0, 1), at(2, 1)])) fails Refusal.broken
  expect plan.lay(inlet([at(0, 1), at(1, 0)])) fails Refusal.broken
  expect plan.lay(inlet([at(0, 1), at(1, 1)])) fails Refusal.broken
  expect plan.lay(inlet([at(1, 1), at(2, 1)])) fails Refusal.broken
  plan.lay(inlet([at(0, 1), at(1, 1), at(2, 1)]))
  expect plan.conduits.size == 1
}

test "a conduit is refused if an end is missing, or is the wrong kind of part" {
  var plan = waterworks()
  expect plan.lay(inlet([at(1, 0)], to: each(-1, 0, 2, 3))) fails Refusal.mismatched
  expect join(edit plan, :cable, 0, 1) fails Refusal.mismatched
}

test "an intake has nothing to pass on until the lake feeds it" {
  var plan = waterworks()
  expect join(edit plan, :penstock, 1, 2) fails Refusal.unfed
  join(edit plan, :inlet, 0, 1)
  join(edit plan, :penstock, 1, 2)
  expect plan.can_supply(2, :shaft) and not plan.can_supply(2, :passage)
}

test "nothing may take a cell that a part, a conduit or its margin has" {
  var plan = waterworks()
  plan.lay(Conduit { ..inlet([at(1, 0)]), margin: [at(1, 1)] })
  expect plan.place(part_at(:canteen, 1, each(0, 1))) fails Refusal.taken
  expect plan.place(part_at(:canteen, 2, 0)) fails Refusal.taken
  expect plan.lay(inlet([at(0, 1), at(1, 1), at(2, 1)])) fails Refusal.taken

  below = inlet([at(0, -1), at(1, -1), at(2, -1)])
  expect plan.lay(Conduit { ..below, margin: [at(4, 0)] }) fails Refusal.taken
  plan.lay(below)
}
