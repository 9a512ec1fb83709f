// The rules of what stops, said again for each kind of part, without the code's helpers. Don't
// merge them with it.
part of supply

// Whether the rules give conduit `id` something to carry, if just those in `stopped` have stopped.
pub spec fn is_supplied(plan: Plan, closed: [Int], stopped: [Int], id: Int) -> Bool {
  opaque

  conduit = plan.conduits[id]
  if conduit.medium is :passage | :fish_entrance | :ladder | :fish_slide { return true }

  gets_water = gets(plan, stopped, conduit.from, :water)
  gets_power = gets(plan, stopped, conduit.from, :power)
  match plan.parts[conduit.from].kind {
    :lake | :seep_gallery => true
    :intake | :spillway_gate => gets_water and not closed.has(conduit.from)
    :switch_room | :fuse_box => gets_power and not closed.has(conduit.from)
    :turbine_hall | :transformer | :pylon => gets_power
    :filter | :pump_room => gets_water and gets_power
    else => gets_water
  }
}

spec fn gets(plan: Plan, stopped: [Int], part: Int, system: System) -> Bool {
  any id in 0..plan.conduits.size {
    plan.conduits[id].to == part
      and plan.conduits[id].medium.system == system
      and not stopped.has(id)
  }
}

// Whether none of these conduits would be supplied, even if all the others ran.
pub spec fn is_cut_off(plan: Plan, closed: [Int], conduits: [Int]) -> Bool {
  every id in conduits {
    0 <= id < plan.conduits.size and not is_supplied(plan, closed, conduits, id)
  }
}

// The order in which the controls were worked makes no difference.
pub proof fn order_is_forgotten(plan: Plan, closed: [Int], reordered: [Int]) {
  require every part: Int { closed.has(part) == reordered.has(part) }
  claim every id: Int {
    stopped_in(plan, closed).has(id) == stopped_in(plan, reordered).has(id)
  }

  closing_starts_nothing(plan, closed, reordered)
  closing_starts_nothing(plan, reordered, closed)
}

// The rest are about harm.

// Shutting a gate or switching off never starts anything, and so opening one never stops anything.
pub proof fn closing_starts_nothing(plan: Plan, closed: [Int], more: [Int]) {
  require every part in closed { more.has(part) }
  claim every id in stopped_in(plan, closed) { stopped_in(plan, more).has(id) }

  prove is_cut_off(plan, more, stopped_in(plan, closed))
}

// Nobody is ever shut in, and no salmon is left high and dry.
pub proof fn living_things_get_through(plan: Plan, closed: [Int]) {
  claim every id in stopped_in(plan, closed) { plan.conduits[id].medium.system is :water | :power }
}
