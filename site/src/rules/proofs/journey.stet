// Why no journey uses a conduit that has stopped.
part of journey

// There's no gate or switch past a running penstock, on the way to the river or to the town.
proof fn way_runs(plan: Plan, closed: [Int], system: System, legs: [Int]) {
  require is_way(plan, system, legs)
  require match system {
    :water => legs.size == 3
      and plan.conduits[legs[0]].medium == :inlet
      and is_running_penstock(plan, closed, legs[1])
    :power => legs.size == 4
      and is_running_turbine(plan, stopped_in(plan, closed), plan.conduits[legs[0]].from)
      and ends_with(plan, legs[0], :shaft, :turbine_hall)
      and ends_with(plan, legs[1], :cable, :transformer)
      and ends_with(plan, legs[2], :cable, :pylon)
    else => true
  }

  claim every leg in legs { not stopped_in(plan, closed).has(leg) }

  spec stopped = stopped_in(plan, closed)
  living_things_get_through(plan, closed)
  if system is :water | :power {
    prove is_supplied(plan, closed, stopped, legs[0]) and not stopped.has(legs[0])
    prove not stopped.has(legs[1])
    prove is_supplied(plan, closed, stopped, legs[2]) and not stopped.has(legs[2])
    if system == :power { prove is_supplied(plan, closed, stopped, legs[3]) }
  }
}
