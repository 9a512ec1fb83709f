// When a caption says each thing, and where its marks lead.
part of trouble

spec fn is_true_of(
  plan: Plan,
  closed: [Int],
  stopped: [Int],
  thing: Thing,
  trouble: Trouble,
) -> Bool {
  match (thing, trouble) {
    (:part(part), :shut) => closed.has(part) and plan.parts[part].kind is :intake | :spillway_gate
    (:part(part), :off) => closed.has(part) and plan.parts[part].kind is :switch_room | :fuse_box
    (:part(part), :no_power) => is_unpowered(plan, stopped, part)
    (:part(part), :no_water) => is_dry(plan, stopped, part)
    (:conduit(id), :stopped) => stopped.has(id)
    else => false
  }
}

spec fn is_unpowered(plan: Plan, stopped: [Int], part: Int) -> Bool {
  (any id in 0..plan.conduits.size { brings_power(plan, id, part) })
    and (every id in 0..plan.conduits.size {
      if brings_power(plan, id, part) { stopped.has(id) }
    })
}

spec fn is_dry(plan: Plan, stopped: [Int], part: Int) -> Bool {
  (any id in 0..plan.conduits.size { brings_water(plan, id, part) })
    and (every id in 0..plan.conduits.size {
      if brings_water(plan, id, part) { stopped.has(id) }
    })
}

spec fn brings_power(plan: Plan, id: Int, part: Int) -> Bool {
  plan.conduits[id].to == part and plan.conduits[id].medium is :shaft | :cable | :power_line | :wire
}

spec fn brings_water(plan: Plan, id: Int, part: Int) -> Bool {
  plan.conduits[id].to == part and plan.conduits[id].medium is :penstock | :water_pipe
}

// The plan can't tell that a wire is missing, so it's the inspection that shows this of every dam.
spec fn has_wired_pumps(plan: Plan) -> Bool {
  every part in 0..plan.parts.size {
    if plan.parts[part].kind is :filter | :pump_room {
      any id in 0..plan.conduits.size { brings_power(plan, id, part) }
    }
  }
}

// Whether the part is shut or off, or one that is can be reached from it by this many marked lines.
// A caption's "What feeds it" has a line for each conduit into its part.
spec fn leads_back(plan: Plan, closed: [Int], stopped: [Int], part: Int, lines: Int) -> Bool {
  decreases max(lines, 0)

  if not (0 <= part < plan.parts.size) { return false }
  if is_true_of(plan, closed, stopped, :part(part), :shut) { return true }
  if is_true_of(plan, closed, stopped, :part(part), :off) { return true }
  lines > 0
    and (any id in 0..plan.conduits.size {
      plan.conduits[id].to == part
        and stopped.has(id)
        and leads_back(plan, closed, stopped, plan.conduits[id].from, lines - 1)
    })
}

// From anything that has stopped, the marks lead back to a shut gate or a switch that's off.
pub proof fn marks_lead_back(plan: Plan, closed: [Int]) {
  require has_wired_pumps(plan)

  spec stopped = stopped_in(plan, closed)
  spec most = 2 * plan.conduits.size
  claim every id in stopped {
    leads_back(plan, closed, stopped, plan.conduits[id].from, most)
  }

  claim every part in 0..plan.parts.size {
    if is_unpowered(plan, stopped, part) or is_dry(plan, stopped, part) {
      leads_back(plan, closed, stopped, part, most + 1)
    }
  }

  prove every id in stopped {
    leads_back(plan, closed, stopped, plan.conduits[id].from, most)
  } by {
    source_leads_back(plan, closed, id, most)
  }
}

// With everything open and on, everything runs.
pub proof fn nothing_stops_by_itself(plan: Plan, closed: [Int]) {
  require has_wired_pumps(plan) and closed.is_empty()
  claim stopped_in(plan, closed).is_empty()

  if stopped_in(plan, closed).first() is some(id) {
    source_leads_back(plan, closed, id, 2 * plan.conduits.size)
  }
}
