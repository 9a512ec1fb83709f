// Why the marks can't end at nothing, or only go round in a ring.
part of trouble

// This falls along the way back. A conduit's supply is laid before it, but the wire of a filter or
// a pump may be laid after its pipes, so pipes and drains rank above all the rest.
spec fn rank_of(plan: Plan, id: Int) -> Int {
  if plan.conduits[id].medium is :water_pipe | :drain { plan.conduits.size + id } else { id }
}

// A stopped conduit's source is closed, or else has a stopped conduit of lower rank coming in.
proof fn has_cause(plan: Plan, closed: [Int], id: Int) {
  require has_wired_pumps(plan) and stopped_in(plan, closed).has(id)

  spec stopped = stopped_in(plan, closed)
  spec source = plan.conduits[id].from
  claim (closed.has(source) and control_of(plan.parts[source].kind) is not none)
    or (any cause in stopped {
      plan.conduits[cause].to == source and rank_of(plan, cause) < rank_of(plan, id)
    })

  prove not is_supplied(plan, closed, stopped, id)
  prove any supply in 0..id { plan.conduits[supply].feeds(plan.conduits[id]) }
}

// This goes by induction on the rank.
proof fn source_leads_back(plan: Plan, closed: [Int], id: Int, lines: Int) {
  require has_wired_pumps(plan) and stopped_in(plan, closed).has(id) and lines >= rank_of(plan, id)

  spec stopped = stopped_in(plan, closed)
  claim leads_back(plan, closed, stopped, plan.conduits[id].from, lines) and not closed.is_empty()

  decreases lines

  has_cause(plan, closed, id)
  prove every cause in stopped {
    if rank_of(plan, cause) < rank_of(plan, id) {
      leads_back(plan, closed, stopped, plan.conduits[cause].from, lines - 1)
        and not closed.is_empty()
    }
  } by {
    if rank_of(plan, cause) < rank_of(plan, id) {
      source_leads_back(plan, closed, cause, lines - 1)
    }
  }
}
