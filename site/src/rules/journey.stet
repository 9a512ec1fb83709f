// One way through the dam for each system, as a list of stops.
import ./catalog { Kind, Medium, System }
import ./plan { Plan, Thing }
import ./route { flows_into, ids_where }

// The stops are a part, a conduit that leaves it, the part that this reaches, and so on.
pub fn journey_of(plan: Plan, system: System) -> List<Thing> {
  legs = match system {
    :water => shortest_way(plan, :tailrace, :river)
    :power => shortest_way(plan, :power_line, :town)
    :people => shortest_way(plan, :passage, :turbine_hall)
    :salmon => shortest_way(plan, :ladder, :lake)
      + shortest_way(plan, :fish_slide, :fish_screen)
      + ids_where(plan, id => plan.parts[plan.conduits[id].from].kind == :fish_screen)
  }

  var stops: List<Thing> = [:part(plan.conduits[legs[0]].from)]
  for leg in legs { stops.extend([:conduit(leg), :part(plan.conduits[leg].to)]) }

  stops
}

// Returns the fewest conduits that start where their system does, and reach this kind of part.
fn shortest_way(plan: Plan, medium: Medium, destination: Kind) -> List<Int> {
  last_legs = ids_where(plan, id => {
    conduit = plan.conduits[id]
    conduit.medium == medium and plan.parts[conduit.to].kind == destination
  })

  last_legs.map(leg => way_to(plan, leg)).min_by(way => way.size)
    else panic("no {medium.name} reaches a {destination.name}")
}

// The plan lays a conduit's supply before the conduit, so this always ends.
fn way_to(plan: Plan, leg: Int) -> List<Int> {
  system = plan.conduits[leg].medium.system
  for earlier in 0..leg {
    if flows_into(plan, earlier, leg) and plan.conduits[earlier].medium.system == system {
      return way_to(plan, earlier) + [leg]
    }
  }

  [leg]
}
