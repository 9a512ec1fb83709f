// One way through the dam for each system, as a list of stops.
import ./catalog { Kind, Medium, System }
import ./plan { Plan, Thing }
import ./route { flows_into }
import ./supply { is_supplied, living_things_get_through, stopped_in }

part proofs/journey

// The stops are a part, a conduit that leaves it, the part that this reaches, and so on. `closed`
// has the gates that are shut and the switches that are off.
pub fn journey_of(plan: Plan, closed: [Int], system: System) -> List<Thing>? {
  spec stopped = stopped_in(plan, closed)

  // The water and the power can't set out unless a turbine is running, and the others always can.
  claim (result is none)
    == (system is :water | :power
      and (every part in 0..plan.parts.size { not is_running_turbine(plan, stopped, part) }))

  // The traveler never jumps, and never strays into another system's conduits.
  claim if result is some(stops) {
    stops.size >= 3
      and stops.size % 2 == 1
      and (every i in 0..stops.size / 2 {
        is_leg(plan, system, stops[2 * i], stops[2 * i + 1], stops[2 * i + 2])
      })
  }

  // No journey uses a conduit that has stopped.
  claim if result is some(stops) {
    every id in stopped { not stops.has(:conduit(id)) }
  }

  // It gets right through the dam.
  claim if result is some(stops) {
    (first, last) = (stops[0], stops[stops.size - 1])
    match system {
      :water => is_a(plan, first, :lake)
        and is_first_running_turbine(plan, stopped, stops[stops.size - 3])
        and is_a(plan, last, :river)
      :power => is_first_running_turbine(plan, stopped, first) and is_a(plan, last, :town)
      :people => is_a(plan, first, :entrance) and is_a(plan, last, :turbine_hall)
      :salmon => is_a(plan, first, :river)
        and stops.size >= 7
        and is_a(plan, stops[stops.size - 5], :lake)
        and is_a(plan, last, :river)
    }
  }

  legs = match system {
    :water => lake_to_river(plan, try first_running_penstock(plan, closed))
    :power => turbine_to_town(plan, try first_running_penstock(plan, closed))
    :people => shortest_way(plan, :passage, :turbine_hall)
    :salmon => up_and_back(plan)
  }

  proof way_runs(plan, closed, system, legs)
  stops_along(plan, legs)
}

spec fn is_running_turbine(plan: Plan, stopped: [Int], part: Int) -> Bool {
  any id in 0..plan.conduits.size {
    plan.conduits[id].to == part and plan.conduits[id].medium == :penstock and not stopped.has(id)
  }
}

// Parts of one kind are numbered in the plan's order.
spec fn is_first_running_turbine(plan: Plan, stopped: [Int], stop: Thing) -> Bool {
  :part(part) = stop else return false
  is_a(plan, stop, :turbine)
    and is_running_turbine(plan, stopped, part)
    and (every earlier in 0..part { not is_running_turbine(plan, stopped, earlier) })
}

spec fn is_leg(plan: Plan, system: System, from: Thing, by: Thing, to: Thing) -> Bool {
  :conduit(id) = by else return false
  conduit = plan.conduits.get(id) else return false
  conduit.medium.system == system and from == :part(conduit.from) and to == :part(conduit.to)
}

spec fn is_a(plan: Plan, stop: Thing, kind: Kind) -> Bool {
  stop is :part(id) and plan.parts.get(id)?.kind == kind
}

// Whether each of these conduits belongs to the system, and starts where the one before it ends.
spec fn is_way(plan: Plan, system: System, legs: [Int]) -> Bool {
  legs.size > 0
    and (every leg in legs {
      0 <= leg < plan.conduits.size and plan.conduits[leg].medium.system == system
    })
    and (every i in 1..legs.size { plan.conduits[legs[i - 1]].to == plan.conduits[legs[i]].from })
}

// Whether a way that ends with this medium goes back as far as it should.
spec fn starts_at_source(plan: Plan, legs: [Int], medium: Medium) -> Bool {
  source = plan.parts[plan.conduits[legs[0]].from].kind
  match medium {
    :passage => source == :entrance
    :fish_entrance | :ladder => source == :river
    else => true
  }
}

spec fn ends_with(plan: Plan, leg: Int, medium: Medium, destination: Kind) -> Bool {
  plan.conduits[leg].medium == medium and plan.parts[plan.conduits[leg].to].kind == destination
}

fn stops_along(plan: Plan, legs: [Int]) -> List<Thing> {
  claim result.size == 2 * legs.size + 1 and result[0] == :part(plan.conduits[legs[0]].from)
  claim every i in 0..legs.size {
    result[2 * i + 1] == :conduit(legs[i]) and result[2 * i + 2] == :part(plan.conduits[legs[i]].to)
  }

  claim every id: Int {
    if result.has(:conduit(id)) { legs.has(id) }
  }

  var stops: List<Thing> = [:part(plan.conduits[legs[0]].from)]
  for leg in legs { stops.extend([:conduit(leg), :part(plan.conduits[leg].to)]) }

  stops
}

// Returns the penstock of the lowest-numbered turbine that's running.
fn first_running_penstock(plan: Plan, closed: [Int]) -> Int? {
  claim match result {
    none => every part in 0..plan.parts.size {
      not is_running_turbine(plan, stopped_in(plan, closed), part)
    }
    some(id) => is_running_penstock(plan, closed, id)
      and is_first_running_turbine(plan, stopped_in(plan, closed), :part(plan.conduits[id].to))
  }

  stopped = stopped_in(plan, closed)
  running =
    plan.conduit_ids().filter(id => plan.conduits[id].medium == :penstock and not stopped.has(id))
  running.min_by(id => plan.conduits[id].to)
}

spec fn is_running_penstock(plan: Plan, closed: [Int], id: Int) -> Bool {
  0 <= id < plan.conduits.size
    and plan.conduits[id].medium == :penstock
    and not stopped_in(plan, closed).has(id)
}

fn lake_to_river(plan: Plan, penstock: Int) -> List<Int> {
  proved require 0 <= penstock < plan.conduits.size and plan.conduits[penstock].medium == :penstock
  claim result.size == 3 and is_way(plan, :water, result) and result[1] == penstock
  claim plan.conduits[result[0]].medium == :inlet
    and is_a(plan, :part(plan.conduits[result[0]].from), :lake)
  claim ends_with(plan, result[2], :tailrace, :river)

  inlet = plan.conduits.find_where(conduit => conduit.feeds(plan.conduits[penstock]))
    else panic("the plan lays no penstock without an inlet")
  [inlet, penstock, leg_after(plan, penstock, :tailrace, :river)]
}

fn turbine_to_town(plan: Plan, penstock: Int) -> List<Int> {
  proved require 0 <= penstock < plan.conduits.size
  claim result.size == 4 and is_way(plan, :power, result)
  claim plan.conduits[result[0]].from == plan.conduits[penstock].to
  claim ends_with(plan, result[0], :shaft, :turbine_hall)
    and ends_with(plan, result[1], :cable, :transformer)
  claim ends_with(plan, result[2], :cable, :pylon)
    and ends_with(plan, result[3], :power_line, :town)

  shaft = leg_after(plan, penstock, :shaft, :turbine_hall)
  to_transformer = leg_after(plan, shaft, :cable, :transformer)
  to_pylon = leg_after(plan, to_transformer, :cable, :pylon)
  [shaft, to_transformer, to_pylon, leg_after(plan, to_pylon, :power_line, :town)]
}

// A salmon climbs the ladder, and its young come back down by the fish screen.
fn up_and_back(plan: Plan) -> List<Int> {
  climb = shortest_way(plan, :ladder, :lake)
  to_screen = leg_after(plan, climb[climb.size - 1], :fish_slide, :fish_screen)
  climb + [to_screen, leg_after(plan, to_screen, :fish_slide, :river)]
}

fn leg_after(plan: Plan, leg: Int, medium: Medium, destination: Kind) -> Int {
  plan.conduits.find_where(
    next => next.from == plan.conduits[leg].to
      and next.medium == medium
      and plan.parts[next.to].kind == destination
  ) else panic("no {medium.name} goes on to a {destination.name}")
}

// Returns the fewest conduits that start where their system does, and reach this kind of part.
fn shortest_way(plan: Plan, medium: Medium, destination: Kind) -> List<Int> {
  claim is_way(plan, medium.system, result) and starts_at_source(plan, result, medium)
  claim ends_with(plan, result[result.size - 1], medium, destination)

  last_legs = plan.conduits_where(
    conduit => conduit.medium == medium and plan.parts[conduit.to].kind == destination
  )

  last_legs.map(leg => way_to(plan, leg)).min_by(way => way.size)
    else panic("no {medium.name} reaches a {destination.name}")
}

// The plan lays a conduit's supply before the conduit, so this always ends.
fn way_to(plan: Plan, leg: Int) -> List<Int> {
  require 0 <= leg < plan.conduits.size
  claim is_way(plan, plan.conduits[leg].medium.system, result) and result[result.size - 1] == leg
  claim starts_at_source(plan, result, plan.conduits[leg].medium)
  claim terminates
  decreases leg

  system = plan.conduits[leg].medium.system
  for earlier in 0..leg {
    if flows_into(plan, earlier, leg) and plan.conduits[earlier].medium.system == system {
      return way_to(plan, earlier) + [leg]
    }
  }

  [leg]
}
