import ../build/dam { Dam }
import ./caption { caption_of }
import ./samples { join, part_at, plan_of }

pub fn stops_of(plan: Plan, system: System, closed: [Int] = []) -> List<Thing> {
  journey_of(plan, closed, system) else panic("the {system.name} didn't set out")
}

fn titles(plan: Plan, system: System, closed: [Int] = []) -> Text {
  stops_of(plan, system, closed: closed).map(stop => caption_of(plan, stop).title).join(", ")
}

test "each journey gets right through the dam" { check_journeys(Dam(each(1, 2, 3, 4)).plan) }

pub fn check_journeys(plan: Plan) {
  // Each turbine has its turn, as the gates before its own are shut.
  gates = plan.parts_where(part => part.kind == :intake)
  for n in 1..=gates.size {
    expect titles(plan, :water, closed: gates[..n - 1])
      == "Lake, Inlet, Intake gate {n}, Penstock, Turbine {n}, Tailrace, River"
    expect titles(plan, :power, closed: gates[..n - 1])
      == "Turbine {n}, Drive shaft, Turbine hall {n}, Heavy cable, Transformer {n}, "
        + "Heavy cable, Pylon, Power line, Town"
  }

  expect journey_of(plan, gates, :water) is none and journey_of(plan, gates, :power) is none
  for system in [System.people, System.salmon] {
    expect stops_of(plan, system, closed: gates) == stops_of(plan, system)
  }

  expect titles(plan, :salmon)
    == "River, Fish entrance, Counting window, Fish ladder, Lake, "
      + "Fish slide, Fish screen, Fish slide, River"

  walk = titles(plan, :people)
  expect walk.starts_with("Entrance") and walk[..walk.size - 2].ends_with("Gallery, Turbine hall")
}

test "each conduit on a journey joins the stops on either side of it" {
  plan = Dam(each(5, 6, 7)).plan
  for system in System.all {
    stops = stops_of(plan, system)
    for i, stop in stops {
      :conduit(id) = stop else continue
      expect stops[i - 1] == :part(plan.conduits[id].from)
        and stops[i + 1] == :part(plan.conduits[id].to)
    }
  }
}

test "a salmon goes down just one slide, even if there are two screens" {
  var plan = plan_of([
    part_at(:river, 0, 0),
    part_at(:counting_window, 2, 0),
    part_at(:lake, 2, 2),
    part_at(:fish_screen, 0, 2),
    part_at(:fish_screen, 4, 2),
    part_at(:river, 6, 2),
    part_at(:river, -2, 2),
  ])
  join(edit plan, :fish_entrance, 0, 1)
  join(edit plan, :ladder, 1, 2)
  join(edit plan, :fish_slide, 2, 3)
  join(edit plan, :fish_slide, 2, 4)
  join(edit plan, :fish_slide, 4, 5)
  join(edit plan, :fish_slide, 3, 6)
  expect stops_of(plan, :salmon)[4..] == [:part(2), :conduit(2), :part(3), :conduit(5), :part(6)]
}
