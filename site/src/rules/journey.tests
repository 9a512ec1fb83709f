import ../build/dam { Dam }
import ./caption { caption_of }

fn titles(plan: Plan, system: System) -> Text {
  journey_of(plan, system).map(stop => caption_of(plan, stop).title).join(", ")
}

test "each journey gets right through the dam" {
  plan = Dam(each(1, 2, 3, 4)).plan
  expect titles(plan, :water) == "Lake, Inlet, Intake gate 1, Penstock, Turbine 1, Tailrace, River"
  expect titles(plan, :power)
    == "Turbine 1, Drive shaft, Turbine hall 1, Heavy cable, Transformer 1, "
      + "Heavy cable, Pylon, Power line, Town"
  expect titles(plan, :salmon)
    == "River, Fish entrance, Counting window, Fish ladder, Lake, "
      + "Fish slide, Fish screen, Fish slide, River"

  walk = titles(plan, :people)
  expect walk.starts_with("Entrance") and walk[..walk.size - 2].ends_with("Gallery, Turbine hall")
}

test "each conduit on a journey joins the stops on either side of it" {
  plan = Dam(each(5, 6, 7)).plan
  for system in System.all {
    stops = journey_of(plan, system)
    for i, stop in stops {
      :conduit(id) = stop else continue
      expect stops[i - 1] == :part(plan.conduits[id].from)
        and stops[i + 1] == :part(plan.conduits[id].to)
    }
  }
}
