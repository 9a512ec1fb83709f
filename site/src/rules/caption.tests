import ./samples { power_station }

fn names(plan: Plan, mentions: [Mention]) -> List<Text> {
  mentions.map(mention => "{name_of(plan, mention.part)} by {mention.medium.name}")
}

test "a part's caption names its neighbors, and nothing further off" {
  plan = power_station()
  caption = caption_of(plan, :part(2))
  expect caption.title == "Turbine"
  expect names(plan, caption.fed_by) == ["Intake gate 1 by penstock"]
  expect names(plan, caption.feeds) == ["River by tailrace", "Turbine hall by shaft"]
}

test "a conduit's caption names its two ends" {
  plan = power_station()
  caption = caption_of(plan, :conduit(7))
  expect caption.title == "Inlet"
  expect names(plan, caption.fed_by) == ["Lake by inlet"]
  expect names(plan, caption.feeds) == ["Intake gate 2 by inlet"]
}

test "nothing feeds an entrance" {
  expect caption_of(power_station(), :part(7)).fed_by.is_empty()
}

test "a part that's in both lists has one number in the picture" {
  fed_by = [
    Mention { part: 4, medium: :passage, conduit: 0 },
    Mention { part: 2, medium: :wire, conduit: 1 },
  ]
  feeds = [
    Mention { part: 4, medium: :drain, conduit: 2 },
    Mention { part: 0, medium: :passage, conduit: 3 },
  ]
  expect Caption { title: "Washroom", fed_by, feeds }.parts() == [4, 2, 0]
}
