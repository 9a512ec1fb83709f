import test_tabs { css, open_tab }
import ../rules/caption { name_of }

with test_tabs

test "the town lights everything back to the lake, in slices that have been peeled away too" {
  plan = Dam(1).plan
  tab = open_tab("/?dam=1")
  tab.type("Look up a part", "Town")

  ids = plan.parts_where(_ => true)
  lit = ids.filter(id => tab.count(css(".xray [data-part='{id}']")) > 0)
  expect lit.map(id => name_of(plan, id)) == [
    "Lake", "Intake gate 1", "Turbine 1", "Turbine hall 1", "Transformer 1",
    "Intake gate 2", "Turbine 2", "Turbine hall 2", "Transformer 2",
    "Intake gate 3", "Turbine 3", "Turbine hall 3", "Transformer 3", "Pylon", "Town",
  ]
  for id, conduit in plan.conduits {
    is_on_route = lit.has(conduit.from) and lit.has(conduit.to) and conduit.medium != :passage
    expect (tab.count(css("[data-lit='{id}']")) == 1) == is_on_route
  }
}

test "a conduit in a hidden slice glows where that slice is" {
  plan = Dam(1).plan
  shaft = plan.conduits.find_last_where(conduit => conduit.medium == :shaft) else panic("no shaft")
  tab = open_tab("/?dam=1")
  tab.type("Look up a part", "Lake")

  // The seventh slice is 204 to the right and 120 up, and a shaft rises from 100 to 120.
  x = plan.conduits[shaft].path[0].x * 20 + 10 + 204
  line = tab.attribute(css("[data-lit='{shaft}'] .flecks"), "d")
  expect line == "M{x}.0 -220.0L{x}.0 -230.0L{x}.0 -240.0"
}

test "the numbers in a caption are on the same parts in the picture" {
  plan = Dam(1).plan
  tab = open_tab("/?dam=1")
  tab.type("Look up a part", "Turbine 1")
  expect tab.texts(css(".mention .key, .mention b"))
    == ["1", "Intake gate 1", "2", "River", "3", "Turbine hall 1"]
  expect tab.texts(css("[data-marks='{plan.first_of(:intake)}']")) == ["1"]
  expect tab.texts(css("[data-marks='{plan.first_of(:river)}']")) == ["2"]
  expect tab.texts(css("[data-marks='{plan.first_of(:turbine_hall)}']")) == ["3"]
}

test "a route stays lit while slices are peeled, and goes out at a tap on the rock" {
  tab = open_tab("/?dam=1")
  tab.type("Look up a part", "Spillway gate")
  tab.click("Peel")
  expect tab.count(css(".xray")) == 1
  tab.click(css(".front .rock"))
  expect tab.count(css(".xray")) == 0
}
