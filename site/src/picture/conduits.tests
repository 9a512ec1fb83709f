import test_tabs { BrowserTab, css, open_tab }
import ../build/dam { Dam }
import ../build/shape { deck }
import ../helpers { look_up, look_up_conduit, parts_named, work }
import ../rules/route { route_of }
import ../rules/supply { stopped_in }
import ./course { runs_in, runs_of }

with test_tabs

// Returns the red, green and blue of an element's stroke, which is written as #rrggbb.
fn stroke_of(tab: BrowserTab, selector: Str) -> List<Int> {
  hex = tab.attribute(css(selector), "stroke") else panic("it has no stroke")
  List.filled_by(3, i => hex[1 + 2 * i..3 + 2 * i].parse_digits(16) else panic("it isn't a color"))
}

fn are_plainly_different(a: [Int], b: [Int]) -> Bool {
  List.filled_by(3, i => (a[i] - b[i]).abs()).sum() >= 120
}

test "the canteen's drain and its water pipe are lit in different colors, whichever slice is in front" {
  dam = Dam(10)
  canteen = dam.plan.first_of(:canteen)
  drain = dam.plan.conduits.find_where(c => c.medium == :drain and c.from == canteen)
    else panic("no drain")
  pipe = dam.plan.conduits.find_where(c => c.medium == :water_pipe and c.to == canteen)
    else panic("no pipe")
  tab = open_tab("/?dam=10")
  look_up(tab, "Canteen")
  for z, role in dam.shape.slices {
    tab.click("{z + 1}. {role.title}")
    expect are_plainly_different(
      stroke_of(tab, "[data-lit='{drain}']"),
      stroke_of(tab, "[data-lit='{pipe}']"),
    )
  }
}

// Whether one is about the other, made lighter or darker.
fn go_together(a: [Int], b: [Int]) -> Bool {
  List.filled_by(3, i => 100 * a[i] / a.sum() - 100 * b[i] / b.sum()).all(gap => gap.abs() <= 4)
}

const drain_in_key = ".legend li:nth-child(2) path[stroke]:not(.flecks)"

test "every drain glows in the key's color for drains, and nothing else glows like one" {
  set_time_limit(120s)
  plan = Dam(10).plan
  tab = open_tab("/?dam=10")
  expect tab.texts(css(".legend li"))[1] == "Drain"
  key = stroke_of(tab, drain_in_key)

  var drains = List<List<Int>>(), others = List<List<Int>>()
  for id, conduit in plan.conduits {
    is_first = not plan.conduits[..id].any(earlier => earlier.medium == conduit.medium)
    if conduit.medium != :drain and not is_first { continue }
    look_up_conduit(tab, plan, id)
    glow = stroke_of(tab, "[data-lit='{id}']")
    if conduit.medium == :drain { drains.push(glow) } else { others.push(glow) }
  }

  for drain in drains {
    expect go_together(drain, key)
    for other in others { expect are_plainly_different(drain, other) }
  }
}

test "each slice's thumbnail has its lit drains in the key's color, and nothing else" {
  dam = Dam(10)
  tab = open_tab("/?dam=10")
  key = tab.attribute(css(drain_in_key), "stroke") else panic("it has no stroke")
  look_up(tab, "Sewage works")
  route = route_of(dam.plan, :part(dam.plan.first_of(:sewage_tank)))
  drains = route.filter(id => dam.plan.conduits[id].medium == :drain)
  for z in 0..dam.shape.slices.size {
    expect tab.count(css("[role=tab]:nth-of-type({z + 1}) path[stroke='{key}']"))
      == drains.sum(id => runs_in(dam, id, z).size)
  }
}

test "a caption's line for a drain has the key's color too, and its line for a water pipe hasn't" {
  tab = open_tab("/?dam=10")
  key = tab.attribute(css(drain_in_key), "stroke") else panic("it has no stroke")
  look_up(tab, "Canteen")
  expect tab.texts(css(".mention[style*='{key}'] small")) == ["by drain"]
}

// Counts the lines of a conduit that are drawn empty, and those that move.
fn looks(tab: BrowserTab, drawing: Str) -> (Int, Int) {
  (
    tab.count(css("{drawing} :is([stroke='{drained}'], .hollow)")),
    tab.count(css("{drawing} .flecks")),
  )
}

// Between them, these stop every sort of conduit that can stop, and leave some of most running.
fn outages() -> List<List<Str>> {
  [["Intake gate 1", "Fuse box 5", "Spillway gate"], ["Intake gate 1", "Intake gate 2"]]
}

test "in every slice, just the stopped conduits are empty, and a shut gate's inlet is full but still" {
  set_time_limit(120s)
  dam = Dam(6)
  names = outages()[each(0, 1)]
  closed = parts_named(dam.plan, names)
  stopped = stopped_in(dam.plan, closed)
  tab = open_tab("/?dam=6")
  for name in names { work(tab, name, css(".lever button")) }
  tab.click("Close")
  for z, role in dam.shape.slices {
    tab.click("{z + 1}. {role.title}")
    for id, conduit in dam.plan.conduits {
      if runs_in(dam, id, z).is_empty() { continue }
      (empty, moving) = looks(tab, ".front [data-conduit='{id}']")
      is_held_back = conduit.medium == :inlet and closed.has(conduit.to)
      expect (empty > 0) == stopped.has(id)
      if conduit.medium is :passage | :ladder | :power_line { continue }
      expect (moving == 0) == (stopped.has(id) or is_held_back)
    }
  }
}

test "a route lights what has stopped too, and draws that empty and still" {
  set_time_limit(120s)
  dam = Dam(6)
  names = outages()[each(0, 1)]
  closed = parts_named(dam.plan, names)
  stopped = stopped_in(dam.plan, closed)
  tab = open_tab("/?dam=6")
  for name in names { work(tab, name, css(".lever button")) }
  look_up(tab, "Lake")
  route = route_of(dam.plan, :part(dam.plan.first_of(:lake)))
  expect stopped.all(id => route.has(id)) and tab.count(css("[data-lit]")) == route.size
  for id in route {
    conduit = dam.plan.conduits[id]
    (empty, moving) = looks(tab, ".xray [data-conduit='{id}']")
    expect tab.count(css("[data-lit='{id}'] .hollow")) == if stopped.has(id) { 1 } else { 0 }
    expect (empty > 0) == stopped.has(id)
    expect (moving == 0)
      == (stopped.has(id) or (conduit.medium == :inlet and closed.has(conduit.to)))
  }

  for z in 0..dam.shape.slices.size {
    expect looks(tab, "[role=tab]:nth-of-type({z + 1})").0
      == stopped.sum(id => runs_in(dam, id, z).size)
  }
}

test "a shut spillway is dry with no slice peeled, and makes no splash" {
  plan = Dam(6).plan
  id = plan.conduits.find_where(conduit => conduit.medium == :spillway) else panic("no spillway")
  spillway = ".slice [data-conduit='{id}']"
  tab = open_tab("/?dam=6")
  expect looks(tab, spillway) == (0, 4) and tab.count(css("{spillway} [fill=white]")) == 1
  work(tab, "Spillway gate", "Shut the gate")
  expect tab.count(css("[data-lit]")) == route_of(plan, :part(plan.first_of(:spillway_gate))).size
  tab.click("1. Turbine")
  tab.click("Close")
  expect looks(tab, spillway) == (1, 0) and tab.count(css("{spillway} [fill=white]")) == 0
}

test "a dry spillway runs level to the lip of the deck, and no further" {
  dam = Dam(each(1..=12))
  id = dam.plan.conduits.find_where(conduit => conduit.medium == :spillway)
    else panic("no spillway")
  lip_x = units(dam.shape.toe)
  chute = up_to_lip(runs_of(dam, id)[0].points, lip_x)
  expect chute.last() == Point(lip_x, -units(deck) - 10.0)
}
