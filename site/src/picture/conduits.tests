import test_tabs { BrowserTab, css, open_tab }
import ../build/dam { Dam }
import ../rules/caption { name_of }
import ../rules/plan { Plan }
import ../rules/route { route_of }
import ./course { runs_in }

with test_tabs

// Returns the red, green and blue of an element's stroke, which is written as #rrggbb.
fn stroke_of(tab: BrowserTab, selector: Str) -> List<Int> {
  hex = tab.attribute(css(selector), "stroke") else panic("it has no stroke")
  List.filled_by(3, i => hex[1 + 2 * i..3 + 2 * i].parse_digits(16) else panic("it isn't a color"))
}

fn are_plainly_different(a: [Int], b: [Int]) -> Bool {
  List.filled_by(3, i => (a[i] - b[i]).abs()).sum() >= 120
}

test "the canteen's drain and its water pipe are lit in different colors, whichever slice is in front" {
  dam = Dam(10)
  canteen = dam.plan.first_of(:canteen)
  drain = dam.plan.conduits.find_where(c => c.medium == :drain and c.from == canteen)
    else panic("no drain")
  pipe = dam.plan.conduits.find_where(c => c.medium == :water_pipe and c.to == canteen)
    else panic("no pipe")
  tab = open_tab("/?dam=10")
  tab.type("Look up a part", "Canteen")
  for z, role in dam.shape.slices {
    tab.click("{z + 1}. {role.title}")
    expect are_plainly_different(
      stroke_of(tab, "[data-lit='{drain}']"),
      stroke_of(tab, "[data-lit='{pipe}']"),
    )
  }
}

// Whether one is about the other, made lighter or darker.
fn go_together(a: [Int], b: [Int]) -> Bool {
  List.filled_by(3, i => 100 * a[i] / a.sum() - 100 * b[i] / b.sum()).all(gap => gap.abs() <= 4)
}

const drain_in_key = ".legend li:nth-child(2) path[stroke]:not(.flecks)"

fn look_up(tab: BrowserTab, plan: Plan, id: Int) {
  conduit = plan.conduits[id]
  ends = "from {name_of(plan, conduit.from)} to {name_of(plan, conduit.to)}"
  tab.type("Look up a part", "{conduit.medium.title} {ends}")
}

test "every drain glows in the key's color for drains, and nothing else glows like one" {
  set_time_limit(120s)
  plan = Dam(10).plan
  tab = open_tab("/?dam=10")
  expect tab.texts(css(".legend li"))[1] == "Drain"
  key = stroke_of(tab, drain_in_key)

  var drains = List<List<Int>>(), others = List<List<Int>>()
  for id, conduit in plan.conduits {
    is_first = not plan.conduits[..id].any(earlier => earlier.medium == conduit.medium)
    if conduit.medium != :drain and not is_first { continue }
    look_up(tab, plan, id)
    glow = stroke_of(tab, "[data-lit='{id}']")
    if conduit.medium == :drain { drains.push(glow) } else { others.push(glow) }
  }

  for drain in drains {
    expect go_together(drain, key)
    for other in others { expect are_plainly_different(drain, other) }
  }
}

test "each slice's thumbnail has its lit drains in the key's color, and nothing else" {
  dam = Dam(10)
  tab = open_tab("/?dam=10")
  key = tab.attribute(css(drain_in_key), "stroke") else panic("it has no stroke")
  tab.type("Look up a part", "Sewage works")
  route = route_of(dam.plan, :part(dam.plan.first_of(:sewage_tank)))
  drains = route.filter(id => dam.plan.conduits[id].medium == :drain)
  for z in 0..dam.shape.slices.size {
    expect tab.count(css("[role=tab]:nth-of-type({z + 1}) path[stroke='{key}']"))
      == drains.sum(id => runs_in(dam, id, z).size)
  }
}

test "a caption's line for a drain has the key's color too, and its line for a water pipe hasn't" {
  tab = open_tab("/?dam=10")
  key = tab.attribute(css(drain_in_key), "stroke") else panic("it has no stroke")
  tab.type("Look up a part", "Canteen")
  expect tab.texts(css(".mention[style*='{key}'] small")) == ["by drain"]
}
