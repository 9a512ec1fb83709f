import test_tabs { BrowserTab, css, open_tab }
import ../build/dam { last_seed }
import ../helpers { look_up, open_at }
import ../rules/caption { caption_of, name_of }
import ../rules/catalog { Medium, System }
import ../rules/journey { stops_of }
import ../rules/plan { Plan }
import ../rules/route { route_of }
import ./course { spot_of }
import ./geometry { Point }

with test_tabs

test "the town lights everything back to the lake, in slices that have been peeled away too" {
  plan = Dam(1).plan
  tab = open_tab("/?dam=1")
  look_up(tab, "Town")

  ids = plan.part_ids()
  lit = ids.filter(id => tab.count(css(".xray [data-part='{id}']")) > 0)
  expect lit.map(id => name_of(plan, id)) == [
    "Lake", "Intake gate 1", "Turbine 1", "Turbine hall 1", "Transformer 1",
    "Intake gate 2", "Turbine 2", "Turbine hall 2", "Transformer 2",
    "Intake gate 3", "Turbine 3", "Turbine hall 3", "Transformer 3", "Pylon", "Town",
  ]
  for id, conduit in plan.conduits {
    is_on_route = lit.has(conduit.from) and lit.has(conduit.to) and conduit.medium != :passage
    expect (tab.count(css("[data-lit='{id}']")) == 1) == is_on_route
  }
}

test "a conduit in a hidden slice glows where that slice is" {
  plan = Dam(1).plan
  shaft = plan.conduits.find_last_where(conduit => conduit.medium == :shaft) else panic("no shaft")
  tab = open_tab("/?dam=1")
  look_up(tab, "Lake")

  // The seventh slice is 204 to the right and 120 up, and a shaft rises from 100 to 120.
  x = plan.conduits[shaft].path[0].x * 20 + 10 + 204
  line = tab.attribute(css("[data-lit='{shaft}'] .flecks"), "d")
  expect line == "M{x}.0 -220.0L{x}.0 -230.0L{x}.0 -240.0"
}

test "the numbers in a caption are on the same parts in the picture" {
  plan = Dam(1).plan
  tab = open_tab("/?dam=1")
  look_up(tab, "Turbine 1")
  expect tab.texts(css(".mention .key, .mention b"))
    == ["1", "Intake gate 1", "2", "River", "3", "Turbine hall 1"]
  expect tab.texts(css("[data-marks='{plan.first_of(:intake)}']")) == ["1"]
  expect tab.texts(css("[data-marks='{plan.first_of(:river)}']")) == ["2"]
  expect tab.texts(css("[data-marks='{plan.first_of(:turbine_hall)}']")) == ["3"]
}

test "a route stays lit while slices are peeled, and goes out at a tap on the rock" {
  tab = open_tab("/?dam=1")
  look_up(tab, "Spillway gate")
  tab.click("Peel")
  expect tab.count(css(".xray")) == 1
  tab.click(css(".front .rock"))
  expect tab.count(css(".xray")) == 0
}

// The rooms and machines that are drawn within these elements.
fn parts_in(tab: BrowserTab, plan: Plan, selector: Str) -> List<Int> {
  plan
    .parts_where(part => not part.kind.is_open_water())
    .filter(id => tab.count(css("{selector} [data-part='{id}']")) > 0)
}

test "the parts that a caption doesn't name fade, but only on a route of more than 11" {
  set_time_limit(120s)
  plan = Dam(6).plan
  faded = ":is(.crowded .lit-slice, .faint)"
  tab = open_at(1366, 768, :mouse)
  look_up(tab, "Town")
  expect parts_in(tab, plan, ".xray").size == 10  // The lake makes 11.
  expect parts_in(tab, plan, faded).is_empty()

  look_up(tab, "Canteen")
  named = tab.texts(css("h2, .mention b"))
  unnamed = parts_in(tab, plan, ".xray").filter(id => not named.has(name_of(plan, id)))
  expect not unnamed.is_empty() and parts_in(tab, plan, faded) == unnamed
}

test "the veil over the rest of the dam is thinner on a journey" {
  tab = open_at(1366, 768, :mouse)
  for name in ["Town", "Canteen"] {
    look_up(tab, name)
    expect tab.attribute(css(".veil"), "class") == "veil"
  }

  tab.click("Water")
  expect tab.attribute(css(".veil"), "class") == "veil thin"
}

// The claims stop at the rules' answers. The tests below check that the page shows those answers.

fn check_lit(tab: BrowserTab, route: [Int]) {
  expect tab.count(css("[data-lit]")) == route.size
  expect tab.count(css(route.map(id => "[data-lit='{id}']").join(", "))) == route.size
}

pub fn check_shown(tab: BrowserTab, plan: Plan, thing: Thing) {
  caption = caption_of(plan, thing)
  numbered = caption.parts()
  var lines: List<Text> = [caption.title]
  for mention in caption.fed_by + caption.feeds {
    number = (numbered.find(mention.part) else panic("it has no number")) + 1
    medium = mention.medium.title.lower_ascii()
    lines.push("{number} {name_of(plan, mention.part)} by {medium}")
    expect tab.texts(css("[data-marks='{mention.part}']")) == ["{number}"]
  }

  expect tab.texts(css("h2, .mention")) == lines
  expect tab.count(css(".fed-by .mention")) == caption.fed_by.size
  expect tab.count(css("[data-marks]")) == numbered.size
  check_lit(tab, route_of(plan, thing))
}

test "every part shows its own route, caption and numbers" {
  set_time_limit(120s)
  plan = Dam(last_seed).plan
  tab = open_tab("/?dam={last_seed}")
  for id in 0..plan.parts.size {
    look_up(tab, name_of(plan, id))
    check_shown(tab, plan, :part(id))
  }
}

test "a tap on each sort of conduit shows its own route, caption and numbers" {
  set_time_limit(120s)
  dam = Dam(1)
  tab = open_tab("/?dam=1")
  for medium in Medium.all {
    id = dam.plan.conduits.find_where(conduit => conduit.medium == medium)
      else panic("it's missing")
    z = dam.plan.conduits[id].path[0].z
    tab.click("{z + 1}. {dam.shape.slices[z].title}")
    tab.fire_event(css(".front :nth-child(1 of [data-conduit='{id}'])"), "click")
    check_shown(tab, dam.plan, :conduit(id))
  }
}

test "a journey lights its whole way, and whatever else meets the stop that it's at" {
  set_time_limit(120s)
  plan = Dam(1).plan
  system = each(System.all)
  stops = stops_of(plan, system)
  tab = open_tab("/?dam=1")
  tab.click(system.title)
  for stop in stops {
    var lit = List<Int>()
    for id, conduit in plan.conduits {
      is_at_stop = stop is :part(part) and (conduit.from == part or conduit.to == part)
      if is_at_stop or stops.has(:conduit(id)) { lit.push(id) }
    }

    expect tab.texts(css("h2")) == [caption_of(plan, stop).title]
    check_lit(tab, lit)
    tab.click(css(".steps .primary"))
  }

  expect tab.count(css("[data-lit]")) == 0
}

// The page builds its dam in JavaScript, and the inspection builds one natively.
test "the page lays its conduits just where the inspected dam has them" {
  dam = Dam(each(6, 31_337, last_seed))
  tab = open_tab("/?dam={dam.seed}")
  look_up(tab, "Switch room")
  for id in route_of(dam.plan, :part(dam.plan.first_of(:switch_room))) {
    expect tab.attribute(css("[data-lit='{id}'] .beam"), "d")
      == line_through(course_of(dam, id).map(waypoint => waypoint.in_picture()))
  }
}

// Whether the lit thing is on top at this point, which is in the picture's own units.
fn is_lit_on_top(tab: BrowserTab, thing: Thing, point: Point) -> Bool {
  tab.point_at(css(".cutaway"), point.x, point.y)
  selector = match thing {
    :part(id) => "[data-part='{id}']"
    :conduit(id) => "[data-conduit='{id}']"
  }

  tab.count(css(".xray {selector}:hover")) > 0
}

test "a washroom isn't hidden by the turbine hall that was peeled away from it" {
  plan = Dam(89).plan
  washroom = plan.first_of(:washroom)
  tab = open_tab("/?dam=89")
  look_up(tab, "Washroom 1")
  expect is_lit_on_top(tab, :part(washroom), spot_of(plan.parts[washroom], 0).in_picture())
}

// Open water is left out, since it's the backdrop to all that meets it.
test "nothing is painted over the part that's picked" {
  set_time_limit(120s)
  dam = Dam(each(1, 6))
  tab = open_tab("/?dam={dam.seed}")
  tab.set_reduced_motion(true)
  for id, part in dam.plan.parts {
    if part.kind.is_open_water() { continue }
    look_up(tab, name_of(dam.plan, id))

    // What stands outdoors doesn't fill its corners.
    middle = spot_of(part, 0).in_picture()
    (across, down) = (F64(part.block.width) * 9.0, F64(part.block.height) * 9.0)
    var points: List<Point> = [middle]
    if part.kind.is_room() {
      points.extend([middle.plus(Point(-across, down)), middle.plus(Point(across, -down))])
    }

    for point in points { expect is_lit_on_top(tab, :part(id), point) }
  }
}

test "only a number is painted over a conduit that's picked, wherever it changes slices" {
  set_time_limit(120s)
  dam = Dam(6)
  tab = open_tab("/?dam=6")
  tab.set_reduced_motion(true)
  for z, role in dam.shape.slices {
    tab.click("{z + 1}. {role.title}")
    for id, conduit in dam.plan.conduits {
      (first, last) = (conduit.path[0], conduit.path[conduit.path.size - 1])
      if first.z != z or last.z == z { continue }
      tab.fire_event(css(".front :nth-child(1 of [data-conduit='{id}'])"), "click")
      course = course_of(dam, id)
      for at in [1, course.size / 2, course.size - 2] {
        expect is_lit_on_top(tab, :conduit(id), course[at].in_picture())
          or tab.count(css(".marker:hover")) == 1
      }
    }
  }
}
