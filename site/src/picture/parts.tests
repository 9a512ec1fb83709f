import test_tabs { css, open_tab }
import ../build/dam { Dam }
import ../helpers { drawing, look_up, open_at, work }
import ./props { drained }

with test_tabs

test "just the rooms without power go dim, and their names and strays are drawn over that" {
  set_time_limit(120s)
  dam = Dam(6)
  tab = open_tab("/?dam=6")
  work(tab, "Fuse box 4", "Switch off")
  expect tab.count(css(".xray .gloom")) == 4
  tab.click("Close")
  var dim = List<Text>()
  for z, role in dam.shape.slices {
    tab.click("{z + 1}. {role.title}")
    dim.extend(tab.texts(css(".front .gloom ~ .nameplate")))
  }

  expect dim.sorted() == ["Plumb line room 1", "Pump room", "Washroom 1", "Workshop 2"]
  tab.click("4. Bends")
  expect tab.count(css(".front .gloom")) == 4
  tab.click(css(".front .gloom ~ [data-stray]"))
  expect tab.texts(css(".hunt span")) == ["Cat", "Duck ✓", "Frog"]
}

test "a gate is less dim than a hall, and a turbine, the pylon and the town aren't dim at all" {
  set_time_limit(120s)
  tab = open_at(1366, 768, :mouse)
  for gate in ["Intake gate 1", "Intake gate 2"] { work(tab, gate, "Shut the gate") }
  for button in ["Close", "6. Turbine"] { tab.click(button) }
  for (name, classes) in [
    ("Transformer 2", "gloom"),
    ("Turbine hall 2", "gloom"),
    ("Intake gate 2", "gloom thin"),
  ] {
    expect tab.attribute(css("{drawing(".front", name)} .gloom"), "class") == classes
  }

  for name in ["Turbine 2", "Pylon", "Town"] {
    part = drawing(".front", name)
    expect tab.count(css(part)) == 1 and tab.count(css("{part} .gloom")) == 0
  }
}

test "rooms that have lost only their water keep their lights" {
  tab = open_tab("/?dam=6")
  work(tab, "Fuse box 5", "Switch off")
  look_up(tab, "Water filter")
  expect tab.count(css("{drawing(".xray", "Water filter")} .gloom")) == 1
  canteen = drawing(".xray", "Canteen")
  expect tab.count(css(canteen)) == 1 and tab.count(css("{canteen} .gloom")) == 0
}

test "the town's windows go dark only when the last turbine stops" {
  set_time_limit(120s)
  tab = open_tab("/?dam=6")
  (lit, dark) = (css(".slice .window[fill='#ffe37a']"), css(".slice .window[fill='#1c2740']"))
  work(tab, "Intake gate 2", "Shut the gate")
  expect tab.count(lit) == 6 and tab.count(dark) == 0
  work(tab, "Intake gate 1", "Shut the gate")
  expect tab.count(lit) == 0 and tab.count(dark) == 6
}

test "with less motion too, a shut gate is down and no water moves in it" {
  set_time_limit(120s)
  name = each("Intake gate 1", "Spillway gate")
  gate = drawing(".xray", name)
  tab = open_tab("/?dam=6")
  tab.set_reduced_motion(true)
  look_up(tab, name)
  before = tab.bounding_box(css("{gate} .gate"))
  expect tab.count(css("{gate} .flecks")) == 1
  tab.click("Shut the gate")
  after = tab.bounding_box(css("{gate} .gate"))
  drop = after.y + after.height - (before.y + before.height)
  expect drop > before.height / 3.0 and tab.count(css("{gate} .flecks")) == 0
}

test "a turbine without water is empty" {
  turbine = drawing(".front", "Turbine 1")
  tab = open_tab("/?dam=6")
  expect tab.count(css("{turbine} .flecks")) == 1
  expect tab.count(css("{turbine} [fill='{drained}']")) == 0
  work(tab, "Intake gate 1", "Shut the gate")
  expect tab.count(css("{turbine} .flecks")) == 0
  expect tab.count(css("{turbine} [fill='{drained}']")) == 1
}

test "a switch that's off says so in the picture, and one that has only lost power doesn't" {
  name = each("Switch room", "Fuse box 3")
  tab = open_tab("/?dam=6")
  work(tab, name, "Switch off")
  expect tab.texts(css("{drawing(".front", name)} .off-sign")) == ["OFF"]
  expect tab.count(css(".front .off-sign")) == 1
  tab.click("Switch on")
  expect tab.count(css(".off-sign")) == 0
}

// A test's clock doesn't move the style sheet's animations, so this reads the class that pauses
// them.
test "just the machines and elevators that have lost their supply are stalled" {
  set_time_limit(120s)
  machines = ":is(.turning, .rolling, .riding, .whirling)"
  stalled = css(".front .stalled {machines}")
  tab = open_tab("/?dam=6")
  expect tab.count(css(".front {machines}")) == 6 and tab.count(stalled) == 0

  // That's the gate's wheel, the turbine, and the hall's generator and crane.
  work(tab, "Intake gate 1", "Shut the gate")
  expect tab.count(stalled) == 4
  work(tab, "Fuse box 1", "Switch off")
  expect tab.count(stalled) == 6
  expect tab.count(css("{drawing(".front", "Elevator 2")} .stalled .riding")) == 1
  tab.click("Start everything again")
  expect tab.count(css(".stalled, .lamps-out, .gloom")) == 0
}
