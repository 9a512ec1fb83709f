import test_tabs { BrowserTab, css, open_tab }
import ./build/dam { Dam }
import ./helpers { build, look_up, notice, open_at, work }
import ./rules/caption { name_of }

with test_tabs

fn troubles(tab: BrowserTab, name: Str) -> List<Text> {
  look_up(tab, name)
  tab.texts(css(".trouble"))
}

fn marked(tab: BrowserTab, list: Str) -> List<Text> {
  tab.texts(css("{list} .mention:has(.mark) b"))
}

test "just the gates, the switch room and the fuse boxes have a button" {
  set_time_limit(120s)
  plan = Dam(6).plan
  tab = open_tab("/?dam=6")
  for id, part in plan.parts {
    expect troubles(tab, name_of(plan, id)).is_empty()
    labels: List<Text> = match part.kind {
      :intake | :spillway_gate => ["Shut the gate"]
      :switch_room | :fuse_box => ["Switch off"]
      else => []
    }

    expect tab.texts(css(".lever button")) == labels
  }
}

test "shutting the front gate stops its own turbine, and the pylon marks just that side" {
  set_time_limit(120s)
  tab = open_tab("/?dam=6")
  work(tab, "Intake gate 1", "Shut the gate")
  expect tab.texts(css(".trouble")) == ["It's shut."]
  expect tab.texts(css(".mention"))
    == ["1 Lake by inlet", "2 Fuse box 1 by wire", "3 Turbine 1 by penstock stopped"]
  expect troubles(tab, "Turbine 1") == ["It has no water."]
  expect troubles(tab, each("Turbine hall 1", "Transformer 1")) == ["It has no power."]
  expect troubles(tab, "Town").is_empty() and troubles(tab, "Pylon").is_empty()
  expect tab.texts(css(".fed-by .mention"))
    == ["1 Transformer 1 by heavy cable stopped", "2 Transformer 2 by heavy cable"]
}

test "the back gate cuts its own power, and still opens again" {
  set_time_limit(120s)
  tab = open_tab("/?dam=6")
  work(tab, "Intake gate 2", "Shut the gate")
  expect troubles(tab, "Switch room") == ["It has no power."]
  expect troubles(tab, "Intake gate 1") == ["It has no power."]
  expect troubles(tab, "Turbine 1").is_empty() and troubles(tab, "Town").is_empty()
  expect troubles(tab, "Intake gate 2") == ["It's shut.", "It has no power."]
  tab.click("Open the gate")
  expect tab.count(css(".trouble, .mark")) == 0 and troubles(tab, "Switch room").is_empty()
}

test "the marks lead from a dry canteen, by the filter, to the fuse box that's off" {
  set_time_limit(120s)
  tab = open_tab("/?dam=6")
  work(tab, "Fuse box 5", "Switch off")
  for name in ["Spillway gate", "Drip gallery 1", "Water filter", "Bunk room"] {
    expect troubles(tab, name) == ["It has no power."]
  }

  for name in ["Laboratory", "Washroom 1", "Washroom 2", "Canteen"] {
    expect troubles(tab, name) == ["It has no water."]
  }

  for cause in ["Water filter", "Fuse box 5"] {
    expect marked(tab, ".fed-by") == [cause]
    tab.click(css(".fed-by .mention:has(.mark)"))
  }

  expect tab.texts(css("h2, .trouble, .lever")) == ["Fuse box 5", "Switch on", "It's switched off."]
  expect marked(tab, ".fed-by").is_empty() and marked(tab, ".feeds").size == 4
}

test "a room that has lost both its power and its water says so, in that order" {
  tab = open_at(1366, 768, :mouse)
  work(tab, "Switch room", "Switch off")
  expect troubles(tab, "Canteen") == ["It has no power.", "It has no water."]
  expect marked(tab, ".caption") == ["Water filter", "Fuse box 2", "Sewage works"]
  expect tab.texts(css(".mention:not(:has(.mark)) b")) == ["Elevator 1", "Control room"]
}

test "a stopped drain says so, and a room's other lines aren't marked with it" {
  set_time_limit(120s)
  tab = open_tab("/?dam=6")
  work(tab, "Fuse box 4", "Switch off")
  expect troubles(tab, "Drain from Pump room to River") == ["Nothing is running through it."]
  expect marked(tab, ".caption") == ["Pump room", "River"]
  expect troubles(tab, "Drain from Sewage works to Pump room").is_empty()
  expect troubles(tab, "Pump room") == ["It has no power."]
  expect marked(tab, ".fed-by") == ["Fuse box 4"] and marked(tab, ".feeds") == ["River"]
}

test "the keyboard works a switch, and stays on it" {
  tab = open_tab("/?dam=6")
  look_up(tab, "Switch room")
  tab.focus("Close")
  tab.press("tab")
  tab.press("enter")
  expect tab.is_visible("It's switched off.") and tab.is_focused("Switch on")
  tab.press("space")
  expect not tab.is_visible("It's switched off.") and tab.is_focused("Switch off")
}

test "a setting lasts through peeling, zooming and picking, but not a reload or another dam" {
  set_time_limit(120s)
  tab = open_tab("/?dam=6")
  work(tab, "Spillway gate", "Shut the gate")
  for button in ["Close", "Peel", "Zoom in"] { tab.click(button) }
  look_up(tab, "Town")
  expect troubles(tab, "Spillway gate") == ["It's shut."]

  if each(true, false) {
    tab.reload()
  } else {
    for seed in [1, 6] { build(tab, seed) }
  }

  expect troubles(tab, "Spillway gate").is_empty() and tab.is_visible("Shut the gate")
}

test "the notice counts each part that has lost power or water once, whatever is picked" {
  set_time_limit(120s)
  (seed, names, words) = each(
    (6, "Intake gate 1", "3 parts have lost power or water."),
    (6, "Intake gate 2", "36 parts have lost power or water."),
    (6, "Intake gate 1, Intake gate 2", "41 parts have lost power or water."),
    (6, "Intake gate 2, Intake gate 1", "41 parts have lost power or water."),
    (6, "Fuse box 5", "8 parts have lost power or water."),
    (6, "Fuse box 4", "4 parts have lost power or water."),
    (6, "Spillway gate", "No part has lost power or water."),
    (1, "Intake gate 1, Intake gate 2", "6 parts have lost power or water."),
  )
  tab = open_tab("/?dam={seed}")
  for name in names.split_text(", ") { work(tab, name, css(".lever button")) }
  expect notice(tab) == [words]
  tab.click("Close")
  expect notice(tab) == [words]
  tab.click("People")
  expect notice(tab) == [words]

  tab.click("Start everything again")
  expect notice(tab).is_empty() and not tab.is_visible("Start everything again")
  for name in names.split_text(", ") + ["Switch room", "Pylon"] {
    expect troubles(tab, name).is_empty() and tab.count(css(".mark")) == 0
  }
}

test "a fuse box stays off while the switch room goes off and on" {
  set_time_limit(120s)
  tab = open_tab("/?dam=6")
  work(tab, "Fuse box 4", "Switch off")
  work(tab, "Switch room", "Switch off")
  expect notice(tab) == ["32 parts have lost power or water."]
  tab.click("Switch on")
  expect notice(tab) == ["4 parts have lost power or water."]
  expect troubles(tab, "Fuse box 4") == ["It's switched off."]
}

test "the notice's words go in a status that's there before them, and go when the gate opens" {
  tab = open_tab("/?dam=6")
  status = css(".stage [role=status]", text: "36 parts have lost power or water.")
  expect tab.count(css(".stage [role=status]")) == 1 and tab.count(css(".notice")) == 0
  work(tab, "Intake gate 2", "Shut the gate")
  expect tab.is_visible(status)
  tab.click("Open the gate")
  expect not tab.is_visible(status) and tab.count(css(".notice")) == 0
}

test "the keyboard starts everything again, and keeps its place" {
  tab = open_tab("/?dam=6")
  work(tab, "Switch room", "Switch off")
  tab.press_in("Start everything again", "enter")
  expect tab.is_visible("Switch off") and tab.is_focused(css(".stage"))
}

test "the welcome has a hint about the controls" {
  expect open_tab("/").has_text(css(".hints"), "Shut a gate or switch off a fuse box.")
}
