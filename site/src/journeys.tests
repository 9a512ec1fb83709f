import test_tabs { BrowserTab, css, open_tab, wait }
import ./helpers { chosen_slice, look_up, notice, open_at, work }

with test_tabs

fn open_slowly() -> BrowserTab {
  tab = open_tab("/?dam=1")
  tab.set_frame_rate(5)
  tab
}

test "following the water visits each stop in turn, and finishing returns to the whole dam" {
  tab = open_slowly()
  tab.click("Water")
  expect tab.is_disabled("Back")
  for i, title in ["Lake", "Inlet", "Intake gate 1", "Penstock", "Turbine 1", "Tailrace"] {
    expect tab.texts(css(".steps span, h2")) == ["Stop {i + 1} of 7", title]
    tab.click("Next")
  }

  wait(3s)
  expect tab.texts(css("h2")) == ["River"] and not tab.is_disabled("Show all")
  tab.click("Finish")
  wait(3s)
  expect tab.texts(css("h2")) == ["Silver Creek Dam"] and tab.is_disabled("Show all")
}

test "the slices peel themselves to keep the traveler in sight, going back as well as on" {
  tab = open_slowly()
  tab.click("Power")
  for _ in 0..5 { tab.click("Next") }
  wait(6s)
  expect chosen_slice(tab) == "7. Turbine"
  tab.click("Back")
  wait(2s)
  expect chosen_slice(tab) == "1. Turbine"
}

test "a journey that's interrupted on the ladder moves nothing afterward" {
  set_time_limit(120s)
  tab = open_slowly()
  tab.click("Salmon")
  for _ in 0..3 { tab.click("Next") }
  wait(1s)
  expect tab.count(css(".traveler")) == 1 and chosen_slice(tab) == "5. Ladder"

  tab.click(each("Close", "Salmon", "New dam", "2 Lake by fish ladder"))
  slice = chosen_slice(tab)
  for _ in 0..10 {
    wait(1s)
    expect tab.count(css(".traveler, .steps")) == 0 and chosen_slice(tab) == slice
  }
}

test "a reader who zooms out on the way isn't pulled back in until the next stop" {
  tab = open_slowly()
  tab.click("Salmon")
  for _ in 0..3 { tab.click("Next") }
  wait(2s)
  tab.click("Show all")
  wait(2s)
  expect tab.is_disabled("Show all")
  tab.click("Next")
  wait(2s)
  expect not tab.is_disabled("Show all")
}

test "another journey starts from its own first stop" {
  tab = open_slowly()
  tab.click("Water")
  tab.click("Next")
  tab.click("Salmon")
  expect tab.texts(css(".steps span, h2")) == ["Stop 1 of 9", "River"]
}

test "the camera puts the traveler in the middle of a frame that's wider than the picture" {
  tab = open_at(1280, 600, :mouse, dam: 1)
  tab.click("Power")
  wait(4s)
  (traveler, stage) = (tab.bounding_box(css(".traveler")), tab.bounding_box(css(".stage")))
  expect (traveler.x + traveler.width / 2.0 - (stage.x + stage.width / 2.0)).abs() < 2.0
  expect (traveler.y + traveler.height / 2.0 - (stage.y + stage.height / 2.0)).abs() < 2.0
}

test "a tap on the traveler sends it on, and doesn't end its journey" {
  tab = open_slowly()
  tab.click("Water")
  wait(3s)
  tab.click(css(".traveler"))
  expect tab.texts(css(".steps span")) == ["Stop 2 of 7"]
}

test "a reader who wants less motion is taken straight to the end of each stop" {
  tab = open_slowly()
  tab.set_reduced_motion(true)
  tab.click("Salmon")
  for _ in 0..3 { tab.click("Next") }
  wait(1s)
  place = tab.bounding_box(css(".traveler"))
  wait(1s)
  expect tab.bounding_box(css(".traveler")) == place

  // The ladder ends at the lake's wall, 160 across, in a slice that's set back by 136.
  expect (tab.attribute(css(".traveler"), "transform") else "").starts_with("translate(296.0 ")
}

// Goes on to the journey's end, and returns the name of each stop.
fn follow(tab: BrowserTab, system: Str) -> List<Text> {
  var names = List<Text>()
  tab.click(system)
  while tab.count(css(".steps")) == 1 {
    names.extend(tab.texts(css("h2")))
    tab.click(css(".steps .primary"))
  }

  names
}

test "the water and the power go by the next turbine when the first is shut off" {
  set_time_limit(120s)
  tab = open_tab("/?dam=6")
  work(tab, "Intake gate 1", "Shut the gate")
  expect follow(tab, "Water")
    == ["Lake", "Inlet", "Intake gate 2", "Penstock", "Turbine 2", "Tailrace", "River"]
  expect follow(tab, "Power")[0] == "Turbine 2"
}

const refusal = css(".journeys [role=status]", text: "Open an intake gate first.")

test "with no turbine running, only the people and the salmon set out" {
  set_time_limit(120s)
  tab = open_tab("/?dam=6")
  (refused, allowed) = each(("Water", "People"), ("Power", "Salmon"))
  usual = follow(tab, allowed)
  for gate in ["Intake gate 1", "Intake gate 2"] { work(tab, gate, "Shut the gate") }
  expect not tab.is_visible(refusal)
  tab.click(refused)
  expect tab.is_visible(refusal) and tab.count(css(".steps, .traveler")) == 0
  expect follow(tab, allowed) == usual and not tab.is_visible(refusal)

  tab.click(refused)
  expect tab.is_visible(refusal)
  tab.click("Start everything again")
  expect not tab.is_visible(refusal) and follow(tab, refused).has("Turbine 1")
}

test "a refusal leaves another journey at its stop, and goes at the next one" {
  set_time_limit(120s)
  tab = open_at(1366, 768, :mouse)
  for gate in ["Intake gate 1", "Intake gate 2"] { work(tab, gate, "Shut the gate") }
  for button in ["People", "Next", "Next"] { tab.click(button) }
  expect tab.texts(css(".steps span, h2")) == ["Stop 3 of 7", "Elevator 1"]
  tab.click("Water")
  expect tab.texts(css(".steps span, h2")) == ["Stop 3 of 7", "Elevator 1"]
  expect tab.is_visible(refusal)
  tab.click("Next")
  expect tab.texts(css(".steps span, h2")) == ["Stop 4 of 7", "Gallery"]
  expect not tab.is_visible(refusal)
}

test "a journey that's ended by shutting its gate leaves the camera where it is" {
  set_time_limit(120s)
  tab = open_at(1366, 768, :mouse)
  for button in ["Water", "Next", "Next"] { tab.click(button) }
  wait(5s)
  place = tab.bounding_box(css(".cutaway"))
  tab.click("Shut the gate")
  wait(3s)
  expect tab.count(css(".steps, .traveler")) == 0 and tab.texts(css("h2")) == ["Intake gate 1"]
  expect tab.bounding_box(css(".cutaway")) == place and tab.is_enabled("Show all")
}

test "shutting the gate that the water has reached ends its journey, and keeps that caption" {
  set_time_limit(120s)
  tab = open_slowly()
  for gate in ["Intake gate 1", "Intake gate 2"] { work(tab, gate, "Shut the gate") }
  expect notice(tab) == ["6 parts have lost power or water."]
  expect follow(tab, "Power")[0] == "Turbine 3"
  tab.click("Water")
  for _ in 0..2 { tab.click("Next") }
  tab.click("Shut the gate")
  expect tab.count(css(".steps, .traveler")) == 0
  expect tab.texts(css("h2, .trouble")) == ["Intake gate 3", "It's shut.", "It has no power."]
  look_up(tab, "Town")
  expect tab.is_visible("It has no power.")
}

test "starting everything again ends any journey, and leaves its stop picked" {
  tab = open_slowly()
  work(tab, "Spillway gate", "Shut the gate")
  tab.click("Salmon")
  tab.click("Next")
  tab.click("Start everything again")
  expect tab.count(css(".steps, .traveler")) == 0 and tab.texts(css("h2")) == ["Fish entrance"]
}
