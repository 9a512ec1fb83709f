// A new caption's name is in sight, with its own button or a journey's.
import test_tabs { css }
import ../helpers { drawing, look_up, open_at }
import ./checks {
  check_caption_shows, is_in_sight, swipe_to_end, swipe_to_start, water_stops, windows,
}

with test_tabs

test "a part that's looked up at the end of a phone's page shows its name and its button" {
  set_time_limit(120s)
  tab = open_at(390, 700, :finger, wants_less_motion: true)
  for name in ["Canteen", "Intake gate 2"] {
    swipe_to_end(tab)
    look_up(tab, name)
    check_caption_shows(tab, name)
    expect is_in_sight(tab, ".stage") and tab.is_focused("Look up a part")
  }

  expect tab.is_visible("Shut the gate")
}

test "a tap in the picture or the caption shows the new name on a phone on its side" {
  set_time_limit(120s)
  tab = open_at(844, 390, :finger, wants_less_motion: true)
  swipe_to_end(tab)
  tab.tap(css(drawing(".front", "Intake gate 1")))
  check_caption_shows(tab, "Intake gate 1")
  swipe_to_end(tab)
  tab.tap(css(".mention b", text: "Turbine 1"))
  check_caption_shows(tab, "Turbine 1")
}

test "a switch that's looked up on a small laptop shows its name and its button" {
  set_time_limit(120s)
  tab = open_at(1366, 625, :mouse, wants_less_motion: true)
  swipe_to_end(tab)
  look_up(tab, "Switch room")
  check_caption_shows(tab, "Switch room")
  expect tab.is_visible("Switch off")
}

test "each stop of a journey shows its name, Back and Next on a phone, with no scrolling" {
  set_time_limit(240s)
  (width, height) = each((390, 700), (844, 390))
  tab = open_at(width, height, :finger, wants_less_motion: true)
  tab.tap("Water")
  for i, stop in water_stops {
    if i > 0 { tab.tap("Next") }
    check_caption_shows(tab, stop)
  }
}

test "however a thing is picked, and wherever the page was scrolled, its caption is in sight" {
  set_time_limit(300s)
  (width, height, pointer) = each(windows)
  tab = open_at(width, height, pointer, wants_less_motion: true)

  // The second time, the gate is already picked and lit.
  for layer in [".front", ".xray"] {
    tab.click(css(drawing(layer, "Intake gate 1")))
    check_caption_shows(tab, "Intake gate 1")
    swipe_to_end(tab)
  }

  tab.click(css(".marker", text: "2"))
  check_caption_shows(tab, "Fuse box 1")
  swipe_to_end(tab)
  last_line = css(".feeds :last-child > b")
  name = tab.texts(last_line)[0]
  tab.click(last_line)
  check_caption_shows(tab, name)
  swipe_to_end(tab)
  look_up(tab, "Lake")
  check_caption_shows(tab, "Lake")
  expect tab.is_focused("Look up a part")

  // This journey starts at what's already picked.
  swipe_to_start(tab)
  tab.click("Water")
  check_caption_shows(tab, "Lake")
  swipe_to_end(tab)
  tab.click(css(".traveler"))
  check_caption_shows(tab, "Inlet")
}

test "the list stays in sight when there's room for it and a longer caption" {
  set_time_limit(120s)
  tab = open_at(768, 1200, :mouse, wants_less_motion: true)
  for name in ["Town", "Canteen", "Lake"] {
    look_up(tab, name)
    check_caption_shows(tab, name)
    expect is_in_sight(tab, "select:focus")
  }
}
