// The notice is in sight, and hides nothing.
import test_tabs { BrowserTab, css, wait }
import ../helpers { drawing, look_up, notice, open_at, work }
import ./checks { check_caption_shows, is_in_sight, water_stops }

with test_tabs

// No dam stands taller in the picture than this one.
const tallest_dam = 4

fn check_notice(tab: BrowserTab, words: Str) {
  wait(1s)
  expect notice(tab) == [words]
  expect is_in_sight(tab, ".notice [role=status]") and is_in_sight(tab, ".notice button")
  for label in ["Zoom in", "Zoom out", "Show all"] {
    expect is_in_sight(tab, "[aria-label='{label}']")
  }
}

// A slice that's been peeled can't be measured, so they're all put back.
fn is_dam_clear(tab: BrowserTab) -> Bool {
  tab.click(css("[role=tab]:first-of-type"))
  (slices, cover) = (tab.bounding_boxes(css(".slice")), tab.bounding_box(css(".notice")))
  slices.size >= 6 and not slices.any(slice => slice.overlaps(cover))
}

test "the notice leaves the dam and the zoom buttons in sight on a small phone on its side" {
  set_time_limit(120s)
  (width, height) = each((568, 320), (640, 280))
  tab = open_at(width, height, :finger, wants_less_motion: true)
  tab.tap(css(drawing(".front", "Intake gate 1")))
  tab.tap("Shut the gate")
  check_notice(tab, "3 parts have lost power or water.")
  expect is_dam_clear(tab)
  tab.tap("Start everything again")
  expect tab.count(css(".notice")) == 0
}

test "the notice leaves the traveler in sight at every stop" {
  set_time_limit(240s)
  tab = open_at(568, 320, :finger, wants_less_motion: true)
  work(tab, "Switch room", "Switch off")
  tab.tap("Water")
  for i, stop in water_stops {
    if i > 0 { tab.tap("Next") }
    check_caption_shows(tab, stop)
    expect notice(tab) == ["32 parts have lost power or water."] and is_in_sight(tab, ".traveler")
  }
}

test "shutting something hides neither the dam nor its own button, in a window of any shape" {
  set_time_limit(300s)
  (width, height) = each(
    (320, 568),
    (390, 700),
    (530, 520),
    (568, 320),
    (640, 280),
    (667, 375),
    (680, 520),
    (932, 430),
    (1366, 520),
  )
  tab = open_at(width, height, :finger, dam: tallest_dam, wants_less_motion: true)
  look_up(tab, "Switch room")
  picture = tab.bounding_box(css(".cutaway"))
  tab.tap("Switch off")
  check_notice(tab, "37 parts have lost power or water.")
  check_caption_shows(tab, "Switch room")
  expect is_dam_clear(tab) and tab.bounding_box(css(".cutaway")) == picture
}

test "the picture makes room for the notice in a squat upright window" {
  set_time_limit(120s)
  (width, height) = each((400, 400), (320, 454))
  tab = open_at(width, height, :finger, dam: tallest_dam, wants_less_motion: true)
  work(tab, "Switch room", "Switch off")
  check_notice(tab, "37 parts have lost power or water.")
  expect is_dam_clear(tab)
}
