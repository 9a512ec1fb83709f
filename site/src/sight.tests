// What's in sight is inside the window, and covered by nothing.
import test_tabs { BrowserTab, css, wait }
import ./build/dam { Dam }
import ./helpers { Pointer, build, drawing, look_up, notice, open_at, work }

with test_tabs

// Whether the element is on top at this point of the window. A point outside it fails the test.
fn shows_at(tab: BrowserTab, selector: Str, x: F64, y: F64) -> Bool {
  page = tab.bounding_box(css("html"))

  // A moment after a tap, Chromium gives :hover back to what was tapped. That's in real time, which
  // `wait` doesn't hurry, and it can spoil one answer. An element that's covered misses twice.
  for _ in 0..2 {
    tab.point_at(css("html"), x - page.x, y - page.y)
    if tab.count(css("{selector}:hover")) == 1 { return true }
  }

  false
}

// The browser is asked what's on top just inside each of the element's four edges.
fn is_in_sight(tab: BrowserTab, selector: Str) -> Bool {
  box = tab.bounding_box(css(selector))
  (x, y) = (box.x + box.width / 2.0, box.y + box.height / 2.0)
  (across, down) = (box.width / 2.0 - 2.0, box.height / 2.0 - 2.0)
  [(x, y - down), (x, y + down), (x - across, y), (x + across, y)].all(
    ((at_x, at_y)) => shows_at(tab, selector, at_x, at_y)
  )
}

fn swipe_to_end(tab: BrowserTab) {
  for _ in 0..2 {
    tab.scroll_by(css(".hunt"), 0.0, 2000.0)
    wait(1s)
  }
}

fn check_caption_shows(tab: BrowserTab, name: Str) {
  wait(1s)
  expect tab.texts(css("h2")) == [name] and is_in_sight(tab, "h2")
  if tab.count(css(".steps")) == 1 {
    expect is_in_sight(tab, ".steps > :first-child") and is_in_sight(tab, ".steps .primary")
  } else if tab.count(css(".lever")) == 1 {
    expect is_in_sight(tab, ".lever button")
  }
}

const water_stops = ["Lake", "Inlet", "Intake gate 1", "Penstock", "Turbine 1", "Tailrace", "River"]

test "a part that's looked up at the end of a phone's page shows its name and its button" {
  set_time_limit(120s)
  tab = open_at(390, 700, :finger, wants_less_motion: true)
  for name in ["Canteen", "Intake gate 2"] {
    swipe_to_end(tab)
    look_up(tab, name)
    check_caption_shows(tab, name)
    expect is_in_sight(tab, ".stage") and tab.is_focused("Look up a part")
  }

  expect tab.is_visible("Shut the gate")
}

test "a tap in the picture or the caption shows the new name on a phone on its side" {
  set_time_limit(120s)
  tab = open_at(844, 390, :finger, wants_less_motion: true)
  swipe_to_end(tab)
  tab.tap(css(drawing(".front", "Intake gate 1")))
  check_caption_shows(tab, "Intake gate 1")
  swipe_to_end(tab)
  tab.tap(css(".mention b", text: "Turbine 1"))
  check_caption_shows(tab, "Turbine 1")
}

test "a switch that's looked up on a small laptop shows its name and its button" {
  set_time_limit(120s)
  tab = open_at(1366, 625, :mouse, wants_less_motion: true)
  swipe_to_end(tab)
  look_up(tab, "Switch room")
  check_caption_shows(tab, "Switch room")
  expect tab.is_visible("Switch off")
}

test "each stop of a journey shows its name, Back and Next on a phone, with no scrolling" {
  set_time_limit(240s)
  (width, height) = each((390, 700), (844, 390))
  tab = open_at(width, height, :finger, wants_less_motion: true)
  tab.tap("Water")
  for i, stop in water_stops {
    if i > 0 { tab.tap("Next") }
    check_caption_shows(tab, stop)
  }
}

// In the first two the page scrolls, in the next three the panel, and in the last just the caption.
const windows = [
  (320, 568, Pointer.finger),
  (768, 1024, Pointer.finger),
  (568, 320, Pointer.finger),
  (640, 280, Pointer.finger),
  (1366, 625, Pointer.mouse),
  (1366, 657, Pointer.mouse),
]

fn swipe_to_start(tab: BrowserTab) {
  for _ in 0..2 {
    tab.scroll_by(css(".caption"), 0.0, -2000.0)
    wait(1s)
  }
}

test "however a thing is picked, and wherever the page was scrolled, its caption is in sight" {
  set_time_limit(300s)
  (width, height, pointer) = each(windows)
  tab = open_at(width, height, pointer, wants_less_motion: true)

  // The second time, the gate is already picked and lit.
  for layer in [".front", ".xray"] {
    tab.click(css(drawing(layer, "Intake gate 1")))
    check_caption_shows(tab, "Intake gate 1")
    swipe_to_end(tab)
  }

  tab.click(css(".marker", text: "2"))
  check_caption_shows(tab, "Fuse box 1")
  swipe_to_end(tab)
  last_line = css(".feeds :last-child > b")
  name = tab.texts(last_line)[0]
  tab.click(last_line)
  check_caption_shows(tab, name)
  swipe_to_end(tab)
  look_up(tab, "Lake")
  check_caption_shows(tab, "Lake")
  expect tab.is_focused("Look up a part")

  // This journey starts at what's already picked.
  swipe_to_start(tab)
  tab.click("Water")
  check_caption_shows(tab, "Lake")
  swipe_to_end(tab)
  tab.click(css(".traveler"))
  check_caption_shows(tab, "Inlet")
}

test "the list stays in sight when there's room for it and a longer caption" {
  set_time_limit(120s)
  tab = open_at(768, 1200, :mouse, wants_less_motion: true)
  for name in ["Town", "Canteen", "Lake"] {
    look_up(tab, name)
    check_caption_shows(tab, name)
    expect is_in_sight(tab, "select:focus")
  }
}

test "working a switch doesn't scroll back to its name, so its lines can be watched" {
  set_time_limit(120s)
  tab = open_at(390, 700, :finger, wants_less_motion: true)
  look_up(tab, "Switch room")
  swipe_to_end(tab)
  tab.tap("Switch off")
  wait(1s)
  expect is_in_sight(tab, ".lever button") and is_in_sight(tab, ".feeds .mention:last-child")
}

// The caption may be taller than the window, so some of it is enough.
fn check_keyboard_shows(tab: BrowserTab, height: Int) {
  if not tab.is_focused(css(".caption")) {
    expect is_in_sight(tab, ":focus")
    return
  }

  box = tab.bounding_box(css(".caption"))
  rows = List.filled_by(height / 20, i => F64(i * 20)).filter(y => box.y < y < box.y + box.height)
  expect rows.reversed().any(y => shows_at(tab, ".caption", box.x + box.width / 2.0, y))
}

// Presses the key until the target has the keyboard, and returns how many presses that took.
fn walk(tab: BrowserTab, key: Str, to: Str, height: Int) -> Int {
  for presses in 1..=40 {
    tab.press(key)
    check_keyboard_shows(tab, height)
    if tab.is_focused(to) { return presses }
  }

  panic("the keyboard never got there")
}

test "Shift+Tab brings each control out from behind the picture in an upright window" {
  set_time_limit(240s)
  (width, height) = each((683, 768), (768, 1024))
  tab = open_at(width, height, :mouse, wants_less_motion: true)
  while not tab.is_focused("Look up a part") { tab.press("tab") }
  expect walk(tab, "shift+tab", to: "New dam", height) > 8
}

test "Shift+Tab shows the switch room's nine lines, its switch and Close on a phone" {
  set_time_limit(240s)
  tab = open_at(390, 700, :finger, wants_less_motion: true)
  look_up(tab, "Switch room")
  swipe_to_end(tab)
  expect walk(tab, "shift+tab", to: "Switch off", height: 700) == 10
  expect walk(tab, "shift+tab", to: "Close", height: 700) == 1
}

test "every control that Tab or Shift+Tab reaches comes into sight, in every layout" {
  set_time_limit(300s)
  (width, height, pointer) = each(windows)
  tab = open_at(width, height, pointer, wants_less_motion: true)

  // This has the most that can cover a control: the picture, the notice and a gate's button.
  work(tab, "Intake gate 1", "Shut the gate")
  if width < height and each(false, true) {
    for button in ["Water", "Next", "Next"] { tab.click(button) }
  }

  tab.focus("Dam no.")
  _ = walk(tab, "tab", to: "Look up a part", height)
  _ = walk(tab, "shift+tab", to: "Dam no.", height)
}

test "a complaint about the dam's number doesn't cover the controls that Tab goes on to" {
  set_time_limit(120s)
  (width, height, pointer) = each((320, 568, Pointer.finger), (1366, 768, Pointer.mouse))
  tab = open_at(width, height, pointer, wants_less_motion: true)
  build(tab, 0)
  expect is_in_sight(tab, ".field-error")
  _ = walk(tab, "tab", to: "Salmon", height)
}

fn check_notice(tab: BrowserTab, words: Str) {
  wait(1s)
  expect notice(tab) == [words]
  expect is_in_sight(tab, ".notice [role=status]") and is_in_sight(tab, ".notice button")
  for label in ["Zoom in", "Zoom out", "Show all"] {
    expect is_in_sight(tab, "[aria-label='{label}']")
  }
}

// A slice that's been peeled can't be measured, so they're all put back.
fn is_dam_clear(tab: BrowserTab) -> Bool {
  tab.click(css("[role=tab]:first-of-type"))
  (slices, cover) = (tab.bounding_boxes(css(".slice")), tab.bounding_box(css(".notice")))
  slices.size >= 6 and not slices.any(slice => slice.overlaps(cover))
}

test "the notice leaves the dam and the zoom buttons in sight on a small phone on its side" {
  set_time_limit(120s)
  (width, height) = each((568, 320), (640, 280))
  tab = open_at(width, height, :finger, wants_less_motion: true)
  tab.tap(css(drawing(".front", "Intake gate 1")))
  tab.tap("Shut the gate")
  check_notice(tab, "3 parts have lost power or water.")
  expect is_dam_clear(tab)
  tab.tap("Start everything again")
  expect tab.count(css(".notice")) == 0
}

test "the notice leaves the traveler in sight at every stop" {
  set_time_limit(240s)
  tab = open_at(568, 320, :finger, wants_less_motion: true)
  work(tab, "Switch room", "Switch off")
  tab.tap("Water")
  for i, stop in water_stops {
    if i > 0 { tab.tap("Next") }
    check_caption_shows(tab, stop)
    expect notice(tab) == ["32 parts have lost power or water."] and is_in_sight(tab, ".traveler")
  }
}

// No dam stands taller in the picture than this one.
const tallest_dam = 4

test "shutting something hides neither the dam nor its own button, in a window of any shape" {
  set_time_limit(300s)
  (width, height) = each(
    (320, 568),
    (390, 700),
    (530, 520),
    (568, 320),
    (640, 280),
    (667, 375),
    (680, 520),
    (932, 430),
    (1366, 520),
  )
  tab = open_at(width, height, :finger, dam: tallest_dam, wants_less_motion: true)
  look_up(tab, "Switch room")
  picture = tab.bounding_box(css(".cutaway"))
  tab.tap("Switch off")
  check_notice(tab, "37 parts have lost power or water.")
  check_caption_shows(tab, "Switch room")
  expect is_dam_clear(tab) and tab.bounding_box(css(".cutaway")) == picture
}

test "the picture makes room for the notice in a squat upright window" {
  set_time_limit(120s)
  (width, height) = each((400, 400), (320, 454))
  tab = open_at(width, height, :finger, dam: tallest_dam, wants_less_motion: true)
  work(tab, "Switch room", "Switch off")
  check_notice(tab, "37 parts have lost power or water.")
  expect is_dam_clear(tab)
}
