// Each control that the keyboard reaches comes into sight.
import test_tabs { BrowserTab, css }
import ../helpers { Pointer, build, look_up, open_at, work }
import ./checks { is_in_sight, shows_at, swipe_to_end, windows }

with test_tabs

// The caption may be taller than the window, so some of it is enough.
fn check_keyboard_shows(tab: BrowserTab, height: Int) {
  if not tab.is_focused(css(".caption")) {
    expect is_in_sight(tab, ":focus")
    return
  }

  box = tab.bounding_box(css(".caption"))
  rows = List.filled_by(height / 20, i => F64(i * 20)).filter(y => box.y < y < box.y + box.height)
  expect rows.reversed().any(y => shows_at(tab, ".caption", box.x + box.width / 2.0, y))
}

// Presses the key until the target has the keyboard, and returns how many presses that took.
fn walk(tab: BrowserTab, key: Str, to: Str, height: Int) -> Int {
  for presses in 1..=40 {
    tab.press(key)
    check_keyboard_shows(tab, height)
    if tab.is_focused(to) { return presses }
  }

  panic("the keyboard never got there")
}

test "Shift+Tab brings each control out from behind the picture in an upright window" {
  set_time_limit(240s)
  (width, height) = each((683, 768), (768, 1024))
  tab = open_at(width, height, :mouse, wants_less_motion: true)
  while not tab.is_focused("Look up a part") { tab.press("tab") }
  expect walk(tab, "shift+tab", to: "New dam", height) > 8
}

test "Shift+Tab shows the switch room's nine lines, its switch and Close on a phone" {
  set_time_limit(240s)
  tab = open_at(390, 700, :finger, wants_less_motion: true)
  look_up(tab, "Switch room")
  swipe_to_end(tab)
  expect walk(tab, "shift+tab", to: "Switch off", height: 700) == 10
  expect walk(tab, "shift+tab", to: "Close", height: 700) == 1
}

test "every control that Tab or Shift+Tab reaches comes into sight, in every layout" {
  set_time_limit(300s)
  (width, height, pointer) = each(windows)
  tab = open_at(width, height, pointer, wants_less_motion: true)

  // This has the most that can cover a control: the picture, the notice and a gate's button.
  work(tab, "Intake gate 1", "Shut the gate")
  if width < height and each(false, true) {
    for button in ["Water", "Next", "Next"] { tab.click(button) }
  }

  tab.focus("Dam no.")
  _ = walk(tab, "tab", to: "Look up a part", height)
  _ = walk(tab, "shift+tab", to: "Dam no.", height)
}

test "a complaint about the dam's number doesn't cover the controls that Tab goes on to" {
  set_time_limit(120s)
  (width, height, pointer) = each((320, 568, Pointer.finger), (1366, 768, Pointer.mouse))
  tab = open_at(width, height, pointer, wants_less_motion: true)
  build(tab, 0)
  expect is_in_sight(tab, ".field-error")
  _ = walk(tab, "tab", to: "Salmon", height)
}
