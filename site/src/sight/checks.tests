// What this folder's tests share. What's in sight is inside the window, and covered by nothing.
import test_tabs { BrowserTab, css, wait }
import ../helpers { Pointer }

// In the first two the page scrolls, in the next three the panel, and in the last just the caption.
pub const windows = [
  (320, 568, Pointer.finger),
  (768, 1024, Pointer.finger),
  (568, 320, Pointer.finger),
  (640, 280, Pointer.finger),
  (1366, 625, Pointer.mouse),
  (1366, 657, Pointer.mouse),
]

pub const water_stops = [
  "Lake", "Inlet", "Intake gate 1", "Penstock", "Turbine 1", "Tailrace", "River",
]

// Whether the element is on top at this point of the window. A point outside it fails the test.
pub fn shows_at(tab: BrowserTab, selector: Str, x: F64, y: F64) -> Bool {
  page = tab.bounding_box(css("html"))

  // A moment after a tap, Chromium gives :hover back to what was tapped. That's in real time, which
  // `wait` doesn't hurry, and it can spoil one answer. An element that's covered misses twice.
  for _ in 0..2 {
    tab.point_at(css("html"), x - page.x, y - page.y)
    if tab.count(css("{selector}:hover")) == 1 { return true }
  }

  false
}

// The browser is asked what's on top just inside each of the element's four edges.
pub fn is_in_sight(tab: BrowserTab, selector: Str) -> Bool {
  box = tab.bounding_box(css(selector))
  (x, y) = (box.x + box.width / 2.0, box.y + box.height / 2.0)
  (across, down) = (box.width / 2.0 - 2.0, box.height / 2.0 - 2.0)
  [(x, y - down), (x, y + down), (x - across, y), (x + across, y)].all(
    ((at_x, at_y)) => shows_at(tab, selector, at_x, at_y)
  )
}

pub fn check_caption_shows(tab: BrowserTab, name: Str) {
  wait(1s)
  expect tab.texts(css("h2")) == [name] and is_in_sight(tab, "h2")
  if tab.count(css(".steps")) == 1 {
    expect is_in_sight(tab, ".steps > :first-child") and is_in_sight(tab, ".steps .primary")
  } else if tab.count(css(".lever")) == 1 {
    expect is_in_sight(tab, ".lever button")
  }
}

pub fn swipe_to_start(tab: BrowserTab) {
  for _ in 0..2 {
    tab.scroll_by(css(".caption"), 0.0, -2000.0)
    wait(1s)
  }
}

pub fn swipe_to_end(tab: BrowserTab) {
  for _ in 0..2 {
    tab.scroll_by(css(".hunt"), 0.0, 2000.0)
    wait(1s)
  }
}
