import test_tabs { BrowserTab, css, open_tab, wait }
import ./helpers { open_at }

with test_tabs

const stage = css(".stage")
const picture = css(".cutaway")
const hall = css(".front [data-part='4']")

// The middle of the target, from the stage's top left corner.
fn middle_of(tab: BrowserTab, target: Str) -> Point {
  (box, frame) = (tab.bounding_box(target), tab.bounding_box(stage))
  Point(box.x + box.width / 2.0 - frame.x, box.y + box.height / 2.0 - frame.y)
}

// Two fingers, one on each side of the point, change how far they are from it.
fn pinch(tab: BrowserTab, at: Point, from: F64, to: F64) {
  tab.finger_down(stage, at.x - from, at.y, finger: 1)
  tab.finger_down(stage, at.x + from, at.y, finger: 2)
  tab.finger_move(stage, at.x - to, at.y, finger: 1)
  tab.finger_move(stage, at.x + to, at.y, finger: 2)
  wait(500ms)
  tab.finger_up(finger: 1)
  tab.finger_up(finger: 2)
  wait(1s)
}

fn picture_width(tab: BrowserTab) -> F64 { tab.bounding_box(picture).width }

test "a pinch zooms by as much as the fingers spread, round what's between them, and picks nothing" {
  set_time_limit(120s)
  tab = open_at(390, 800, :finger, dam: 1)
  width = picture_width(tab)
  pinch(tab, middle_of(tab, hall), from: 30.0, to: 45.0)
  expect (picture_width(tab) - 1.5 * width).abs() < 1.0

  // A picture that's shorter than its frame is kept in the middle. Now it's taller, and is free.
  at = middle_of(tab, hall)
  pinch(tab, at, from: 20.0, to: 40.0)
  expect (picture_width(tab) - 3.0 * width).abs() < 1.0
  after = middle_of(tab, hall)
  expect (after.x - at.x).abs() < 1.0 and (after.y - at.y).abs() < 1.0
  expect tab.texts(css("h2")) == ["Silver Creek Dam"]

  tab.tap(hall)
  expect tab.texts(css("h2")) == ["Turbine hall 1"]

  // Closing the fingers further than they spread stops at the whole picture.
  wait(1s)
  pinch(tab, at, from: 60.0, to: 10.0)
  expect picture_width(tab) == width and tab.texts(css("h2")) == ["Turbine hall 1"]
}

test "a pinch on a journey takes the camera from the traveler, and doesn't end the journey" {
  set_time_limit(120s)
  tab = open_at(390, 800, :finger, dam: 1)
  width = picture_width(tab)
  tab.click("Salmon")
  for _ in 0..3 { tab.click("Next") }
  wait(3s)
  expect (picture_width(tab) - 4.0 * width).abs() < 2.0

  pinch(tab, Point(195.0, 60.0), from: 80.0, to: 40.0)
  place = tab.attribute(css(".traveler"), "transform")
  wait(2s)
  expect tab.attribute(css(".traveler"), "transform") != place
  expect (picture_width(tab) - 2.0 * width).abs() < 2.0
  expect tab.texts(css(".steps span")) == ["Stop 4 of 9"]
}

test "the wheel zooms in and out with no key held, and a new dam starts whole" {
  set_time_limit(120s)
  tab = open_tab("/?dam=1")
  tab.set_frame_rate(5)
  width = picture_width(tab)
  tab.scroll_by(picture, 0.0, -200.0)
  expect picture_width(tab) > 1.1 * width
  tab.scroll_by(picture, 0.0, 400.0)
  expect picture_width(tab) == width

  tab.scroll_by(picture, 0.0, -200.0)
  expect picture_width(tab) > 1.1 * width
  tab.click("New dam")
  wait(3s)
  expect picture_width(tab) == width
}
