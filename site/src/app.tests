import test_tabs { css, open_tab, wait }
import ./helpers { build, chosen_slice, open_at }

with test_tabs

test "a dam's number is in the address, so it can be shared and gone back to" {
  tab = open_tab("/?dam=42")
  expect tab.value("Dam no.") == "42"
  tab.click("New dam")
  expect tab.value("Dam no.") != "42" and tab.address() == "/?dam={tab.value("Dam no.")}"
  tab.back()
  expect tab.value("Dam no.") == "42"
  build(tab, 7)
  expect tab.address() == "/?dam=7"
}

test "an address with a bad number opens the usual dam" {
  tab = open_tab("/?dam={each("0", "100000", "salmon", "")}")
  expect tab.value("Dam no.") == "6"
}

test "a bad number builds nothing" {
  tab = open_tab("/?dam=42")
  tab.type("Dam no.", each("0", "100000", "salmon", ""))
  tab.click("Build")
  expect tab.address() == "/?dam=42"
}

test "a number that's out of range is answered with the range, even on a small phone" {
  tab = open_at(320, 568, :mouse, dam: 42)
  tab.type("Dam no.", each("0", "100000", "-3"))
  tab.click("Build")
  expect tab.is_visible("Try a whole number from 1 to 99999.")
  expect not tab.bounding_box(css(".field-error")).overlaps(tab.bounding_box("Build"))
  expect not tab.overflows_horizontally(css("html"))
}

test "the keys peel, put back and close, but not while a number is being typed" {
  tab = open_tab("/?dam=1")
  for key in ["b", "p", "p", "b"] { tab.press(key) }
  tab.press_in("Dam no.", "p")
  expect chosen_slice(tab) == "2. Elevator"
  tab.click("Water")
  tab.press("escape")
  expect tab.texts(css("h2")) == ["Silver Creek Dam"]
}

test "a drag that starts on a part pans the picture, and doesn't pick the part" {
  tab = open_at(1440, 900, :mouse, dam: 1)
  tab.click("Zoom in")
  wait(1s)
  hall = css(".front [data-part='4']")
  before = tab.bounding_box(hall)
  tab.point_at(hall, 100.0, 50.0)
  tab.pointer_down()
  tab.point_at(hall, 160.0, 50.0)
  tab.pointer_up()
  expect tab.bounding_box(hall) != before
  expect tab.texts(css("h2")) == ["Silver Creek Dam"]
  wait(1s)
  tab.click(hall)
  expect tab.texts(css("h2")) == ["Turbine hall 1"]
}

test "the page fits a phone, where a finger can pick a part" {
  tab = open_at(390, 800, :finger, dam: 1)
  tab.tap(css(".front [data-part='4']"))
  expect tab.texts(css("h2")) == ["Turbine hall 1"]
  expect not tab.overflows_horizontally(css("html"))
}

test "no run of clicks makes the page panic" {
  set_time_limit(120s)
  tab = open_tab("/")
  tab.set_frame_rate(2)
  tab.run_random_steps(40)
}

test "the tab's title names the dam" {
  expect open_at(1366, 768, :mouse).title() == "Raven Rock Dam · Inside the Great Dam"
}
