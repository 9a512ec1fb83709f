// Whatever a pointer can do or find out, the keyboard can too.
import test_tabs { becomes_true, css, open_tab }

with test_tabs

test "a drain can be picked without a pointer" {
  tab = open_tab("/?dam=6")
  tab.type("Look up a part", "Drain from Washroom 1 to Sewage works")
  expect tab.texts(css("h2, .mention b")) == ["Drain", "Washroom 1", "Sewage works"]
}

test "the duck can be found without a pointer" {
  tab = open_tab("/?dam=6")
  tab.type("Look up a part", "Drip gallery 3")
  tab.press_in("There's the duck!", "enter")
  expect tab.texts(css(".hunt span")) == ["Cat", "Duck ✓", "Frog"]
}

test "the keys scroll to the end of the picture's key on a laptop's short screen" {
  tab = open_tab("/?dam=6")
  tab.resize(1366, 657)
  (caption, last_line) = (css(".caption"), css(".legend li:last-child"))
  bottom = tab.bounding_box(caption).y + tab.bounding_box(caption).height
  expect tab.bounding_box(last_line).y > bottom

  tab.focus("Salmon")
  tab.press("tab")
  expect tab.is_focused(caption)
  tab.press("end")
  expect becomes_true(5s, () => tab.bounding_box(last_line).y < bottom - 20.0)
}
