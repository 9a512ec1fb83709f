// Whatever a pointer can do or find out, the keyboard can too.
import test_tabs { becomes_true, css, open_tab }
import ./build/dam { Dam }
import ./helpers { look_up, look_up_conduit, open_at }
import ./picture/xray { check_shown }
import ./rules/caption { name_of }

with test_tabs

test "a drain can be picked without a pointer" {
  tab = open_tab("/?dam=6")
  look_up(tab, "Drain from Washroom 1 to Sewage works")
  expect tab.texts(css("h2, .mention b")) == ["Drain", "Washroom 1", "Sewage works"]
}

test "the duck can be found without a pointer" {
  tab = open_tab("/?dam=6")
  look_up(tab, "Workshop 2")
  tab.press_in("There's the duck!", "enter")
  expect tab.texts(css(".hunt span")) == ["Cat", "Duck ✓", "Frog"]
}

test "the keys scroll to the end of the picture's key on a laptop's short screen" {
  tab = open_at(1366, 657, :mouse)
  (caption, last_line) = (css(".caption"), css(".legend li:last-child"))
  bottom = tab.bounding_box(caption).y + tab.bounding_box(caption).height
  expect tab.bounding_box(last_line).y > bottom

  tab.focus("Salmon")
  tab.press("tab")
  expect tab.is_focused(caption)
  tab.press("end")
  expect becomes_true(5s, () => tab.bounding_box(last_line).y < bottom - 20.0)
}

test "every conduit can be looked up, is uncovered, and shows just what a tap on it would" {
  set_time_limit(120s)
  plan = Dam(2).plan
  tab = open_tab("/?dam=2")
  for id in 0..plan.conduits.size {
    look_up_conduit(tab, plan, id)
    expect tab.count(css(".front [data-conduit='{id}']")) > 0
    check_shown(tab, plan, :conduit(id))
  }
}

test "the keyboard finds each stray in the room where it's drawn, and nowhere else" {
  set_time_limit(120s)
  dam = Dam(each(1, 3))
  tab = open_tab("/?dam={dam.seed}")
  for id in 0..dam.plan.parts.size {
    look_up(tab, name_of(dam.plan, id))
    drawn = css(".front [data-part='{id}'] [data-stray]")
    expect tab.count(css(".caption .sighting")) == tab.count(drawn)
    if tab.count(drawn) == 0 { continue }

    stray = tab.attribute(drawn, "data-stray") else panic("it has no name")
    found = tab.count(css(".hunt .found"))
    tab.press_in("There's the {stray}!", "enter")
    expect tab.count(css(".hunt .found")) == found + 1
  }

  expect tab.is_visible("You found them all!")
}
