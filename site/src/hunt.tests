import test_tabs { BrowserTab, css, open_tab, wait }
import ./helpers { open_at }

test "every stray can be found by peeling, and is found only in its own dam" with test_tabs {
  set_time_limit(120s)
  tab = open_tab("/?dam=1")
  var found = 0
  for z in 0..7 {
    if z > 0 { tab.click("Peel") }
    stray = css(".front [data-stray]")
    if tab.count(stray) == 0 { continue }

    expect not tab.is_visible("You found them all!")
    tab.click(stray)
    wait(1s)  // Any sooner, and the second tap would make a double-click, which zooms.
    tab.click(stray)
    found += 1
    expect tab.count(css(".hunt .found")) == found
  }

  expect tab.texts(css(".hunt span")) == ["Cat ✓", "Duck ✓", "Frog ✓"]
  tab.click("New dam")
  expect tab.texts(css(".hunt span")) == ["Cat", "Duck", "Frog"]
  tab.back()
  expect tab.is_visible("You found them all!")
}

fn open_at_the_duck() -> BrowserTab {
  tab = open_tab("/?dam=6")
  tab.click("4. Bends")
  tab
}

test "a click on a stray finds it, and doesn't pick its room" with test_tabs {
  tab = open_at(1366, 768, :mouse)
  tab.click("4. Bends")
  tab.click(css(".front [data-stray=duck]"))
  expect tab.texts(css(".hunt span")) == ["Cat", "Duck ✓", "Frog"]
  expect tab.texts(css("h2")) == ["Raven Rock Dam"] and tab.count(css(".xray")) == 0
}

test "a stray that was found is still found after a reload" with test_tabs {
  tab = open_at_the_duck()
  tab.fire_event(css(".front [data-stray]"), "click")
  expect tab.texts(css(".hunt span")) == ["Cat", "Duck ✓", "Frog"]
  tab.reload()
  expect tab.texts(css(".hunt span")) == ["Cat", "Duck ✓", "Frog"]
}

test "a new tab has the strays to find again" with test_tabs {
  first = open_at_the_duck()
  first.fire_event(css(".front [data-stray]"), "click")
  expect first.count(css(".hunt .found")) == 1
  expect open_tab("/?dam=6").count(css(".hunt .found")) == 0
}

test "a stray can be found even if the browser won't save that" with test_tabs {
  tab = open_at_the_duck()
  tab.set_storage_full(true)
  tab.fire_event(css(".front [data-stray]"), "click")
  expect tab.texts(css(".hunt span")) == ["Cat", "Duck ✓", "Frog"]
}
