import test_tabs { css, open_tab }
import ./build/dam { Dam }
import ./helpers { build, chosen_slice, look_up, open_at }
import ./rules/ladder { Salmon }

with test_tabs

// This dam's river is at 940 cm and its lake at 4100, and 3160 / 26 steps is 121.5.
test "the first screen gives the dam's own figures" {
  tab = open_tab("/?dam=1")
  expect tab.texts(css(".facts")) == [
    "It stands 44 meters tall, and hides 3 turbines and a fish ladder. There are 25 pools to climb, "
      + "and the tallest step is 122 cm. The Chinook salmon here can leap 130 cm.",
  ]
}

// The dam is searched for, so that no change of layout gives a reason to edit these figures.
test "each salmon's leap is the one that the owner gave" {
  (salmon, sentence) = each(
    (Salmon.pink, "The pink salmon here can leap 90 cm."),
    (Salmon.sockeye, "The sockeye salmon here can leap 110 cm."),
    (Salmon.coho, "The coho salmon here can leap 120 cm."),
    (Salmon.chinook, "The Chinook salmon here can leap 130 cm."),
  )
  tab = open_tab("/?dam={first_dam_with(salmon)}")
  expect tab.texts(css(".facts"))[0].ends_with(sentence)
}

fn first_dam_with(salmon: Salmon) -> Int {
  for seed in 1..=40 {
    if Dam(seed).salmon == salmon { return seed }
  }

  panic("no dam has a ladder for the {salmon.title}")
}

test "tapping a turbine captions it, and a name in the caption leads on to that part" {
  tab = open_tab("/?dam=1")
  tab.click(css(".front [data-part='{Dam(1).plan.first_of(:turbine)}']"))
  expect tab.texts(css("h2")) == ["Turbine 1"]
  expect tab.texts(css(".fed-by b")) == ["Intake gate 1"]
  expect tab.texts(css(".feeds b")) == ["River", "Turbine hall 1"]
  expect tab.texts(css(".mention small")) == ["by penstock", "by tailrace", "by drive shaft"]
  tab.click(css(".fed-by .mention"))
  expect tab.texts(css(".fed-by b")) == ["Lake", "Fuse box 1"]
  tab.click("Close")
  expect tab.texts(css("h2")) == ["Silver Creek Dam"]
}

test "tapping a pipe names its two ends" {
  tab = open_tab("/?dam=1")
  tab.click(css(".front [data-conduit='0']"))
  expect tab.texts(css("h2, .mention b")) == ["Inlet", "Lake", "Intake gate 1"]
}

test "every part can be looked up, is uncovered, and has just its neighbors in its caption" {
  set_time_limit(120s)
  plan = Dam(2).plan
  tab = open_tab("/?dam=2")
  for id in 0..plan.parts.size {
    var fed_by = List<Text>(), feeds = List<Text>()
    for conduit in plan.conduits {
      if conduit.to == id { fed_by.push(name_of(plan, conduit.from)) }
      if conduit.from == id { feeds.push(name_of(plan, conduit.to)) }
    }

    look_up(tab, name_of(plan, id))
    expect tab.count(css(".front [data-part='{id}']")) == 1
    expect tab.texts(css(".fed-by b")) == fed_by and tab.texts(css(".feeds b")) == feeds
  }
}

test "a new dam drops the old one's caption" {
  tab = open_tab("/?dam=1")
  look_up(tab, "Town")
  expect tab.is_visible("Nothing. Its route ends here.")
  build(tab, 2)
  expect tab.texts(css("h2")) == [Dam(2).name]
}

test "the index lists the parts and then the conduits, each in alphabetical order" {
  entries = open_at(1366, 768, :mouse).texts(css("#index option"))
  expect entries.size == 1 + 45 + 92 and entries[0] == "Look up a part…"
  (parts, conduits) = (entries[1..46], entries[46..])
  expect parts == parts.sorted() and conduits == conduits.sorted()
  expect parts[0] == "Bunk room" and parts[44] == "Workshop 2"
  expect conduits[0] == "Drain from Canteen to Sewage works"
  expect conduits[91] == "Wire from Switch room to Fuse box 6"
}

test "the index's first line brings the welcome back, and leaves the slice as it was" {
  tab = open_at(1366, 768, :mouse)
  look_up(tab, "Canteen")
  expect tab.count(css(".xray")) == 1 and chosen_slice(tab) == "2. Elevator"
  look_up(tab, "Look up a part…")
  expect tab.texts(css("h2")) == ["Raven Rock Dam"]
  expect tab.count(css(".xray")) == 0 and chosen_slice(tab) == "2. Elevator"
}
