import test_tabs { BrowserTab, css, open_tab, wait }
import ./build/dam { Dam, Seed }
import ./helpers { build, chosen_slice, look_up, notice, open_at, work }
import ./rules/caption { name_of }
import ./rules/hideouts { hideouts_in }
import ./words { gentle_dam }

with test_tabs

const chooser = "Kind of salmon"
const fish_ladder = "Fish ladder from Counting window to Lake"

// Every grown salmon is filled with the color of the group that's round the whole picture.
const painted = css(".cutaway [color]")

fn sentence_for(kind: Salmon) -> Str {
  match kind {
    :pink => "The pink salmon here can leap 90 cm."
    :sockeye => "The sockeye salmon here can leap 110 cm."
    :coho => "The coho salmon here can leap 120 cm."
    :chinook => "The Chinook salmon here can leap 130 cm."
  }
}

fn facts(tab: BrowserTab) -> Text { tab.texts(css(".facts"))[0] }

fn check_swimming(tab: BrowserTab, kind: Salmon) {
  expect tab.value(chooser) == kind.name
  expect facts(tab).ends_with(sentence_for(kind))
  expect tab.count(painted) == 1 and tab.attribute(painted, "color") == "{kind.color}"
}

fn choose(tab: BrowserTab, label: Str) { tab.type(chooser, label) }

fn color_in(seed: Int) -> Text? { open_tab("/?dam={seed}").attribute(painted, "color") }

test "a salmon in the address outlasts a reload and Back, but doesn't follow to another dam" {
  tab = open_tab("/?dam=4&salmon=chinook")
  for _ in 0..2 {
    expect tab.texts(css("h2")) == ["Silver Rock Dam"]
    expect facts(tab).contains("There are 33 pools to climb, and the tallest step is 106 cm.")
    check_swimming(tab, :chinook)
    tab.reload()
  }

  build(tab, 3)
  check_swimming(tab, :pink)
  expect tab.address() == "/?dam=3"
  tab.back()
  expect tab.texts(css("h2")) == ["Silver Rock Dam"]
  check_swimming(tab, :chinook)
}

test "Build with the same number keeps the salmon, and New dam drops it" {
  tab = open_tab("/?dam=2&salmon=chinook")
  build(tab, 2)
  check_swimming(tab, :chinook)
  tab.click("New dam")
  seed = tab.value("Dam no.")
  expect tab.address() == "/?dam={seed}"
  expect facts(tab) == facts(open_tab("/?dam={seed}"))
}

test "with any other word in the address, or none, the dam has its own kind" {
  rest = each("&salmon=trout", "&salmon=", "", "&salmon=Coho", "&salmon=2")
  check_swimming(open_tab("/?dam=4{rest}"), :sockeye)
}

test "no address puts a salmon under a step that it can't leap" {
  (address, own) = each(
    ("/?dam=4&salmon=pink", Salmon.sockeye),
    ("/?dam=5&salmon=sockeye", Salmon.coho),
    ("/?salmon=coho", Salmon.chinook),
  )
  tab = open_tab(address)
  check_swimming(tab, own)
  expect tab.address() == address
}

test "choosing a kind changes the sentence, the color and the address, but not the ladder" {
  tab = open_tab("/?dam=2")
  steps = "There are 40 pools to climb, and the tallest step is 90 cm."
  expect tab.texts(css(".chooser option")) == ["Pink", "Sockeye", "Coho", "Chinook"]
  check_swimming(tab, :pink)
  expect facts(tab).ends_with("{steps} The pink salmon here can leap 90 cm.")

  choose(tab, "Coho")
  check_swimming(tab, :coho)
  expect facts(tab).ends_with("{steps} The coho salmon here can leap 120 cm.")
  expect tab.attribute(painted, "color") == color_in(5)
  expect tab.address() == "/?dam=2&salmon=coho"

  choose(tab, "Pink")
  check_swimming(tab, :pink)
  expect tab.address() == "/?dam=2"
}

test "the kinds that can't climb the ladder are grayed out, with the reason" {
  (seed, grayed, listed): (Int, List<Text>, Text) = each(
    (4, ["Pink"], "Pink"),
    (5, ["Pink", "Sockeye"], "Pink and Sockeye"),
    (6, ["Pink", "Sockeye", "Coho"], "Pink, Sockeye and Coho"),
  )
  tab = open_tab("/?dam={seed}")
  if each(false, true) { look_up(tab, fish_ladder) }
  expect tab.texts(css(".chooser option")) == ["Pink", "Sockeye", "Coho", "Chinook"]
  expect tab.texts(css(".chooser option[disabled]")) == grayed
  expect tab.texts(css(".chooser small"))
    == ["The steps here are too tall for {listed}. Every kind can climb dam 2."]

  build(tab, gentle_dam)
  expect tab.count(css(".chooser option[disabled], .chooser small")) == 0
}

test "the chooser is just under the sentence, in the welcome and the ladder's caption alone" {
  tab = open_tab("/?dam=2")
  expect tab.count(css(".facts + .chooser")) == 1
  look_up(tab, fish_ladder)
  expect tab.count(css(".facts + .chooser")) == 1
  look_up(tab, each("Counting window", "Fish entrance from River to Counting window"))
  expect tab.count(css(".chooser")) == 0
}

fn room_with_the_cat(seed: Seed) -> Text {
  plan = Dam(seed).plan
  for room, stray in hideouts_in(plan, seed) {
    if stray == :cat { return name_of(plan, room) }
  }

  panic("dam {seed} has no cat")
}

test "choosing leaves the caption, the slice, the zoom, the gates and the finds as they were" {
  set_time_limit(120s)
  tab = open_tab("/?dam=3")
  tab.set_frame_rate(5)
  work(tab, "Intake gate 1", "Shut the gate")
  work(tab, room_with_the_cat(3), "There's the cat!")
  look_up(tab, fish_ladder)
  tab.click("Zoom in")
  wait(2s)
  (slice, place) = (chosen_slice(tab), tab.bounding_box(css(".cutaway")))
  expect slice != "1. Turbine" and tab.is_enabled("Show all")

  choose(tab, "Sockeye")
  wait(2s)
  check_swimming(tab, :sockeye)
  expect tab.texts(css("h2")) == ["Fish ladder"]
  expect chosen_slice(tab) == slice and tab.bounding_box(css(".cutaway")) == place
  expect tab.texts(css(".hunt span")) == ["Cat ✓", "Duck", "Frog"]
  expect notice(tab) == ["3 parts have lost power or water."]

  tab.click("Close")
  expect tab.texts(css("h2")) == ["Beaver Bend Dam"]
  check_swimming(tab, :sockeye)
}

test "a journey goes on from the same stop with the chosen kind, whose young are silver" {
  set_time_limit(120s)
  tab = open_tab("/?dam=9")
  tab.set_frame_rate(5)
  (traveler, body) = (css(".traveler"), css("[color] .traveler path:first-of-type"))
  tab.click("Salmon")
  for _ in 0..3 { tab.click("Next") }
  wait(2s)
  place = tab.attribute(traveler, "transform")

  choose(tab, "Chinook")
  expect tab.texts(css(".steps span, h2")) == ["Stop 4 of 9", "Fish ladder"]
  expect tab.attribute(traveler, "transform") == place
  expect tab.attribute(body, "fill") == "currentColor"
  check_swimming(tab, :chinook)
  wait(1s)
  expect tab.attribute(traveler, "transform") != place

  for _ in 0..2 { tab.click("Next") }
  expect tab.texts(css(".steps span")) == ["Stop 6 of 9"]
  expect tab.attribute(body, "fill") == "#b8c7d1"
  expect tab.attribute(painted, "color") == color_in(6)
}

test "in every slice, each fish has the chosen kind's color, unless it's young" {
  set_time_limit(120s)
  tab = open_tab("/?dam=2")
  choose(tab, "Sockeye")
  body = "path[d^='M9 0Q5-4']"
  for z in 0..Dam(2).shape.slices.size {
    if z > 0 { tab.click("Peel") }
    check_swimming(tab, :sockeye)
    grown = tab.count(css("[color] {body}[fill=currentColor]"))
    young = tab.count(css(":is({young_rooms()}) {body}[fill='#e4ebf0']"))
    expect grown > 0 and grown + young == tab.count(css(body))
  }
}

// Selects the parts of dam 2 that hold young salmon.
fn young_rooms() -> Text {
  plan = Dam(2).plan
  [plan.first_of(:hatchery), plan.first_of(:fish_screen)].map(id => "[data-part='{id}']").join(", ")
}

test "the keyboard stays on the chooser, and choosing adds no step for Back" {
  set_time_limit(120s)
  tab = open_at(1366, 768, :mouse)
  build(tab, 2)
  tab.focus("Salmon")
  for _ in 0..2 { tab.press("tab") }
  for kind in [Salmon.sockeye, Salmon.coho] {
    expect tab.is_focused(chooser)
    tab.press("down")
    check_swimming(tab, kind)
  }

  expect tab.is_focused(chooser) and tab.address() == "/?dam=2&salmon=coho"
  tab.back()
  expect tab.address() == "/?dam=6"
  check_swimming(tab, :chinook)
}

test "typing P in the chooser picks Pink, and doesn't peel" {
  tab = open_tab("/?dam=2&salmon=coho")
  tab.press_in(chooser, "p")
  check_swimming(tab, :pink)
  expect chosen_slice(tab) == "1. Turbine"
}

test "the keys can't reach a kind that's grayed out" {
  tab = open_tab("/?dam=4")
  tab.press_in(chooser, each("up", "home", "p"))
  check_swimming(tab, :sockeye)
  expect tab.address() == "/?dam=4"
}

test "on a small phone a finger reaches the chooser, and choosing doesn't scroll the page" {
  set_time_limit(120s)
  tab = open_at(320, 568, :finger, dam: 4)
  tab.tap(chooser)
  expect tab.is_focused(chooser)
  place = tab.bounding_box(chooser)
  expect tab.bounding_box(css("h1")).y < 0.0

  choose(tab, "Coho")
  wait(1s)
  check_swimming(tab, :coho)
  expect tab.bounding_box(chooser) == place and not tab.overflows_horizontally(css("html"))
}
