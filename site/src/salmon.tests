import test_tabs { BrowserTab, css, open_tab }
import ./controls { look_up }
import ./words { gentle_dam }

with test_tabs

const chooser = "Kind of salmon"
const fish_ladder = "Fish ladder from Counting window to Lake"

// Every grown salmon is filled with the color of the group that's round the whole picture.
const painted = css(".cutaway [color]")

fn sentence_for(kind: Salmon) -> Str {
  match kind {
    :pink => "The pink salmon here can leap 90 cm."
    :sockeye => "The sockeye salmon here can leap 110 cm."
    :coho => "The coho salmon here can leap 120 cm."
    :chinook => "The Chinook salmon here can leap 130 cm."
  }
}

fn facts(tab: BrowserTab) -> Text { tab.texts(css(".facts"))[0] }

fn check_swimming(tab: BrowserTab, kind: Salmon) {
  expect tab.value(chooser) == kind.name
  expect facts(tab).ends_with(sentence_for(kind))
  expect tab.count(painted) == 1 and tab.attribute(painted, "color") == "{kind.color}"
}

fn choose(tab: BrowserTab, label: Str) { tab.type(chooser, label) }

fn color_in(seed: Int) -> Text? { open_tab("/?dam={seed}").attribute(painted, "color") }

fn build(tab: BrowserTab, seed: Int) {
  tab.type("Dam no.", "{seed}")
  tab.click("Build")
}

test "a salmon in the address outlasts a reload and Back, but doesn't follow to another dam" {
  tab = open_tab("/?dam=4&salmon=chinook")
  for _ in 0..2 {
    expect tab.texts(css("h2")) == ["Silver Rock Dam"]
    expect facts(tab).contains("There are 33 pools to climb, and the tallest step is 106 cm.")
    check_swimming(tab, :chinook)
    tab.reload()
  }

  build(tab, 3)
  check_swimming(tab, :pink)
  expect tab.address() == "/?dam=3"
  tab.back()
  expect tab.texts(css("h2")) == ["Silver Rock Dam"]
  check_swimming(tab, :chinook)
}

test "Build with the same number keeps the salmon, and New dam drops it" {
  tab = open_tab("/?dam=2&salmon=chinook")
  build(tab, 2)
  check_swimming(tab, :chinook)
  tab.click("New dam")
  seed = tab.value("Dam no.")
  expect tab.address() == "/?dam={seed}"
  expect facts(tab) == facts(open_tab("/?dam={seed}"))
}

test "with any other word in the address, or none, the dam has its own kind" {
  rest = each("&salmon=trout", "&salmon=", "", "&salmon=Coho", "&salmon=2")
  check_swimming(open_tab("/?dam=4{rest}"), :sockeye)
}

test "no address puts a salmon under a step that it can't leap" {
  (address, own) = each(
    ("/?dam=4&salmon=pink", Salmon.sockeye),
    ("/?dam=5&salmon=sockeye", Salmon.coho),
    ("/?salmon=coho", Salmon.chinook),
  )
  tab = open_tab(address)
  check_swimming(tab, own)
  expect tab.address() == address
}

test "choosing a kind changes the sentence, the color and the address, but not the ladder" {
  tab = open_tab("/?dam=2")
  steps = "There are 40 pools to climb, and the tallest step is 90 cm."
  expect tab.texts(css(".chooser option")) == ["Pink", "Sockeye", "Coho", "Chinook"]
  check_swimming(tab, :pink)
  expect facts(tab).ends_with("{steps} The pink salmon here can leap 90 cm.")

  choose(tab, "Coho")
  check_swimming(tab, :coho)
  expect facts(tab).ends_with("{steps} The coho salmon here can leap 120 cm.")
  expect tab.attribute(painted, "color") == color_in(5)
  expect tab.address() == "/?dam=2&salmon=coho"

  choose(tab, "Pink")
  check_swimming(tab, :pink)
  expect tab.address() == "/?dam=2"
}

test "the kinds that can't climb the ladder are grayed out, with the reason" {
  (seed, grayed, listed): (Int, List<Text>, Text) = each(
    (4, ["Pink"], "Pink"),
    (5, ["Pink", "Sockeye"], "Pink and Sockeye"),
    (6, ["Pink", "Sockeye", "Coho"], "Pink, Sockeye and Coho"),
  )
  tab = open_tab("/?dam={seed}")
  if each(false, true) { look_up(tab, fish_ladder) }
  expect tab.texts(css(".chooser option")) == ["Pink", "Sockeye", "Coho", "Chinook"]
  expect tab.texts(css(".chooser option[disabled]")) == grayed
  expect tab.texts(css(".chooser small"))
    == ["The steps here are too tall for {listed}. Every kind can climb dam 2."]

  build(tab, gentle_dam)
  expect tab.count(css(".chooser option[disabled], .chooser small")) == 0
}

test "the chooser is just under the sentence, in the welcome and the ladder's caption alone" {
  tab = open_tab("/?dam=2")
  expect tab.count(css(".facts + .chooser")) == 1
  look_up(tab, fish_ladder)
  expect tab.count(css(".facts + .chooser")) == 1
  look_up(tab, each("Counting window", "Fish entrance from River to Counting window"))
  expect tab.count(css(".chooser")) == 0
}
