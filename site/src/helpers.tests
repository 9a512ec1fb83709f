// The helpers that tests share. Start here for a new test of the page.
import test_tabs { BrowserTab, css, open_blank_tab }
import ./build/dam { Dam }
import ./rules/caption { name_of }
import ./rules/plan { Plan }

// Opening the page

pub type Pointer = finger | mouse

// Opens a dam on a phone, or in any other window whose size matters. Otherwise `open_tab` will do.
// There are five frames a second, so that waiting is cheap.
pub fn open_at(
  width: Int,
  height: Int,
  pointer: Pointer,
  dam: Int = 6,
  wants_less_motion: Bool = false,
) -> BrowserTab {
  tab = open_blank_tab()
  if pointer == :finger { tab.add_touch_screen() }
  if wants_less_motion { tab.set_reduced_motion(true) }
  tab.resize(width, height)
  tab.visit("/?dam={dam}")
  tab.set_frame_rate(5)
  tab
}

// What a reader does

pub fn build(tab: BrowserTab, seed: Int) {
  tab.type("Dam no.", "{seed}")
  tab.click("Build")
}

pub fn look_up(tab: BrowserTab, name: Str) { tab.type("Look up a part", name) }

pub fn look_up_conduit(tab: BrowserTab, plan: Plan, id: Int) {
  conduit = plan.conduits[id]
  ends = "from {name_of(plan, conduit.from)} to {name_of(plan, conduit.to)}"
  look_up(tab, "{conduit.medium.title} {ends}")
}

// Presses the button in a part's caption, which stays open.
pub fn work(tab: BrowserTab, name: Str, button: Str) {
  look_up(tab, name)
  tab.click(button)
}

// What the page says

// The label of the slice that's in front, such as "2. Elevator".
pub fn chosen_slice(tab: BrowserTab) -> Text {
  labels = tab.texts(css("[role=tab][aria-selected=true]"))
  expect labels.size == 1
  labels[0]
}

// This is empty if there's no notice.
pub fn notice(tab: BrowserTab) -> List<Text> { tab.texts(css(".notice [role=status]")) }

// Finding parts by name

pub fn part_named(plan: Plan, name: Str) -> Int {
  plan.part_ids().first_where(id => name_of(plan, id) == name) else panic("there's no {name}")
}

pub fn parts_named(plan: Plan, names: [Str]) -> List<Int> {
  names.map(name => part_named(plan, name))
}

// Selects a part's drawing in dam 6. The layer is ".front" for the front slice, or ".xray" for the
// lit route.
pub fn drawing(layer: Str, name: Str) -> Text {
  "{layer} [data-part='{part_named(Dam(6).plan, name)}']"
}
