// On a phone the page scrolls, and the picture stays at its top.
import test_tabs { BrowserTab, css, wait }
import ./build/dam { Dam }
import ./helpers { drawing, open_at, work }
import ./rules/supply { control_of }

with test_tabs

const height = 700

fn is_on_screen(tab: BrowserTab, target: Str) -> Bool {
  box = tab.bounding_box(target)
  box.y >= 0.0 and box.y + box.height <= F64(height) and box.x >= 0.0 and box.x + box.width <= 390.0
}

fn check_button_shows(tab: BrowserTab) {
  (button, stage) = (css(".lever button"), css(".stage"))
  expect is_on_screen(tab, button) and is_on_screen(tab, stage)
  expect not tab.bounding_box(button).overlaps(tab.bounding_box(stage))
}

test "a tap on any gate or switch shows its name, its button and the picture, with no scrolling" {
  set_time_limit(240s)
  dam = Dam(each(1, 6))
  tab = open_at(390, 700, :finger, dam: dam.seed)
  for id, part in dam.plan.parts {
    if control_of(part.kind) is none { continue }
    tab.tap(css("[role=tab]:nth-of-type({part.block.z + 1})"))
    wait(1s)
    tab.tap(css(".front [data-part='{id}']"))
    check_button_shows(tab)
    expect not tab.bounding_box(css(".lever button")).overlaps(tab.bounding_box(css("h2")))
    expect is_on_screen(tab, css("h1"))
    tab.tap("Close")
  }
}

test "the button and the notice stay in sight when the page has been scrolled to its end" {
  set_time_limit(120s)
  tab = open_at(390, 700, :finger)
  work(tab, "Fuse box 1", "Switch off")
  tab.tap("Close")
  tab.scroll_by(css(".hunt"), 0.0, 2000.0)
  wait(1s)
  tab.tap(css(drawing(".front", "Fuse box 1")))
  tab.scroll_by(css(".hunt"), 0.0, 2000.0)
  wait(1s)
  expect not is_on_screen(tab, css("h1"))
  check_button_shows(tab)
  expect is_on_screen(tab, css(".notice")) and not tab.overflows_horizontally(css("html"))
}

test "the button still shows under the advice to open a gate" {
  set_time_limit(120s)
  tab = open_at(390, 700, :finger)
  for gate in ["Intake gate 2", "Intake gate 1"] { work(tab, gate, "Shut the gate") }
  tab.scroll_by(css(".hunt"), 0.0, -2000.0)
  wait(1s)
  tab.tap("Water")
  expect is_on_screen(tab, css("h1")) and is_on_screen(tab, css(".journeys .trouble"))
  check_button_shows(tab)
}
