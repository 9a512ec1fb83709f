// On a phone the page scrolls, but the picture and a gate's or a switch's button stay in sight.
import test_tabs { BrowserTab, css, wait }
import ../build/dam { Dam }
import ../helpers { drawing, look_up, open_at, work }
import ../rules/supply { control_of }
import ./checks { is_in_sight, swipe_to_end }

with test_tabs

fn check_button_shows(tab: BrowserTab) {
  expect is_in_sight(tab, ".lever button") and is_in_sight(tab, ".stage")

  // Both stick to an edge, and mustn't slip past it or over each other by even a pixel.
  (button, stage) = (tab.bounding_box(css(".lever button")), tab.bounding_box(css(".stage")))
  expect stage.y >= 0.0 and button.y + button.height <= 700.0 and not button.overlaps(stage)
}

test "a tap on any gate or switch shows its name, its button and the picture, with no scrolling" {
  set_time_limit(240s)
  dam = Dam(each(1, 6))
  tab = open_at(390, 700, :finger, dam: dam.seed)
  for id, part in dam.plan.parts {
    if control_of(part.kind) is none { continue }
    tab.tap(css("[role=tab]:nth-of-type({part.block.z + 1})"))
    wait(1s)
    tab.tap(css(".front [data-part='{id}']"))
    check_button_shows(tab)
    expect not tab.bounding_box(css(".lever button")).overlaps(tab.bounding_box(css("h2")))
    expect is_in_sight(tab, "h1")
    tab.tap("Close")
  }
}

test "the button and the notice stay in sight when the page has been scrolled to its end" {
  set_time_limit(120s)
  tab = open_at(390, 700, :finger)
  work(tab, "Fuse box 1", "Switch off")
  tab.tap("Close")
  tab.scroll_by(css(".hunt"), 0.0, 2000.0)
  wait(1s)
  tab.tap(css(drawing(".front", "Fuse box 1")))
  tab.scroll_by(css(".hunt"), 0.0, 2000.0)
  wait(1s)
  expect tab.bounding_box(css("h1")).y < 0.0
  check_button_shows(tab)
  expect is_in_sight(tab, ".notice") and not tab.overflows_horizontally(css("html"))
}

test "the button still shows under the advice to open a gate" {
  set_time_limit(120s)
  tab = open_at(390, 700, :finger)
  for gate in ["Intake gate 2", "Intake gate 1"] { work(tab, gate, "Shut the gate") }
  tab.scroll_by(css(".hunt"), 0.0, -2000.0)
  wait(1s)
  tab.tap("Water")
  expect is_in_sight(tab, "h1") and is_in_sight(tab, ".journeys .trouble")
  check_button_shows(tab)
}

test "working a switch doesn't scroll back to its name, so its lines can be watched" {
  set_time_limit(120s)
  tab = open_at(390, 700, :finger, wants_less_motion: true)
  look_up(tab, "Switch room")
  swipe_to_end(tab)
  tab.tap("Switch off")
  wait(1s)
  expect is_in_sight(tab, ".lever button") and is_in_sight(tab, ".feeds .mention:last-child")
}
