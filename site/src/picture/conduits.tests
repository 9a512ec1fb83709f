import test_tabs { BrowserTab, css, open_tab }
import ../build/dam { Dam }

with test_tabs

// Returns the red, green and blue of an element's stroke, which is written as #rrggbb.
fn stroke_of(tab: BrowserTab, selector: Str) -> List<Int> {
  hex = tab.attribute(css(selector), "stroke") else panic("it has no stroke")
  List.filled_by(3, i => hex[1 + 2 * i..3 + 2 * i].parse_digits(16) else panic("it isn't a color"))
}

fn are_plainly_different(a: [Int], b: [Int]) -> Bool {
  List.filled_by(3, i => (a[i] - b[i]).abs()).sum() >= 120
}

test "the canteen's drain and its water pipe are lit in different colors, whichever slice is in front" {
  dam = Dam(10)
  canteen = dam.plan.first_of(:canteen)
  drain = dam.plan.conduits.find_where(c => c.medium == :drain and c.from == canteen)
    else panic("no drain")
  pipe = dam.plan.conduits.find_where(c => c.medium == :water_pipe and c.to == canteen)
    else panic("no pipe")
  tab = open_tab("/?dam=10")
  tab.type("Look up a part", "Canteen")
  for z, role in dam.shape.slices {
    tab.click("{z + 1}. {role.title}")
    expect are_plainly_different(
      stroke_of(tab, "[data-lit='{drain}']"),
      stroke_of(tab, "[data-lit='{pipe}']"),
    )
  }
}
