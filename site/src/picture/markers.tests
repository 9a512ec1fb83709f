import test_tabs { BoundingBox, BrowserTab, css, open_tab }
import ../build/dam { Dam }
import ../controls { look_up }
import ../rules/caption { caption_of, name_of }

test "each of a caption's numbers is on its own part, and clear of the others" {
  check_markers(Dam(each(1, 2, 3, 6, 9135)))
}

pub fn check_markers(dam: Dam) {
  plan = dam.plan
  for thing in plan.things() {
    named = caption_of(plan, thing).parts()
    for front in 0..dam.shape.slices.size {
      places = places_for(plan, named, front)
      expect places.size == named.size
      for i, place in places {
        expect is_on(place, plan.parts[named[i]], front)
        expect places[..i].all(
          other => (place.x - other.x).hypot(place.y - other.y) >= 2.0 * radius
        )
      }
    }
  }
}

// A cell is 20 units, and each slice is 34 to the right of the one in front and 20 above it.
fn is_on(place: Point, part: Part, front: Int) -> Bool {
  block = part.block
  z = if part.kind is :lake | :river { front } else { block.z }
  x = place.x - F64(block.x * 20 + z * 34)
  y = -place.y - F64(block.y * 20 + z * 20)
  0.0 <= x <= F64(block.width * 20) and 0.0 <= y <= F64(block.height * 20)
}

fn id_of(name: Str) -> Int {
  plan = Dam(6).plan
  plan.parts_where(_ => true).first_where(id => name_of(plan, id) == name)
    else panic("dam 6 has no such part")
}

fn number_box(tab: BrowserTab, number: Int) -> BoundingBox {
  tab.bounding_box(css(".marker", text: "{number}"))
}

// A box is measured to a fraction of a pixel, so its edge is half a pixel wide.
fn is_middle_on(tab: BrowserTab, number: Int, name: Str) -> Bool {
  box = number_box(tab, number)
  (x, y) = (box.x + (box.width - 1.0) / 2.0, box.y + (box.height - 1.0) / 2.0)
  part = tab.bounding_box(css(".xray [data-part='{id_of(name)}']"))
  part.overlaps(BoundingBox { x, y, width: 1.0, height: 1.0 })
}

test "the control room's number is on the strip that the canteen leaves showing" with test_tabs {
  tab = open_tab("/?dam=6")
  tab.resize(1366, 768)
  look_up(tab, "Canteen")
  expect tab.texts(css(".mention .key, .mention b")).join(" ")
    == "1 Elevator 1 2 Water filter 3 Fuse box 2 4 Control room 5 Sewage works"
  expect is_middle_on(tab, 4, "Control room") and not is_middle_on(tab, 4, "Canteen")
}

test "a fuse box's number isn't inside the numbered room in front of it" with test_tabs {
  tab = open_tab("/?dam=6")
  tab.resize(1366, 768)
  look_up(tab, "Washroom 1")
  expect tab.texts(css(".mention .key, .mention b")).join(" ")
    == "1 Plumb line room 2 2 Water filter 3 Fuse box 4 4 Sewage works"
  expect is_middle_on(tab, 3, "Fuse box 4")
  expect not is_middle_on(tab, 3, "Plumb line room 2") and not is_middle_on(tab, 3, "Washroom 1")
}
