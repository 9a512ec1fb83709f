import test_tabs { BoundingBox, BrowserTab, css, open_tab, wait }
import ../build/dam { Dam }
import ../helpers { chosen_slice, drawing, look_up, open_at }
import ../rules/caption { caption_of }
import ../rules/plan { Part }
import ./geometry { Area, Point }
import ./projection { whole_picture }

test "each of a caption's numbers is where its own part shows, and clear of the others" {
  check_markers(Dam(each(1, 2, 3, 6, 9135)))
}

pub fn check_markers(dam: Dam) {
  plan = dam.plan
  for thing in plan.things() {
    named = caption_of(plan, thing).parts()
    for front in 0..dam.shape.slices.size {
      places = places_for(plan, thing, named, front)
      expect places.size == named.size
      for i, place in places {
        own = outline_of(plan.parts[named[i]], front)
        others = places[..i] + places[i + 1..]
        expect is_within(place, own) and is_clear_of(place, others)

        // A number may be on a covered spot only if there's no other for it.
        covers = painted_over(plan, named[i], thing, named).map(part => outline_of(part, front))
        if covers.any(cover => is_within(place, cover)) {
          expect open_spot(own, covers, others) is none
        }
      }
    }
  }
}

// Open water is painted first, then the numbered parts from back to front, and then what's picked.
fn painted_over(plan: Plan, id: Int, picked: Thing, named: [Int]) -> List<Part> {
  own = plan.parts[id]
  var over = named
    .map(other => plan.parts[other])
    .filter(other => own.kind is :lake | :river or other.block.z < own.block.z)
  if picked is :part(other) { over.push(plan.parts[other]) }
  over.filter(other => other.kind is not :lake | :river)
}

fn open_spot(own: Area, covers: [Area], numbers: [Point]) -> Point? {
  var spot = Point(own.x, own.y)
  while is_within(spot, own) {
    if not covers.any(cover => is_within(spot, cover)) and is_clear_of(spot, numbers) {
      return spot
    }

    spot = if spot.x < own.x + own.width {
      Point(spot.x + 1.0, spot.y)
    } else {
      Point(own.x, spot.y + 1.0)
    }
  }

  none
}

// A number's radius is 12, and its rim reaches 1 further.
fn is_clear_of(place: Point, numbers: [Point]) -> Bool {
  numbers.all(other => (place.x - other.x).hypot(place.y - other.y) > 26.0)
}

// A cell is 20 units, and each slice is 34 to the right of the one in front and 20 above it.
fn outline_of(part: Part, front: Int) -> Area {
  block = part.block
  z = if part.kind is :lake | :river { front } else { block.z }
  Area {
    x: F64(block.x * 20 + z * 34),
    y: -F64((block.y + block.height) * 20 + z * 20),
    width: F64(block.width * 20),
    height: F64(block.height * 20),
  }
}

fn is_within(place: Point, area: Area) -> Bool {
  area.x <= place.x <= area.x + area.width and area.y <= place.y <= area.y + area.height
}

fn number_box(tab: BrowserTab, number: Int) -> BoundingBox {
  tab.bounding_box(css(".marker", text: "{number}"))
}

// A box is measured to a fraction of a pixel, so its edge is half a pixel wide.
fn is_middle_on(tab: BrowserTab, number: Int, name: Str) -> Bool {
  box = number_box(tab, number)
  (x, y) = (box.x + (box.width - 1.0) / 2.0, box.y + (box.height - 1.0) / 2.0)
  part = tab.bounding_box(css(drawing(".xray", name)))
  part.overlaps(BoundingBox { x, y, width: 1.0, height: 1.0 })
}

test "the control room's number is on the strip that the canteen leaves showing" with test_tabs {
  tab = open_at_canteen()
  expect tab.texts(css(".mention .key, .mention b")).join(" ")
    == "1 Elevator 1 2 Water filter 3 Fuse box 2 4 Control room 5 Sewage works"
  expect is_middle_on(tab, 4, "Control room") and not is_middle_on(tab, 4, "Canteen")
}

test "a fuse box's number isn't inside the numbered room in front of it" with test_tabs {
  tab = open_at(1366, 768, :mouse)
  look_up(tab, "Washroom 1")
  expect tab.texts(css(".mention .key, .mention b")).join(" ")
    == "1 Plumb line room 2 2 Water filter 3 Fuse box 4 4 Sewage works"
  expect is_middle_on(tab, 3, "Fuse box 4")
  expect not is_middle_on(tab, 3, "Plumb line room 2") and not is_middle_on(tab, 3, "Washroom 1")
}

test "two rooms whose corners meet in the picture each show their number" with test_tabs {
  tab = open_tab("/?dam=1")
  look_up(tab, "Water filter")
  scale = whole_picture.width / tab.bounding_box(css(".cutaway")).width
  places = tab.bounding_boxes(css(".marker circle")).map(box => Point(box.x * scale, box.y * scale))
  expect places.size >= 2
  for i, place in places { expect is_clear_of(place, places[..i]) }
}

// Points at a number, this many of its radii right of and below its middle.
fn point_in_number(tab: BrowserTab, number: Int, across: F64, down: F64) {
  (box, frame) = (number_box(tab, number), tab.bounding_box(css(".frame")))
  x = box.x + box.width * (1.0 + across) / 2.0
  y = box.y + box.height * (1.0 + down) / 2.0
  tab.point_at(css(".frame"), x - frame.x, y - frame.y)
}

fn click_number(tab: BrowserTab, number: Int, across: F64, down: F64) {
  point_in_number(tab, number, across, down)
  tab.pointer_down()
  tab.pointer_up()
  wait(1s)
}

fn open_at_canteen() -> BrowserTab {
  tab = open_at(1366, 768, :mouse)
  look_up(tab, "Canteen")
  tab
}

test "a click on a number picks its part, whatever is behind it" with test_tabs {
  set_time_limit(120s)
  tab = open_at_canteen()
  click_number(tab, 3, 0.0, 0.0)
  expect chosen_slice(tab) == "2. Elevator" and tab.texts(css("h2")) == ["Fuse box 2"]
  look_up(tab, "Canteen")
  click_number(tab, 2, -0.6, -0.6)
  expect tab.texts(css("h2")) == ["Water filter"]
}

test "a click on a number ends a journey, and stays zoomed in" with test_tabs {
  set_time_limit(120s)
  tab = open_at(1366, 768, :mouse)
  for button in ["Water", "Next", "Next"] { tab.click(button) }
  wait(5s)
  width = tab.bounding_box(css(".cutaway")).width
  click_number(tab, 1, 0.0, 0.0)
  wait(3s)
  expect tab.count(css(".steps, .traveler")) == 0 and tab.texts(css("h2")) == ["Lake"]
  expect (tab.bounding_box(css(".cutaway")).width - width).abs() < 0.01
  expect tab.is_enabled("Show all")
}

test "a drag that starts on a number pans the picture, and picks nothing" with test_tabs {
  set_time_limit(120s)
  tab = open_at_canteen()
  tab.click("Zoom in")
  wait(1s)
  before = number_box(tab, 2)
  point_in_number(tab, 2, 0.0, 0.0)
  tab.pointer_down()
  point_in_number(tab, 2, 4.0, 0.0)
  tab.pointer_up()
  wait(1s)
  expect number_box(tab, 2).x > before.x + 40.0 and tab.texts(css("h2")) == ["Canteen"]
}

// Any journey, the caption, the slice in front, and where the camera is.
fn outcome(tab: BrowserTab) -> (List<Text>, Text, BoundingBox) {
  (tab.texts(css(".steps span, .caption")), chosen_slice(tab), tab.bounding_box(css(".cutaway")))
}

test "all of each number does just what its line in the caption does" with test_tabs {
  set_time_limit(240s)
  (name, is_zoomed) = each(
    ("Canteen", true),
    ("Turbine 1", false),
    ("Intake gate 2", false),
    ("Drain from Washroom 1 to Sewage works", false),
  )
  tab = open_at_canteen()
  tab.set_reduced_motion(true)
  if is_zoomed { tab.click("Zoom in") }
  look_up(tab, name)
  for number in 1..=tab.count(css(".marker")) {
    tab.click(css(".mention .key", text: "{number}"))
    wait(1s)
    by_line = outcome(tab)

    look_up(tab, name)
    wait(1s)
    for (across, down) in [(-0.6, -0.6), (0.6, -0.6), (-0.6, 0.6), (0.6, 0.6)] {
      point_in_number(tab, number, across, down)
      expect tab.texts(css(".marker:hover")) == ["{number}"]
    }

    click_number(tab, number, 0.0, 0.0)
    expect outcome(tab) == by_line
    look_up(tab, name)
  }
}
