import ../build/dam { Dam }
import ../rules/caption { caption_of }

test "each of a caption's numbers is on its own part, and clear of the others" {
  check_markers(Dam(each(1, 2, 3, 6, 9135)))
}

pub fn check_markers(dam: Dam) {
  plan = dam.plan
  for thing in plan.things() {
    named = caption_of(plan, thing).parts()
    for front in 0..dam.shape.slices.size {
      places = places_for(plan, named, front)
      expect places.size == named.size
      for i, place in places {
        expect is_on(place, plan.parts[named[i]], front)
        expect places[..i].all(
          other => (place.x - other.x).hypot(place.y - other.y) >= 2.0 * radius
        )
      }
    }
  }
}

// A cell is 20 units, and each slice is 34 to the right of the one in front and 20 above it.
fn is_on(place: Point, part: Part, front: Int) -> Bool {
  block = part.block
  z = if part.kind is :lake | :river { front } else { block.z }
  x = place.x - F64(block.x * 20 + z * 34)
  y = -place.y - F64(block.y * 20 + z * 20)
  0.0 <= x <= F64(block.width * 20) and 0.0 <= y <= F64(block.height * 20)
}
