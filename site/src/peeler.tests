import test_tabs { css, open_tab }
import ./build/dam { Dam }
import ./helpers { chosen_slice }

with test_tabs

test "peeling shows each slice's own parts and conduits in turn, and stops at the back" {
  plan = Dam(1).plan
  tab = open_tab("/?dam=1")
  expect tab.is_disabled("Put back")
  for z in 0..7 {
    if z > 0 { tab.click("Peel") }
    expect tab.count(css(".front [data-part]"))
      == plan.parts.count(part => part.block.z == z or part.kind is :lake | :river)
    for id, conduit in plan.conduits {
      is_drawn = tab.count(css(".front [data-conduit='{id}']")) > 0
      expect is_drawn == conduit.path.any(cell => cell.z == z)
    }
  }

  expect tab.is_disabled("Peel")
}

test "a slice can be chosen and put back, and a new dam starts whole" {
  tab = open_tab("/?dam=1")
  tab.click("7. Turbine")
  tab.click("Put back")
  expect chosen_slice(tab) == "6. Bends"
  tab.click("New dam")
  expect chosen_slice(tab) == "1. Turbine"
}

test "as the pools are drawn, no step from the river to the lake is more than a leap" {
  dam = Dam(each(1, 2, 3))
  tab = open_tab("/?dam={dam.seed}")
  var heights = List<F64>()
  for target in [".front .depths[x='0']", ".front .depths:not([x='0'])"] {
    heights.push(centimeters(tab.attribute(css(target), "y")))
  }

  for z in dam.shape.slice_of(:ladder)..=dam.shape.slice_of(:ladder_bends) {
    tab.click("{z + 1}. {dam.shape.slices[z].title}")
    pools = dam.fishway.pools.filter(pool => pool.z == z)
    expect tab.count(css(".front [data-pool]")) == pools.size
    for pool in pools {
      water = css(".front [data-pool='{pool.level}']")
      heights.push(centimeters(tab.attribute(water, "y")))
      expect centimeters(tab.attribute(water, "y")) == F64(pool.level)
      expect tab.attribute(water, "x")?.to_float() == F64(pool.x * 20)
    }
  }

  heights.sort_with((a, b) => a < b)
  for i in 1..heights.size { expect heights[i] - heights[i - 1] <= F64(dam.salmon.leap) }
}

// One unit of the picture is ten centimeters, and y runs down.
fn centimeters(y: Text?) -> F64 { ((y?.to_float() else panic("no height")) * -10.0).round() }

test "each part is drawn at its own cells" {
  tab = open_tab("/?dam=1")
  for id, part in Dam(1).plan.parts {
    block = part.block
    if block.z != 0 or part.kind is :lake | :river { continue }
    place = tab.attribute(css(".front [data-part='{id}'] > g"), "transform")
    expect place == "translate({block.x * 20}.0 -{(block.y + block.height) * 20}.0)"
  }
}

test "the thumbnails show a lit route in just the slices that it's in" {
  tab = open_tab("/?dam=1")
  tab.click("5. Ladder")
  entrance = Dam(1).plan.conduits.find_where(conduit => conduit.medium == :fish_entrance)
  tab.click(css(".front [data-conduit='{entrance else -1}']"))

  // That's the fish entrance and two flights, with one bend behind them.
  for z, lines in [0, 0, 0, 0, 3, 1, 0] {
    expect tab.count(css("[role=tab]:nth-of-type({z + 1}) path[fill=none]")) == lines
  }
}
