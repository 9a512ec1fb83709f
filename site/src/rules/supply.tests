import ../build/dam { Dam }
import ../helpers { parts_named }
import ./caption { name_of }
import ./catalog { Medium }
import ./samples { join, part_at, plan_of }

// Names the conduits that stop, leaving out the wires, which are counted.
fn outage(plan: Plan, closed: [Str]) -> (List<Text>, Int) {
  stopped = stopped_in(plan, parts_named(plan, closed)).map(id => copy plan.conduits[id])
  names = stopped
    .filter(conduit => conduit.medium != :wire)
    .map(conduit => "{conduit.medium.name} from {name_of(plan, conduit.from)}")
  (names.sorted(), stopped.count(conduit => conduit.medium == :wire))
}

test "with everything open and on, everything runs" { check_supply(Dam(each(1, 2, 3, 6)).plan) }

// The proofs take it that the filter and the pumps have wires. Without, they'd be stopped here.
pub fn check_supply(plan: Plan) { expect stopped_in(plan, []).is_empty() }

test "the front intake gate stops five conduits, and its inlet isn't one of them" {
  (names, wires) = outage(Dam(6).plan, ["Intake gate 1"])
  expect wires == 0
  expect names == [
    "cable from Transformer 1", "cable from Turbine hall 1", "penstock from Intake gate 1",
    "shaft from Turbine 1", "tailrace from Turbine 1",
  ]
}

test "the back intake gate stops every wire, but the other gates stay open without power" {
  (names, wires) = outage(Dam(6).plan, ["Intake gate 2"])
  expect wires == 32
  expect not names.has("penstock from Intake gate 1") and not names.has("power_line from Pylon")
  expect not names.has("spillway from Spillway gate")
}

test "a filter without power stops the taps, their drains and that of the sewage works" {
  (names, wires) = outage(Dam(6).plan, ["Fuse box 5"])
  expect wires == 4
  expect names == [
    "drain from Canteen", "drain from Laboratory", "drain from Sewage works",
    "drain from Washroom 1", "drain from Washroom 2", "water_pipe from Water filter",
    "water_pipe from Water filter", "water_pipe from Water filter", "water_pipe from Water filter",
  ]
}

test "pumps without power stop their own drain, and none of those into them" {
  (names, wires) = outage(Dam(6).plan, ["Fuse box 4"])
  expect names == ["drain from Pump room"] and wires == 4
}

test "the spillway gate stops only the spillway" {
  (names, wires) = outage(Dam(6).plan, ["Spillway gate"])
  expect names == ["spillway from Spillway gate"] and wires == 0
}

test "a part that has no gate or switch can't be closed" {
  plan = Dam(6).plan
  expect stopped_in(plan, parts_named(plan, ["Lake", "Turbine 1", "Pylon", "Water filter"]))
    .is_empty()
}

test "a ring of fuse boxes doesn't keep itself alive" {
  var plan = plan_of([
    part_at(:lake, 0, 0),
    part_at(:intake, 2, 0),
    part_at(:turbine, 4, 0),
    part_at(:turbine_hall, 6, 0),
    part_at(:transformer, 8, 0),
    part_at(:switch_room, 10, 0),
    part_at(:fuse_box, 12, 0),
    part_at(:fuse_box, 14, 0),
    part_at(:fuse_box, 14, 2),
    part_at(:fuse_box, 12, 2),
  ])
  line: List<Medium> = [:inlet, :penstock, :shaft, :cable, :cable, :wire, :wire, :wire, :wire]
  for from, medium in line { join(edit plan, medium, from, from + 1) }
  join(edit plan, :wire, 9, 6)
  expect stopped_in(plan, []).is_empty()
  expect stopped_in(plan, [5]) == [5, 6, 7, 8, 9]
}

// The rules under "What stops" in README.md, asked backward from each conduit. That ends, since no
// dam has a ring.
fn runs_by_model(plan: Plan, closed: [Int], conduit: Conduit) -> Bool {
  if conduit.medium is :passage | :fish_entrance | :ladder | :fish_slide { return true }

  is_open = not closed.has(conduit.from)
  arriving = plan.conduits.filter(other => other.to == conduit.from)
  water = arriving.filter(other => other.medium is :inlet | :penstock | :water_pipe | :drain)
  power = arriving.filter(other => other.medium is :shaft | :cable | :power_line | :wire)
  match plan.parts[conduit.from].kind {
    :lake | :seep_gallery => true
    :intake | :spillway_gate => is_open and any_runs(plan, closed, water)
    :filter | :pump_room => any_runs(plan, closed, water) and any_runs(plan, closed, power)
    :turbine_hall | :transformer | :pylon => any_runs(plan, closed, power)
    :switch_room | :fuse_box => is_open and any_runs(plan, closed, power)
    else => any_runs(plan, closed, water)
  }
}

fn any_runs(plan: Plan, closed: [Int], conduits: [Conduit]) -> Bool {
  conduits.any(conduit => runs_by_model(plan, closed, conduit))
}

test "every setting of a dam's controls stops just what a plain model says" {
  plan = Dam(each(1, 6)).plan
  controls =
    plan.parts_where(part => part.kind is :intake | :spillway_gate | :switch_room | :fuse_box)
  for setting in 0..1 << controls.size {
    var closed = List<Int>()
    for bit, part in controls {
      if (setting >> bit) % 2 == 1 { closed.push(part) }
    }

    expect stopped_in(plan, closed)
      == plan.conduits_where(conduit => not runs_by_model(plan, closed, conduit))
  }
}
