// What stops when gates are shut and switches are off. Everywhere here, `closed` has the parts that
// are shut or off, and `stopped` has conduits.
import ./catalog { Kind, System, is_origin }
import ./plan { Conduit, Plan }

part supply_claims
part proofs/supply

pub type Control = gate | switch

pub table control_of(kind: Kind) -> Control? {
  :intake or :spillway_gate => some(:gate)
  :switch_room or :fuse_box => some(:switch)
  else                      => none
}

// Returns the conduits that have stopped. It starts from a dead dam, and lets the water and the
// power spread until they can go no further, so a ring of wires can't keep itself alive.
pub fn stopped_in(plan: Plan, closed: [Int]) -> List<Int> {
  // A conduit runs exactly when the rules supply it.
  claim every id: Int {
    result.has(id) == (0 <= id < plan.conduits.size and not is_supplied(plan, closed, result, id))
  }

  // Where a ring leaves the rules more than one answer, this is the one in which the most stops.
  claim every other: List<Int> {
    if is_cut_off(plan, closed, other) {
      every id in other { result.has(id) }
    }
  }

  claim never panics
  claim terminates

  var stopped = plan.conduit_ids()
  prove every id in 0..plan.conduits.size { stopped.has(id) }
  loop {
    decreases stopped.size
    invariant every id in stopped { 0 <= id < plan.conduits.size }
    invariant every id in 0..plan.conduits.size {
      stopped.has(id) or is_supplied(plan, closed, stopped, id)
    }

    invariant every other: List<Int> {
      if is_cut_off(plan, closed, other) {
        every id in other { stopped.has(id) }
      }
    }

    left = still_stopped(plan, closed, stopped)
    if left.size == stopped.size { return stopped }
    proof stopping_less_supplies_more(plan, closed, left, stopped)
    prove every other: List<Int> {
      if is_cut_off(plan, closed, other) {
        every id in other { left.has(id) }
      }
    } by {
      if is_cut_off(plan, closed, other) {
        stopping_less_supplies_more(plan, closed, other, stopped)
      }
    }

    stopped = left
  }
}

fn still_stopped(plan: Plan, closed: [Int], stopped: [Int]) -> List<Int> {
  proved require every id in stopped { 0 <= id < plan.conduits.size }
  claim every id: Int {
    result.has(id) == (stopped.has(id) and not is_supplied(plan, closed, stopped, id))
  }

  claim result.size < stopped.size or result == stopped

  var left = List<Int>()
  for at, id in stopped {
    invariant left.size < at or left == stopped[..at]
    invariant every other: Int {
      left.has(other)
        == (stopped[..at].has(other) and not is_supplied(plan, closed, stopped, other))
    }

    if not can_run(plan, closed, stopped, id) { left.push(id) }
  }

  left
}

fn can_run(plan: Plan, closed: [Int], stopped: [Int], id: Int) -> Bool {
  proved require 0 <= id < plan.conduits.size
  claim result == is_supplied(plan, closed, stopped, id)

  conduit = plan.conduits[id]
  (source, system) = (plan.parts[conduit.from].kind, conduit.medium.system)
  if system is :people | :salmon or is_origin(system, source) { return true }
  if control_of(source) is not none and closed.has(conduit.from) { return false }
  if source is :filter | :pump_room and not has_power(plan, stopped, conduit.from) { return false }
  is_any_running(plan, stopped, supply => supply.feeds(conduit))
}

fn has_power(plan: Plan, stopped: [Int], part: Int) -> Bool {
  is_any_running(plan, stopped, supply => supply.to == part and supply.medium.system == :power)
}

fn is_any_running(plan: Plan, stopped: [Int], is_wanted: fn(Conduit) -> Bool) -> Bool {
  for id, conduit in plan.conduits {
    if is_wanted(conduit) and not stopped.has(id) { return true }
  }

  false
}
