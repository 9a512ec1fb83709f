// What stops when gates are shut and switches are off. Everywhere here, `closed` has the parts that
// are shut or off, and `stopped` has conduits.
import ./catalog { Kind, is_origin }
import ./plan { Conduit, Plan }
import ./route { ids_where }

pub type Control = gate | switch

pub table control_of(kind: Kind) -> Control? {
  :intake or :spillway_gate => some(:gate)
  :switch_room or :fuse_box => some(:switch)
  else                      => none
}

// Returns the conduits that have stopped. It starts from a dead dam, and lets the water and the
// power spread until they can go no further, so a ring of wires can't keep itself alive.
pub fn stopped_in(plan: Plan, closed: [Int]) -> List<Int> {
  var stopped = ids_where(plan, _ => true)
  loop {
    left = stopped.filter(id => not can_run(plan, closed, stopped, plan.conduits[id]))
    if left.size == stopped.size { return stopped }
    stopped = left
  }
}

fn can_run(plan: Plan, closed: [Int], stopped: [Int], conduit: Conduit) -> Bool {
  (source, system) = (plan.parts[conduit.from].kind, conduit.medium.system)
  if system is :people | :salmon or is_origin(system, source) { return true }
  if control_of(source) is not none and closed.has(conduit.from) { return false }
  if source is :filter | :pump_room and not has_power(plan, stopped, conduit.from) { return false }
  is_any_running(plan, stopped, supply => supply.feeds(conduit))
}

fn has_power(plan: Plan, stopped: [Int], part: Int) -> Bool {
  is_any_running(plan, stopped, supply => supply.to == part and supply.medium.system == :power)
}

fn is_any_running(plan: Plan, stopped: [Int], is_wanted: fn(Conduit) -> Bool) -> Bool {
  for id, conduit in plan.conduits {
    if is_wanted(conduit) and not stopped.has(id) { return true }
  }

  false
}
