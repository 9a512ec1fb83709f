// Why a trace ends, and why it then has just the conduits that can be reached from the thing.
part of route

// How many conduits a trace doesn't have.
spec fn unfound(plan: Plan, found: [Int]) -> Int {
  range_list(0, plan.conduits.size).count(id => not found.has(id))
}

proof fn one_fewer_unfound(plan: Plan, found: [Int], next: Int) {
  require 0 <= next < plan.conduits.size and not found.has(next)
  claim unfound(plan, found + [next]) == unfound(plan, found) - 1

  ids = range_list(0, plan.conduits.size)
  count_differs_at(ids, next, id => not found.has(id), id => not (found + [next]).has(id))
}

spec fn is_whole_trace(
  plan: Plan,
  thing: Thing,
  way: Direction,
  starts: [Int],
  found: [Int],
) -> Bool {
  is_trace(plan, starts, way, found, found.size)
    and (every id: Int { starts.has(id) == is_reached_in(plan, thing, way, id, 0) })
}

proof fn trace_is_exact(plan: Plan, thing: Thing, way: Direction, starts: [Int], found: [Int]) {
  require is_whole_trace(plan, thing, way, starts, found)
  claim every id: Int { found.has(id) == is_reached(plan, thing, way, id) }

  prove every i in 0..found.size { is_reached(plan, thing, way, found[i]) } by {
    found_is_reached(plan, thing, way, starts, found, i)
  }

  prove every id: Int {
    every steps: Steps {
      if is_reached_in(plan, thing, way, id, steps.count) { found.has(id) }
    }
  } by {
    reached_is_found(plan, thing, way, starts, found, id, steps.count)
  }
}

// This goes by induction on the place in the trace.
proof fn found_is_reached(
  plan: Plan,
  thing: Thing,
  way: Direction,
  starts: [Int],
  found: [Int],
  i: Int,
) {
  require is_whole_trace(plan, thing, way, starts, found) and 0 <= i < found.size
  claim is_reached(plan, thing, way, found[i])
  decreases i

  if i >= starts.size {
    prove every j in 0..i {
      if leads_to(plan, found[j], found[i], way) { is_reached(plan, thing, way, found[i]) }
    } by {
      found_is_reached(plan, thing, way, starts, found, j)
      one_step_further(plan, thing, way, found[j], found[i])
    }
  }
}

proof fn one_step_further(plan: Plan, thing: Thing, way: Direction, nearer: Int, id: Int) {
  require 0 <= id < plan.conduits.size and 0 <= nearer < plan.conduits.size
  require is_reached(plan, thing, way, nearer) and leads_to(plan, nearer, id, way)
  claim is_reached(plan, thing, way, id)

  prove every steps: Steps {
    if is_reached_in(plan, thing, way, nearer, steps.count) { is_reached(plan, thing, way, id) }
  } by {
    further = Steps { count: max(steps.count, 0) + 1 }
    prove is_reached_in(plan, thing, way, nearer, further.count - 1)
    prove is_reached_in(plan, thing, way, id, further.count)
  }
}

// This goes by induction on the number of steps.
proof fn reached_is_found(
  plan: Plan,
  thing: Thing,
  way: Direction,
  starts: [Int],
  found: [Int],
  id: Int,
  steps: Int,
) {
  require is_whole_trace(plan, thing, way, starts, found)
  claim if is_reached_in(plan, thing, way, id, steps) { found.has(id) }
  decreases max(steps, 0)

  if steps > 0 {
    prove every nearer in 0..plan.conduits.size {
      if is_reached_in(plan, thing, way, nearer, steps - 1) { found.has(nearer) }
    } by {
      reached_is_found(plan, thing, way, starts, found, nearer, steps - 1)
    }
  }
}
