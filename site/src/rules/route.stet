// What lights up when something is tapped: all that leads to it, and all that it leads to.
import ./plan { Plan, Thing }

part proofs/route

type Direction = upstream | downstream

// Returns the route's conduits, in the plan's order.
pub fn route_of(plan: Plan, thing: Thing) -> List<Int> {
  // It has every conduit that leads to the thing or on from it, however far off, and no other.
  claim every id: Int {
    result.has(id)
      == (is_reached(plan, thing, :upstream, id) or is_reached(plan, thing, :downstream, id))
  }

  claim every i in 1..result.size { result[i - 1] < result[i] }
  claim never panics
  claim terminates

  (arriving, leaving) = match thing {
    :part(part) => (
      plan.conduits_where(conduit => conduit.to == part),
      plan.conduits_where(conduit => conduit.from == part),
    )
    :conduit(own) =>
      (plan.conduit_ids().filter(id => id == own), plan.conduit_ids().filter(id => id == own))
  }

  upstream = trace_from(plan, arriving, :upstream)
  downstream = trace_from(plan, leaving, :downstream)
  proof trace_is_exact(plan, thing, :upstream, arriving, upstream)
  proof trace_is_exact(plan, thing, :downstream, leaving, downstream)
  plan.conduit_ids().filter(id => upstream.has(id) or downstream.has(id))
}

// A count that has no upper limit.
spec data Steps { count: Int }

spec fn is_reached(plan: Plan, thing: Thing, direction: Direction, id: Int) -> Bool {
  any steps: Steps { is_reached_in(plan, thing, direction, id, steps.count) }
}

// Whether conduit `id` is this many conduits on from one that's at the thing itself.
spec fn is_reached_in(plan: Plan, thing: Thing, direction: Direction, id: Int, steps: Int) -> Bool {
  decreases max(steps, 0)

  if not (0 <= id < plan.conduits.size) { return false }
  if steps <= 0 { return is_nearest(plan, thing, direction, id) }
  any nearer in 0..plan.conduits.size {
    is_reached_in(plan, thing, direction, nearer, steps - 1)
      and leads_to(plan, nearer, id, direction)
  }
}

spec fn is_nearest(plan: Plan, thing: Thing, direction: Direction, id: Int) -> Bool {
  match direction {
    :upstream => thing == :conduit(id) or thing == :part(plan.conduits[id].to)
    :downstream => thing == :conduit(id) or thing == :part(plan.conduits[id].from)
  }
}

// Returns the parts at the ends of these conduits, each once.
pub fn parts_along(plan: Plan, route: [Int]) -> Set<Int> {
  claim every part: Int {
    result.has(part) == (any id in route {
      plan.conduits[id].from == part or plan.conduits[id].to == part
    })
  }

  var parts = Set<Int>()
  for id in route {
    parts.add(plan.conduits[id].from)
    parts.add(plan.conduits[id].to)
  }

  parts
}

// Whether this conduit is the thing, or has an end at it.
pub fn is_at(plan: Plan, id: Int, thing: Thing) -> Bool {
  conduit = plan.conduits[id]
  thing == :conduit(id) or thing == :part(conduit.from) or thing == :part(conduit.to)
}

fn trace_from(plan: Plan, starts: [Int], direction: Direction) -> List<Int> {
  require starts.all(id => 0 <= id < plan.conduits.size)

  claim every id in result { 0 <= id < plan.conduits.size }

  // The trace begins with `starts` and never stops short.
  claim result.size >= starts.size and result[..starts.size] == starts
  claim every i in 0..result.size {
    every next in 0..plan.conduits.size {
      if leads_to(plan, result[i], next, direction) { result.has(next) }
    }
  }

  // It takes in nothing else, since each later conduit carries on from an earlier one.
  claim every i in starts.size..result.size {
    any j in 0..i { leads_to(plan, result[j], result[i], direction) }
  }

  var found: List<Int> = starts, done = 0
  while done < found.size {
    decreases (unfound(plan, found), found.size - done)

    spec unfound_before = unfound(plan, found)
    spec size_before = found.size
    current = found[done]
    for next in 0..plan.conduits.size {
      invariant done < found.size and found[done] == current
      invariant is_trace(plan, starts, direction, found, done)
      invariant unfound(plan, found) + found.size <= unfound_before + size_before
      invariant found.size >= size_before
      invariant every id in 0..next {
        if leads_to(plan, current, id, direction) { found.has(id) }
      }

      if leads_to(plan, current, next, direction) and not found.has(next) {
        proof one_fewer_unfound(plan, found, next)
        found.push(next)
      }
    }

    done += 1
  }

  found
}

// What's true of a trace once its first `done` conduits have been followed.
spec fn is_trace(plan: Plan, starts: [Int], direction: Direction, found: [Int], done: Int) -> Bool {
  found.size >= starts.size
    and found[..starts.size] == starts
    and (every id in found { 0 <= id < plan.conduits.size })
    and (every i in starts.size..found.size {
      any j in 0..i { leads_to(plan, found[j], found[i], direction) }
    })
    and (every i in 0..done {
      every id in 0..plan.conduits.size {
        if leads_to(plan, found[i], id, direction) { found.has(id) }
      }
    })
}

fn leads_to(plan: Plan, current: Int, next: Int, direction: Direction) -> Bool {
  match direction {
    :downstream => flows_into(plan, current, next)
    :upstream => flows_into(plan, next, current)
  }
}

pub fn flows_into(plan: Plan, first: Int, second: Int) -> Bool {
  // The two meet at a part other than the lake or the river, which passes the flow on.
  spec arriving = plan.conduits[first]
  spec leaving = plan.conduits[second]
  claim result
    == (arriving.to == leaving.from
      and plan.parts[arriving.to].kind is not :lake | :river
      and arriving.medium.becomes(leaving.medium))

  conduit = plan.conduits[first]
  conduit.feeds(plan.conduits[second]) and not plan.parts[conduit.to].kind.is_open_water()
}
