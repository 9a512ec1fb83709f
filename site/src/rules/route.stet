// What lights up when something is tapped: all that leads to it, and all that it leads to.
import ./plan { Plan, Thing }

type Direction = upstream | downstream

// Returns the route's conduits, in the plan's order.
pub fn route_of(plan: Plan, thing: Thing) -> List<Int> {
  (arriving, leaving) = match thing {
    :part(part) => (
      ids_where(plan, id => plan.conduits[id].to == part),
      ids_where(plan, id => plan.conduits[id].from == part),
    )
    :conduit(own) => (ids_where(plan, id => id == own), ids_where(plan, id => id == own))
  }

  upstream = trace_from(plan, arriving, :upstream)
  downstream = trace_from(plan, leaving, :downstream)
  ids_where(plan, id => upstream.has(id) or downstream.has(id))
}

// Returns the parts at the ends of these conduits, each once.
pub fn parts_along(plan: Plan, route: [Int]) -> Set<Int> {
  var parts = Set<Int>()
  for id in route {
    parts.add(plan.conduits[id].from)
    parts.add(plan.conduits[id].to)
  }

  parts
}

// Whether this conduit is the thing, or has an end at it.
pub fn is_at(plan: Plan, id: Int, thing: Thing) -> Bool {
  conduit = plan.conduits[id]
  thing == :conduit(id) or thing == :part(conduit.from) or thing == :part(conduit.to)
}

fn trace_from(plan: Plan, starts: [Int], direction: Direction) -> List<Int> {
  require starts.all(id => 0 <= id < plan.conduits.size)

  // The trace begins with `starts` and never stops short.
  claim result.size >= starts.size and result[..starts.size] == starts
  claim every i in 0..result.size {
    every next in 0..plan.conduits.size {
      if leads_to(plan, result[i], next, direction) { result.has(next) }
    }
  }

  // It takes in nothing else, since each later conduit carries on from an earlier one.
  claim every i in starts.size..result.size {
    any j in 0..i { leads_to(plan, result[j], result[i], direction) }
  }

  var found: List<Int> = starts, done = 0
  while done < found.size {
    current = found[done]
    for next in 0..plan.conduits.size {
      invariant done < found.size and found[done] == current
      invariant is_trace(plan, starts, direction, found, done)
      invariant every id in 0..next {
        if leads_to(plan, current, id, direction) { found.has(id) }
      }

      if leads_to(plan, current, next, direction) and not found.has(next) { found.push(next) }
    }

    done += 1
  }

  found
}

// What's true of a trace once its first `done` conduits have been followed.
spec fn is_trace(plan: Plan, starts: [Int], direction: Direction, found: [Int], done: Int) -> Bool {
  found.size >= starts.size
    and found[..starts.size] == starts
    and (every id in found { 0 <= id < plan.conduits.size })
    and (every i in starts.size..found.size {
      any j in 0..i { leads_to(plan, found[j], found[i], direction) }
    })
    and (every i in 0..done {
      every id in 0..plan.conduits.size {
        if leads_to(plan, found[i], id, direction) { found.has(id) }
      }
    })
}

fn leads_to(plan: Plan, current: Int, next: Int, direction: Direction) -> Bool {
  match direction {
    :downstream => flows_into(plan, current, next)
    :upstream => flows_into(plan, next, current)
  }
}

pub fn flows_into(plan: Plan, first: Int, second: Int) -> Bool {
  conduit = plan.conduits[first]
  conduit.feeds(plan.conduits[second]) and not plan.parts[conduit.to].kind.is_open_water()
}

pub fn ids_where(plan: Plan, is_wanted: fn(Int) -> Bool) -> List<Int> {
  List.filled_by(plan.conduits.size, id => id).filter(id => is_wanted(id))
}
