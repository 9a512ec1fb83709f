// What's wrong with a thing, as its caption tells it and the picture shows it.
import ./catalog { Medium }
import ./plan { Plan, Thing }
import ./supply { control_of, is_supplied, stopped_in }

part trouble_claims
part proofs/trouble

pub type Trouble = shut | off | no_power | no_water | stopped

pub fn troubles_of(plan: Plan, closed: [Int], stopped: [Int], thing: Thing) -> List<Trouble> {
  claim every trouble: Trouble {
    result.has(trouble) == is_true_of(plan, closed, stopped, thing, trouble)
  }

  Trouble.all.filter(trouble => match thing {
    :conduit(id) => trouble == :stopped and stopped.has(id)
    :part(part) => match trouble {
      :shut => closed.has(part) and control_of(plan.parts[part].kind) == some(:gate)
      :off => closed.has(part) and control_of(plan.parts[part].kind) == some(:switch)
      :no_power => has_lost_power(plan, stopped, part)
      :no_water => has_lost_water(plan, stopped, part)
      :stopped => false
    }
  })
}

pub type Flow = moving | still | empty

// The inlet of a shut gate hasn't stopped, since the lake still fills it, but its water is still.
pub fn flow_in(plan: Plan, closed: [Int], stopped: [Int], id: Int) -> Flow {
  if stopped.has(id) { return :empty }
  conduit = plan.conduits[id]
  if conduit.medium == :inlet and closed.has(conduit.to) { :still } else { :moving }
}

// How many parts have no power or no water. One that has neither counts once.
pub fn count_losses(plan: Plan, stopped: [Int]) -> Int {
  claim result == range_list(0, plan.parts.size)
    .count(part => is_unpowered(plan, stopped, part) or is_dry(plan, stopped, part))

  plan.part_ids()
    .count(part => has_lost_power(plan, stopped, part) or has_lost_water(plan, stopped, part))
}

fn has_lost_power(plan: Plan, stopped: [Int], part: Int) -> Bool {
  claim result == is_unpowered(plan, stopped, part)

  has_lost(plan, stopped, part, medium => medium.system == :power)
}

fn has_lost_water(plan: Plan, stopped: [Int], part: Int) -> Bool {
  claim result == is_dry(plan, stopped, part)

  has_lost(plan, stopped, part, medium => medium is :penstock | :water_pipe)
}

// Whether some of these come into the part, and all of them have stopped.
fn has_lost(plan: Plan, stopped: [Int], part: Int, is_wanted: fn(Medium) -> Bool) -> Bool {
  arriving = plan.conduits_where(conduit => conduit.to == part and is_wanted(conduit.medium))
  not arriving.is_empty() and arriving.all(id => stopped.has(id))
}
