// Where the strays hide.
import json { Json }
import random
import ./plan { Plan }

pub table Stray | title: Str {
  cat           | "Cat"
  duck          | "Duck"
  frog          | "Frog"
}

Stray is Json

// Maps each room that has a stray in it to that stray.
pub fn hideouts_in(plan: Plan, seed: Int) -> Map<Int, Stray> {
  // Each stray is in a room, where it will be drawn, and no two are in the same slice.
  claim every stray: Stray {
    any _, hidden in result { hidden == stray }
  }

  claim result.size == Stray.all.size and are_apart(plan, result)

  var rng = random.new(seed), chosen = Map<Int, Stray>()
  var rooms = plan.parts_where(part => part.kind.is_room())
  for count, stray in Stray.all {
    invariant chosen.size == count and are_apart(plan, chosen)
    invariant every i in 0..count {
      any _, hidden in chosen { hidden == Stray.all[i] }
    }

    invariant every room in rooms {
      0 <= room < plan.parts.size
        and plan.parts[room].kind.is_room()
        and (every taken, _ in chosen { plan.parts[taken].block.z != plan.parts[room].block.z })
    }

    room = rng.choice(rooms) else panic("a dam has rooms in every slice")
    chosen[room] = stray
    rooms.retain(other => plan.parts[other].block.z != plan.parts[room].block.z)
  }

  chosen
}

spec fn are_apart(plan: Plan, hideouts: Map<Int, Stray>) -> Bool {
  every room, _ in hideouts {
    0 <= room < plan.parts.size
      and plan.parts[room].kind.is_room()
      and (every other, _ in hideouts {
        other == room or plan.parts[other].block.z != plan.parts[room].block.z
      })
  }
}
