// Small plans for the rules' tests. Every part is one cell, and every conduit is straight.
import ./catalog { Kind, Medium }
import ./grid { Block, Cell }
import ./plan { Conduit, Part, Plan }

pub fn at(x: Int, y: Int) -> Cell { Cell { x, y, z: 0 } }

pub fn part_at(kind: Kind, x: Int, y: Int) -> Part {
  Part { kind, block: Block { x, y, z: 0, width: 1, height: 1 } }
}

pub fn plan_of(parts: [Part]) -> Plan {
  var plan = Plan()
  for part in parts { plan.place(part) }

  plan
}

// Joins two parts that have one cell between them.
pub fn join(edit plan: Plan, medium: Medium, from: Int, to: Int) {
  (a, b) = (plan.parts[from].block, plan.parts[to].block)
  plan.lay(Conduit { medium, from, to, path: [at((a.x + b.x) / 2, (a.y + b.y) / 2)] })
}
