// Small plans for the rules' tests. Every part is one cell, and every conduit is straight.
import ./catalog { Kind, Medium }
import ./grid { Block, Cell }
import ./plan { Conduit, Part, Plan }

pub fn at(x: Int, y: Int) -> Cell { Cell { x, y, z: 0 } }

pub fn part_at(kind: Kind, x: Int, y: Int) -> Part {
  Part { kind, block: Block { x, y, z: 0, width: 1, height: 1 } }
}

pub fn plan_of(parts: [Part]) -> Plan {
  var plan = Plan()
  for part in parts { plan.place(part) }

  plan
}

// Joins two parts that have one cell between them.
pub fn join(edit plan: Plan, medium: Medium, from: Int, to: Int) {
  (a, b) = (plan.parts[from].block, plan.parts[to].block)
  plan.lay(Conduit { medium, from, to, path: [at((a.x + b.x) / 2, (a.y + b.y) / 2)] })
}

// The numbers are those of the parts and, in brackets, of the conduits.
//
//   0 lake --[0]-- 1 intake ------[1]-- 2 turbine --[2]-- 3 river
//     [7]                                 [3]               [8]
//   8 intake       5 transformer -[4]-- 4 hall            9 counting window
//                                         [6]
//                  7 entrance ----[5]-- 6 elevator
pub fn power_station() -> Plan {
  var plan = plan_of([
    part_at(:lake, 0, 0),
    part_at(:intake, 2, 0),
    part_at(:turbine, 4, 0),
    part_at(:river, 6, 0),
    part_at(:turbine_hall, 4, 2),
    part_at(:transformer, 2, 2),
    part_at(:elevator, 4, 4),
    part_at(:entrance, 2, 4),
    part_at(:intake, 0, 2),
    part_at(:counting_window, 6, 2),
  ])
  join(edit plan, :inlet, 0, 1)
  join(edit plan, :penstock, 1, 2)
  join(edit plan, :tailrace, 2, 3)
  join(edit plan, :shaft, 2, 4)
  join(edit plan, :cable, 4, 5)
  join(edit plan, :passage, 7, 6)
  join(edit plan, :passage, 6, 4)
  join(edit plan, :inlet, 0, 8)
  join(edit plan, :fish_entrance, 3, 9)
  plan
}
