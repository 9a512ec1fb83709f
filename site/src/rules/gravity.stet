// Which way water may run. It climbs only where the lake or the pump room pushes it.
import ./catalog { Kind, Medium }
import ./grid { Block, Cell }
import ./plan { Conduit, Part, Plan }

// The ends are judged by their rows alone, so front and back walls count as any other.
pub spec fn obeys_gravity(conduit: Conduit, parts: [Part]) -> Bool {
  (from, to) = (parts[conduit.from], parts[conduit.to])
  (first, last) = (conduit.path[0], conduit.path[conduit.path.size - 1])
  falls = every i in 1..conduit.path.size { conduit.path[i].y <= conduit.path[i - 1].y }
  pours = falls and not is_over(first, from.block) and not is_under(last, to.block)

  match conduit.medium {
    :drain if from.kind == :pump_room => true
    :drain =>
      first.y <= from.block.y and falls and (to.kind == :pump_room or not is_under(last, to.block))
    :water_pipe => parts.first_where(part => part.kind == :lake) is some(lake)
      and (every cell in conduit.path + conduit.margin { not is_over(cell, lake.block) })
    :fish_slide if to.kind == :river => pours and last.y == to.block.y + to.block.height - 1
    :fish_slide | :tailrace | :spillway => pours
    else => true
  }
}

spec fn is_over(cell: Cell, block: Block) -> Bool { cell.y >= block.y + block.height }
spec fn is_under(cell: Cell, block: Block) -> Bool { cell.y < block.y }

// The rest takes that rule apart, so that the builder can keep to it one cell at a time.

pub table may_climb(medium: Medium, from: Kind) -> Bool {
  :drain | :pump_room => true
  :drain or :fish_slide or :tailrace or :spillway | _ => false
  _      | _          => true
}

// Whether a conduit that starts in this cell, beside the part, would have anything run into it.
pub fn can_leave(medium: Medium, part: Part, cell: Cell) -> Bool {
  if may_climb(medium, part.kind) { return true }
  cell.y <= if medium == :drain { part.block.y } else { part.block.top_row() }
}

pub fn can_enter(medium: Medium, part: Part, cell: Cell) -> Bool {
  match (medium, part.kind) {
    (:fish_slide, :river) => cell.y == part.block.top_row()
    (:drain, :sewage_tank) | (:fish_slide | :tailrace | :spillway, _) => cell.y >= part.block.y
    else => true
  }
}

// The highest row that this medium may use, if there's a limit. The plan has to have its lake.
pub fn ceiling_for(medium: Medium, plan: Plan) -> Int? {
  if medium == :water_pipe { plan.parts[plan.first_of(:lake)].block.top_row() } else { none }
}
