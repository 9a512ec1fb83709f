// Finds the cheapest way through the concrete that's left, by Dijkstra's method.
import ../rules/grid { Cell }
import ./works { Works }

// What a step costs in each direction. A price on turning keeps the runs straight.
pub data Prices { along: Int, up: Int, back: Int, turn: Int }

// `ceiling` is the highest row that the tunnel may use.
pub data Limits { may_climb: Bool = true, ceiling: Int? = none }

fn Limits.has_room_at(self, row: Int) -> Bool { not (@ceiling is some(top) and row > top) }

type Axis = along | up | back

// `before` is the position, among the settled steps, of the one that led here.
data Step { cell: Cell, cost: Int = 0, axis: Axis = :along, before: Int? = none }

pub fn dig(
  works: Works,
  starts: [Cell],
  goals: [Cell],
  prices: Prices,
  limits: Limits = Limits {},
) -> List<Cell>? {
  var is_goal = List.filled(works.cell_count(), false)
  for goal in goals.filter(cell => works.is_solid(cell)) { is_goal[works.index_of(goal)] = true }

  var cheapest = List.filled(works.cell_count(), unreached)
  var frontier = Heap<Step>(), settled = List<Step>()
  for start in starts.filter(cell => limits.has_room_at(cell.y)) {
    offer(works, Step { cell: start }, edit cheapest, edit frontier)
  }

  while frontier.pop(is_cheaper) is some(step) {
    index = works.index_of(step.cell)
    if step.cost > cheapest[index] { continue }
    settled.push(step)
    if is_goal[index] { return path_to_last(settled) }
    for next in steps_from(step, settled.size - 1, prices, limits) {
      offer(works, next, edit cheapest, edit frontier)
    }
  }

  none
}

const unreached = 1 << 30

// A tunnel that ran along a part's wall would leave no way in for the next one.
const wall_toll = 9

fn offer(works: Works, take step: Step, edit cheapest: List<Int>, edit frontier: Heap<Step>) {
  if not works.is_solid(step.cell) { return }
  if works.is_wall(step.cell) { step.cost += wall_toll }
  index = works.index_of(step.cell)
  if step.cost >= cheapest[index] { return }
  cheapest[index] = step.cost
  frontier.push(step, is_cheaper)
}

fn is_cheaper(a: Step, b: Step) -> Bool { a.cost < b.cost }

fn steps_from(step: Step, before: Int, prices: Prices, limits: Limits) -> List<Step> {
  may_climb = limits.may_climb and limits.has_room_at(step.cell.y + 1)
  var steps = List<Step>()
  for axis in Axis.all {
    turn = if axis == step.axis { 0 } else { prices.turn }
    for way in [-1, 1] {
      if axis == :up and way == 1 and not may_climb { continue }
      (cell, price) = match axis {
        :along => (step.cell.moved(x: way), prices.along)
        :up => (step.cell.moved(y: way), prices.up)
        :back => (step.cell.moved(z: way), prices.back)
      }

      steps.push(Step { cell, cost: step.cost + price + turn, axis, before })
    }
  }

  steps
}

fn path_to_last(settled: [Step]) -> List<Cell> {
  var path = List<Cell>(), next: Int? = settled.size - 1
  while next is some(at) {
    path.push(settled[at].cell)
    next = settled[at].before
  }

  path.reversed()
}
