import random
import ../rules/grid { Block }
import ./shape { Shape }

const even = Prices { along: 1, up: 1, back: 1, turn: 1 }
const start = Cell { x: 10, y: 3, z: 0 }
const goal = Cell { x: 14, y: 3, z: 0 }

// A wall from the bedrock to the sky stands between the start and the goal.
fn walled(depth: Int) -> Works {
  var rng = random.new(1), works = Works(Shape(edit rng))
  if depth > 0 {
    works.place(:elevator, Block { x: 12, y: 0, z: 0, width: 1, height: 40, depth })
  }

  works
}

test "a tunnel goes straight to the nearest goal" {
  path = dig(walled(0), [start], [goal.moved(x: 5), goal], even)
  expect path == List.filled_by(5, x => start.moved(x: x))
}

test "a tunnel goes round a wall by the slice behind" {
  path = dig(walled(1), [start], [goal], even) else panic("there is a way round")
  expect path.size == 7 and path.has(Cell { x: 12, y: 3, z: 1 })
}

test "there's no tunnel through a wall in every slice, or to a goal in the open air" {
  expect dig(walled(9), [start], [goal], even) is none
  expect dig(walled(0), [start], [goal.moved(y: 50)], even) is none
}

test "a tunnel that may not climb goes down to a goal, but not up to one" {
  downhill = Limits { may_climb: false }
  expect dig(walled(0), [start], [goal.moved(y: -1)], even, limits: downhill)?.size == 6
  expect dig(walled(0), [start], [goal.moved(y: 1)], even, limits: downhill) is none
}

test "a tunnel climbs as far as its ceiling, and neither starts nor goes above it" {
  low = Limits { ceiling: start.y + 1 }
  expect dig(walled(0), [start], [goal.moved(y: 1)], even, limits: low)?.size == 6
  expect dig(walled(0), [start], [goal.moved(y: 2)], even, limits: low) is none
  expect dig(walled(0), [start.moved(y: 2)], [goal], even, limits: low) is none
}
