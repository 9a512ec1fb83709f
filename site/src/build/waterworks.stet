// The big works, which go in first: open water, the turbines and the spillway.
import random { Rng }
import ../rules/grid { Block, Cell, cell_centimeters }
import ../rules/plan { Conduit, Plan }
import ./shape { Shape, deck, face, row_of, valley_width }
import ./works { Works, path_through }

// Whether the plan begins with a lake and a river that reach the concrete, at the shape's levels.
pub spec fn has_open_water(plan: Plan, shape: Shape) -> Bool {
  [lake, river, ..] = plan.parts else return false
  lake.kind == :lake
    and lake.block.x + lake.block.width == face
    and is_filled_to(lake.block, shape.lake_level)
    and river.kind == :river
    and river.block.x == shape.toe
    and is_filled_to(river.block, shape.river_level)
}

spec fn is_filled_to(block: Block, level: Int) -> Bool {
  top = (block.y + block.height) * cell_centimeters
  top - cell_centimeters <= level < top
}

pub fn add_waterworks(edit works: Works, edit rng: Rng) {
  require works.plan.parts.is_empty()
  claim if succeeds { has_open_water(works.plan, works.shape) }

  add_open_water(edit works)
  hall_x = works.shape.toe - 12 - rng.below(3)
  for z, role in copy works.shape.slices {
    if role == :spillway { add_spillway(edit works, z) }
    if role == :turbine {
      turbine = add_turbine(edit works, hall_x + 2, z, intake_y: 8 + rng.below(3))
      add_generator(edit works, turbine, hall_x, z)
    }
  }
}

fn add_open_water(edit works: Works) {
  (toe, depth) = (works.shape.toe, works.shape.slices.size)
  lake_rows = row_of(works.shape.lake_level) + 1
  river_rows = row_of(works.shape.river_level) + 1
  works.place(:lake, Block { x: 0, y: 0, z: 0, width: face, height: lake_rows, depth })
  works.place(:river, Block {
    x: toe,
    y: 0,
    z: 0,
    width: valley_width - toe,
    height: river_rows,
    depth,
  })
}

fn add_turbine(edit works: Works, x: Int, z: Int, intake_y: Int) -> Int {
  (lake, river) = (works.plan.first_of(:lake), works.plan.first_of(:river))
  intake = works.place(:intake, Block { x: face + 1, y: intake_y - 1, z, width: 3, height: 5 })
  turbine = works.place(:turbine, Block { x, y: 2, z, width: 5, height: 3 })

  mouth = Cell { x: face, y: intake_y, z }
  fall = path_through([mouth.moved(x: 4), mouth.moved(x: 6), Cell { x: x - 1, y: 3, z }])
  outflow = path_through([Cell { x: x + 2, y: 1, z }, Cell { x: works.shape.toe - 1, y: 1, z }])
  works.lay(widened(Conduit { medium: :inlet, from: lake, to: intake, path: [mouth] }))
  works.lay(widened(Conduit { medium: :penstock, from: intake, to: turbine, path: fall }))
  works.lay(Conduit { medium: :tailrace, from: turbine, to: river, path: outflow })
  turbine
}

// A wide pipe also fills the cells above and below its path.
fn widened(conduit: Conduit) -> Conduit {
  beside = conduit.path.flat_map(cell => [cell.moved(y: 1), cell.moved(y: -1)])
  Conduit { ..conduit, margin: beside.filter(cell => not conduit.path.has(cell)) }
}

fn add_generator(edit works: Works, turbine: Int, x: Int, z: Int) {
  hall = works.place(:turbine_hall, Block { x, y: 6, z, width: 9, height: 5 })
  yard_x = works.shape.toe - 9
  transformer = works.place(:transformer, Block { x: yard_x, y: deck, z, width: 4, height: 3 })
  works.lay(Conduit { medium: :shaft, from: turbine, to: hall, path: [Cell { x: x + 4, y: 5, z }] })
  works.lay(Conduit {
    medium: :cable,
    from: hall,
    to: transformer,
    path: [Cell { x: yard_x, y: deck - 1, z }],
  })
}

// The spillway tunnels under the road, runs down the outside of the dam, and leaps off the deck.
fn add_spillway(edit works: Works, z: Int) {
  shape = copy works.shape
  (lake, river) = (works.plan.first_of(:lake), works.plan.first_of(:river))
  mouth = Cell { x: face, y: shape.crest - 3, z }
  gate = works.place(:spillway_gate, Block { x: face + 1, y: mouth.y, z, width: 4, height: 3 })
  chute = path_through([
    mouth.moved(x: 5),
    Cell { x: shape.shoulder + 2, y: mouth.y, z },
    Cell { x: shape.toe + 1, y: deck, z },
    Cell { x: shape.toe + 3, y: row_of(shape.river_level) + 1, z },
  ])
  works.lay(Conduit { medium: :inlet, from: lake, to: gate, path: [mouth] })
  works.lay(Conduit { medium: :spillway, from: gate, to: river, path: chute })
}
