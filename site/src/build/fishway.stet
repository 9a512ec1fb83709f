// Folds the fish ladder into the concrete. It climbs toward the lake in one slice, and doubles back
// in the slice behind as often as it must to fit all its pools in.
import random { Rng }
import ../rules/grid { Block, Cell, cell_centimeters }
import ../rules/ladder { Ladder, Leap, fewest_pools }
import ../rules/plan { Conduit, Plan }
import ./shape { Shape, face, row_of }
import ./works { NoRoom, Works, path_through }

pub const pool_width = 2

// These are in centimeters below and above a pool's surface.
pub const pool_depth = 110
pub const headroom = 230

// With fewer pools than this in a flight, the next but one would scrape its ceiling.
const shortest_flight = 4
const longest_bend = 7

pub data Pool { x: Int, z: Int, level: Int, heads_upstream: Bool }

// The fish ladder as it's built: the levels of its water, and the pool that holds each.
pub type Fishway { pub readonly ladder: Ladder, pub readonly pools: List<Pool> }
  // There's a pool at each of the ladder's levels between the river's and the lake's.
  claim @pools.size == @ladder.pool_count() and climbs_in_order(@pools, @ladder)

// Each pool is at the next level up, and shares a wall with the one before it.
spec fn climbs_in_order(pools: [Pool], ladder: Ladder) -> Bool {
  pools.size < ladder.levels.size
    and (every i in 0..pools.size { pools[i].level == ladder.levels[i + 1] })
    and (every i in 1..pools.size { are_neighbors(pools[i - 1], pools[i]) })
}

spec fn are_neighbors(a: Pool, b: Pool) -> Bool {
  (a.z == b.z and (a.x - b.x).abs() == pool_width) or (a.x == b.x and (a.z - b.z).abs() == 1)
}

// Whether the ladder is the right one for this water and this salmon.
pub spec fn Fishway.suits(self, shape: Shape, leap: Leap) -> Bool {
  @ladder.leap == leap
    and @ladder.levels.first() == shape.river_level
    and @ladder.levels.last() == shape.lake_level
}

// Whether the plan has a ladder that takes up these pools, and leads to its first part, the lake.
pub spec fn Fishway.is_built_in(self, plan: Plan) -> Bool {
  any conduit in plan.conduits {
    conduit.medium == :ladder
      and conduit.to == 0
      and spans(@pools, plan.parts[conduit.from].block)
      and takes_up(conduit, @pools)
  }
}

spec fn takes_up(conduit: Conduit, pools: [Pool]) -> Bool {
  every pool in pools {
    every cell: Cell {
      if pool.reaches(cell) { conduit.fills(cell) }
    }
  }
}

// Whether any of the pool's water, or of the air above it, is in this cell.
spec fn Pool.reaches(self, cell: Cell) -> Bool {
  bottom = cell.y * cell_centimeters
  @x <= cell.x < @x + pool_width
    and cell.z == @z
    and cell.y >= 0
    and @level - pool_depth < bottom + cell_centimeters
    and bottom <= @level + headroom
}

// Whether the first pool is against this block's upstream wall, and the last is at the dam's face.
spec fn spans(pools: [Pool], start: Block) -> Bool {
  pools.size > 0
    and pools[0].x + pool_width == start.x
    and pools[0].z == start.z
    and pools[pools.size - 1].x == face
}

pub fn Pool.block(self) -> Block {
  claim every cell: Cell {
    if @reaches(cell) { result.has(cell) }
  }

  (bottom, top) = (row_of(@level - pool_depth), row_of(@level + headroom))
  Block { x: @x, y: bottom, z: @z, width: pool_width, height: top - bottom + 1 }
}

pub fn add_fishway(edit works: Works, edit rng: Rng, leap: Leap) -> Fishway {
  require works.plan.parts.first()?.kind == :lake
  claim works.builds_on(old works)
  claim if succeeds {
    result.suits(works.shape, leap) and result.is_built_in(works.plan)
  }

  (lake, river) = (works.plan.first_of(:lake), works.plan.first_of(:river))
  z = works.shape.slice_of(:ladder)
  mouth = Cell { x: works.shape.toe - 1, y: row_of(works.shape.river_level), z }
  room = Block { x: mouth.x - 6, y: mouth.y - 1, z, width: 5, height: 3 }
  window = works.place(:counting_window, room)
  works.lay(Conduit {
    medium: :fish_entrance,
    from: river,
    to: window,
    path: [mouth, mouth.moved(x: -1)],
  })

  fishway = fit_pools(works, edit rng, leap, room)
  works.lay(conduit_through(fishway.pools, from: window, to: lake))
  fishway
}

fn conduit_through(pools: [Pool], from: Int, to: Int) -> Conduit {
  claim result.medium == :ladder and result.from == from and result.to == to
  claim takes_up(result, pools)

  path = path_through(pools.flat_map(swim_across))
  margin = pools.flat_map(pool => pool.block().cells()).filter(cell => not path.has(cell))
  Conduit { medium: :ladder, from, to, path, margin }
}

fn swim_across(pool: Pool) -> List<Cell> {
  upstream = Cell { x: pool.x, y: row_of(pool.level), z: pool.z }
  downstream = upstream.moved(x: pool_width - 1)
  if pool.heads_upstream { [downstream, upstream] } else { [upstream, downstream] }
}

fn fit_pools(works: Works, edit rng: Rng, leap: Leap, start: Block) -> Fishway {
  require start.x >= face + shortest_flight * pool_width and (start.x - face) % pool_width == 0
  claim if succeeds {
    result.suits(works.shape, leap) and spans(result.pools, start)
  }

  (river, lake) = (works.shape.river_level, works.shape.lake_level)
  straight = (start.x - face) / pool_width

  // Each pool that heads away from the lake needs another to win the ground back.
  backward = max(shortest_flight, (fewest_pools(lake - river, leap) - straight).ceil_div(2))
  ladder = Ladder(river, lake, leap, wanted_pools: straight + 2 * backward)
  bend_count = backward.ceil_div(longest_bend)
  for _ in 0..40 {
    climbs = share_out(edit rng, straight + backward, bend_count + 1)
    pools = lay_out(ladder, start, climbs, share_out(edit rng, backward, bend_count))
    if pools.all(pool => pool.block().cells().all(cell => works.is_solid(cell))) {
      return Fishway { ladder, pools }
    }
  }

  fail NoRoom {}
}

fn share_out(edit rng: Rng, pools: Int, flight_count: Int) -> List<Int> {
  require flight_count > 0 and pools >= flight_count * shortest_flight
  claim result.size == flight_count and result.sum() == pools
  claim every flight in result { flight >= shortest_flight }

  var flights = List.filled(flight_count, shortest_flight)
  for shared in flight_count * shortest_flight..pools {
    invariant flights.sum() == shared

    flights[rng.below(flight_count)] += 1
  }

  flights
}

// Each climb but the last is followed by a bend, which starts right behind the climb's last pool.
fn lay_out(ladder: Ladder, start: Block, climbs: [Int], bends: [Int]) -> List<Pool> {
  require climbs.size == bends.size + 1 and climbs.all(n => n > 0) and bends.all(n => n > 0)
  claim result.size == climbs.sum() + bends.sum() and climbs_in_order(result, ladder)
  claim result.size > 0 and result[0].x + pool_width == start.x and result[0].z == start.z
  claim result[result.size - 1].x == start.x - pool_width * (climbs.sum() - bends.sum())

  var pools = List<Pool>(), x: Int = start.x
  for flight, climb in climbs {
    invariant pools.size == climbs[..flight].sum() + bends[..min(flight, bends.size)].sum()
    invariant x
      == start.x - pool_width * (climbs[..flight].sum() - bends[..min(flight, bends.size)].sum())
    invariant is_laid_up_to(pools, ladder, start, x, flight < climbs.size)

    spec first = pools.size
    spec first_x = x
    for laid in 0..climb {
      invariant is_laid_up_to(pools, ladder, start, x, laid == 0)

      x -= pool_width
      pools.push(Pool { x, z: start.z, level: ladder.levels[pools.size + 1], heads_upstream: true })
    }

    for laid in 0..(bends.get(flight) else 0) {
      invariant pools.size == first + climb + laid and x == first_x - pool_width * (climb - laid)
      invariant is_laid_up_to(pools, ladder, start, x, laid > 0)

      level = ladder.levels[pools.size + 1]
      pools.push(Pool { x, z: start.z + 1, level, heads_upstream: false })
      x += pool_width
    }
  }

  pools
}

// What's true of the pools so far. x is the last one's upstream wall, or in a bend, its other wall.
spec fn is_laid_up_to(
  pools: [Pool],
  ladder: Ladder,
  start: Block,
  x: Int,
  is_in_bend: Bool,
) -> Bool {
  last = pools.last() else return x == start.x
  climbs_in_order(pools, ladder)
    and pools[0].x + pool_width == start.x
    and pools[0].z == start.z
    and (if is_in_bend {
      last.z == start.z + 1 and last.x + pool_width == x
    } else {
      last.z == start.z and last.x == x
    })
}
