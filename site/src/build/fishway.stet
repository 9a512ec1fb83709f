// Folds the fish ladder into the concrete. It climbs toward the lake in one slice, and doubles back
// in the slice behind as often as it must to fit all its pools in.
import random { Rng }
import ../rules/grid { Block, Cell }
import ../rules/ladder { Ladder, Leap, fewest_pools }
import ../rules/plan { Conduit }
import ./shape { face, row_of }
import ./works { NoRoom, Works, path_through }

pub const pool_width = 2

// These are in centimeters below and above a pool's surface.
pub const pool_depth = 110
pub const headroom = 230

// With fewer pools than this in a flight, the next but one would scrape its ceiling.
const shortest_flight = 4
const longest_bend = 7

pub data Pool { x: Int, z: Int, level: Int, heads_upstream: Bool }
pub data Fishway { ladder: Ladder, pools: List<Pool> }

pub fn Pool.block(self) -> Block {
  (bottom, top) = (row_of(@level - pool_depth), row_of(@level + headroom))
  Block { x: @x, y: bottom, z: @z, width: pool_width, height: top - bottom + 1 }
}

pub fn add_fishway(edit works: Works, edit rng: Rng, leap: Leap) -> Fishway {
  (lake, river) = (works.plan.first_of(:lake), works.plan.first_of(:river))
  z = works.shape.slice_of(:ladder)
  mouth = Cell { x: works.shape.toe - 1, y: row_of(works.shape.river_level), z }
  room = Block { x: mouth.x - 6, y: mouth.y - 1, z, width: 5, height: 3 }
  window = works.place(:counting_window, room)
  works.lay(Conduit {
    medium: :fishway,
    from: river,
    to: window,
    path: [mouth, mouth.moved(x: -1)],
  })

  fishway = fit_pools(works, edit rng, leap, room)
  path = path_through(fishway.pools.flat_map(swim_across))
  margin = fishway.pools.flat_map(pool => pool.block().cells()).filter(cell => not path.has(cell))
  works.lay(Conduit { medium: :ladder, from: window, to: lake, path, margin })
  fishway
}

fn swim_across(pool: Pool) -> List<Cell> {
  upstream = Cell { x: pool.x, y: row_of(pool.level), z: pool.z }
  downstream = upstream.moved(x: pool_width - 1)
  if pool.heads_upstream { [downstream, upstream] } else { [upstream, downstream] }
}

fn fit_pools(works: Works, edit rng: Rng, leap: Leap, start: Block) -> Fishway {
  (river, lake) = (works.shape.river_level, works.shape.lake_level)
  straight = (start.x - face) / pool_width

  // Each pool that heads away from the lake needs another to win the ground back.
  backward = max(shortest_flight, (fewest_pools(lake - river, leap) - straight).ceil_div(2))
  ladder = Ladder(river, lake, leap, wanted_pools: straight + 2 * backward)
  bend_count = backward.ceil_div(longest_bend)
  for _ in 0..40 {
    climbs = share_out(edit rng, straight + backward, bend_count + 1)
    pools = lay_out(ladder, start, climbs, share_out(edit rng, backward, bend_count))
    if pools.all(pool => pool.block().cells().all(cell => works.is_solid(cell))) {
      return Fishway { ladder, pools }
    }
  }

  fail NoRoom {}
}

fn share_out(edit rng: Rng, pools: Int, flight_count: Int) -> List<Int> {
  var flights = List.filled(flight_count, shortest_flight)
  for _ in flight_count * shortest_flight..pools { flights[rng.below(flight_count)] += 1 }

  flights
}

// Each climb but the last is followed by a bend, which starts right behind the climb's last pool.
fn lay_out(ladder: Ladder, start: Block, climbs: [Int], bends: [Int]) -> List<Pool> {
  var pools = List<Pool>(), x: Int = start.x
  for flight, climb in climbs {
    for _ in 0..climb {
      x -= pool_width
      pools.push(Pool { x, z: start.z, level: ladder.levels[pools.size + 1], heads_upstream: true })
    }

    for _ in 0..(bends.get(flight) else 0) {
      level = ladder.levels[pools.size + 1]
      pools.push(Pool { x, z: start.z + 1, level, heads_upstream: false })
      x += pool_width
    }
  }

  pools
}
