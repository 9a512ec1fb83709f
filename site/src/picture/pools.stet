// One flight of the fish ladder, with each pool's water at its true height.
import ../build/dam { Dam }
import ../build/fishway { Pool, headroom, pool_depth, pool_width }
import ./course { Run, in_pool }
import ./figures { Fish }
import ./projection { level_y, move_to, units }

pub view Flight(dam: Dam, run: Run) {
  pools = dam.fishway.pools.filter(pool => run.points.has(in_pool(pool).point))
  cave = pools.map(cave_round).join("")

  // Filling over the outline leaves only its outer edge, so the pools make one cave.
  <path d={cave} stroke-width="3"/>
  <path d={cave} fill="#fdeae4" stroke="#fdeae4" stroke-width="0.4"/>
  for i, hole in run.holes key i {
    <path
      transform={move_to(hole.point)}
      d="M-10 0V-14a10 10 0 0 1 20 0V0"
      fill={if hole.leads_back { "#6b4d4a" } else { "white" }}
      stroke-dasharray={if not hole.leads_back { "2 2" }}
    />
  }
  for pool in pools key pool.level { <Water pool={pool}/> }
  for i, pool in pools key pool.level {
    if i % 2 == 0 and i + 1 < pools.size {
      <g transform={facing_uphill(pool)}>
        <g class="leaping" style.animation-delay="{-F64(pool.level) / 130.0}s">
          <Fish x={0.0} y={0.0} size={0.95}/>
        </g>
      </g>
    }
  }
}

fn cave_round(pool: Pool) -> Text {
  (top, bottom) = (level_y(pool.level + headroom), level_y(pool.level - pool_depth))
  "M{units(pool.x)} {top}h{units(pool_width)}V{bottom}H{units(pool.x)}Z"
}

// Puts the origin in the middle of the pool's surface, with the next pool up on the right.
fn facing_uphill(pool: Pool) -> Text {
  flip = if pool.heads_upstream { -1 } else { 1 }
  "translate({in_pool(pool).point.x} {level_y(pool.level)}) scale({flip} 1)"
}

view Water(pool: Pool) {
  <rect
    data-pool={pool.level}
    x={units(pool.x)}
    y={level_y(pool.level)}
    width={units(pool_width)}
    height={-level_y(pool_depth)}
    fill="#62b9e3"
    stroke="none"
  />
  <g transform={facing_uphill(pool)}>
    <path d="M-20 11V2h3v9" fill="#b5ac99"/>
    <path class="flecks" d="M19-9Q15-8 14 1" fill="none" stroke="#a5ddf5" stroke-width="3"/>
    <path d="M10 0h8" stroke="white" stroke-width="2.5"/>
  </g>
}
