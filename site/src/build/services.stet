// Joins the parts up. Galleries go first, since they can only meet a room at its doors.
import ../rules/catalog { Kind, Medium }
import ../rules/gravity { can_enter, can_leave, ceiling_for, may_climb }
import ../rules/grid { Block, Cell }
import ../rules/plan { Conduit, Part }
import ./shape { deck, floors, valley_width }
import ./tunneler { Limits, Prices, dig }
import ./works { NoRoom, Works, path_through }

// People would rather walk than climb. Pipes and wires stay in one slice if they can, to be seen.
table prices_for(medium: Medium) -> Prices {
  :passage => Prices { along: 2, up: 5, back: 9, turn: 4 }
  else     => Prices { along: 2, up: 2, back: 12, turn: 5 }
}

// Every part of the first kind is joined to every part of the second. Supplies come first, and so
// do the drip galleries' drains, which have only the bottom three rows to run in.
const supplies: List<(Medium, Kind, Kind)> = [
  (:drain, :seep_gallery, :pump_room),
  (:fish_slide, :lake, :fish_screen),
  (:cable, :transformer, :pylon),
  (:fish_slide, :fish_screen, :river),
  (:fish_slide, :hatchery, :river),
  (:water_pipe, :lake, :hatchery),
  (:water_pipe, :lake, :filter),
  (:water_pipe, :filter, :canteen),
  (:water_pipe, :filter, :washroom),
  (:water_pipe, :filter, :laboratory),
  (:drain, :canteen, :sewage_tank),
  (:drain, :washroom, :sewage_tank),
  (:drain, :laboratory, :sewage_tank),
  (:drain, :sewage_tank, :pump_room),
  (:drain, :pump_room, :river),
]

pub fn add_services(edit works: Works) {
  claim works.builds_on(old works)

  dig_galleries(edit works)

  // The back turbine powers the dam itself, which keeps the front one's route simple to read.
  transformers = works.plan.parts_where(part => part.kind == :transformer)
  connect(
    edit works,
    :cable,
    transformers[transformers.size - 1],
    works.plan.first_of(:switch_room),
  )

  back = works.shape.slices.size - 1
  pylon =
    works.place(:pylon, Block { x: works.shape.toe - 4, y: deck, z: back, width: 3, height: 9 })
  for (medium, source, destination) in supplies {
    for from in works.plan.parts_where(part => part.kind == source) {
      for to in works.plan.parts_where(part => part.kind == destination) {
        connect(edit works, medium, from, to)
      }
    }
  }

  add_town(edit works, pylon)
  add_wiring(edit works)
}

// Digs from wherever people can already go to the nearest room that they can't, until none is left.
fn dig_galleries(edit works: Works) {
  rooms = works.plan.parts_where(part => part.kind.access != :sealed)
  loop {
    cut_off = rooms.filter(room => not works.plan.can_supply(room, :passage))
    if cut_off.is_empty() { return }

    open =
      rooms.filter(room => not cut_off.has(room) and works.plan.parts[room].kind.access == :through)
    works.lay(nearest_link(works, :passage, open, cut_off))
  }
}

fn add_town(edit works: Works, pylon: Int) {
  tower = copy works.plan.parts[pylon].block
  arm = Cell { x: tower.x + tower.width, y: tower.y + tower.height - 2, z: tower.z }
  town_x = valley_width - 6
  town = works.place(:town, Block { x: town_x, y: arm.y - 5, z: arm.z, width: 6, height: 6 })
  works.lay(Conduit {
    medium: :power_line,
    from: pylon,
    to: town,
    path: path_through([arm, Cell { ..arm, x: town_x - 1 }]),
  })
}

// The dam runs on its own power, which goes from the switch room to a fuse box in each slice.
fn add_wiring(edit works: Works) {
  switch_room = works.plan.first_of(:switch_room)
  for fuse_box in works.plan.parts_where(part => part.kind == :fuse_box) {
    connect(edit works, :wire, switch_room, fuse_box)
    z = works.plan.parts[fuse_box].block.z
    for user in works.plan.parts_where(part => part.block.z == z and part.kind.needs_power) {
      if user != fuse_box { connect(edit works, :wire, fuse_box, user) }
    }
  }
}

fn connect(edit works: Works, medium: Medium, from: Int, to: Int) {
  works.lay(nearest_link(works, medium, [from], [to]))
}

// Returns the cheapest conduit from any of the sources to any of the destinations.
fn nearest_link(works: Works, medium: Medium, sources: [Int], destinations: [Int]) -> Conduit {
  starts = openings_of(works, medium, sources, (part, cell) => can_leave(medium, part, cell))
  goals = openings_of(works, medium, destinations, (part, cell) => can_enter(medium, part, cell))
  limits = Limits {
    may_climb: sources.all(id => may_climb(medium, works.plan.parts[id].kind)),
    ceiling: ceiling_for(medium, works.plan),
  }

  path = dig(works, starts.keys(), goals.keys(), prices_for(medium), limits) else fail NoRoom {}
  from = starts.get(path[0]) else panic("a tunnel begins at a start")
  to = goals.get(path[path.size - 1]) else panic("a tunnel ends at a goal")
  Conduit { medium, from, to, path }
}

// Maps each cell where this medium could meet one of the parts to that part.
fn openings_of(
  works: Works,
  medium: Medium,
  parts: [Int],
  suits: fn(Part, Cell) -> Bool,
) -> Map<Cell, Int> {
  var openings = Map<Cell, Int>()
  for id in parts {
    part = works.plan.parts[id]
    cells = if medium == :passage { doors(part) } else { sides(part.block) }
    for cell in cells.filter(cell => suits(part, cell)) { openings[cell] = id }
  }

  openings
}

// A room has a door at each end of its floor, and an elevator has a pair at every floor.
fn doors(part: Part) -> List<Cell> {
  rows: List<Int> = if part.kind == :elevator { floors } else { [part.block.y] }
  sides(part.block).filter(cell => rows.has(cell.y) and cell.y < part.block.y + part.block.height)
}

fn sides(block: Block) -> List<Cell> {
  block.with_walls().cells().filter(cell => block.touches(cell))
}
