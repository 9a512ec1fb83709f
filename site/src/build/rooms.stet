// Fits the elevators, the rooms and the fuse boxes into what the big works have left.
import random { Rng }
import ../rules/catalog { Kind }
import ../rules/grid { Block, Cell }
import ../rules/plan { Conduit }
import ./shape { face, floors }
import ./works { NoRoom, Works }

const room_width = 5
const room_height = 3

// Those that are fussy about their floor come first.
const wanted_rooms: List<Kind> = [
  :pump_room, :sewage_tank, :seep_gallery, :seep_gallery, :control_room, :canteen, :washroom,
  :washroom, :hatchery, :laboratory, :switch_room, :filter, :workshop, :museum, :bunk_room,
  :plumb_room, :storeroom,
]

const spare_rooms: List<Kind> = [
  :storeroom, :workshop, :plumb_room, :bunk_room, :seep_gallery, :storeroom,
]

// Whatever collects drains is at the bottom, and whatever drains into it is higher up.
fn floors_for(kind: Kind) -> List<Int> {
  match kind {
    // The drains that end here can't climb over each other, so they're given a row to pass under.
    :pump_room => [floors[0] - 1]
    :sewage_tank | :seep_gallery => [floors[0]]
    :canteen | :washroom | :laboratory | :hatchery | :control_room => floors[1..]
    else => floors
  }
}

pub fn add_rooms(edit works: Works, edit rng: Rng) {
  claim works.builds_on(old works)

  screen = Block { x: face + 1, y: works.shape.crest - 4, z: 0, width: 3, height: 3 }
  works.place(:fish_screen, screen)
  add_elevator(edit works, face + 3 + rng.below(5), works.shape.slice_of(:elevator), floors[0])

  // The one in the front slice has to stop above the penstock.
  add_elevator(edit works, works.shape.shoulder - 4, 0, floors[3])

  for z in 0..works.shape.slices.size { add_fuse_box(edit works, edit rng, z) }

  spares = spare_rooms[..3 * (works.shape.slices.size - 5)]
  for kind in wanted_rooms + spares { add_room(edit works, edit rng, kind) }
}

fn add_elevator(edit works: Works, x: Int, z: Int, bottom: Int) {
  crest = works.shape.crest
  entrance = works.place(:entrance, Block { x: x - 1, y: crest, z, width: 4, height: 3 })
  elevator = works.place(:elevator, Block { x, y: bottom, z, width: 2, height: crest - 1 - bottom })
  works.lay(Conduit {
    medium: :passage,
    from: entrance,
    to: elevator,
    path: [Cell { x, y: crest - 1, z }],
  })
}

// The room goes in the emptiest slice that has none like it, so that every slice is worth a look.
fn add_room(edit works: Works, edit rng: Rng, kind: Kind) {
  var slices = List.filled_by(works.shape.slices.size, z => z)
  rng.shuffle(edit slices)
  slices.sort_by(z => {
    kinds = works.plan.parts.filter(part => part.block.z == z).map(part => part.kind)
    (kinds.has(kind), kinds.count(other => wanted_rooms.has(other)))
  })

  for z in slices {
    spots = spots_for(works, kind, z, room_width, room_height)
    if rng.choice(spots) is some(spot) {
      works.place(kind, spot)
      return
    }
  }

  fail NoRoom {}
}

fn add_fuse_box(edit works: Works, edit rng: Rng, z: Int) {
  spot = rng.choice(spots_for(works, :fuse_box, z, 3, 3)) else fail NoRoom {}
  works.place(:fuse_box, spot)
}

// Returns each place on this kind's floors that has solid concrete all round it.
fn spots_for(works: Works, kind: Kind, z: Int, width: Int, height: Int) -> List<Block> {
  var spots = List<Block>()
  for y in floors_for(kind) {
    for x in face + 2..works.shape.toe - width {
      spot = Block { x, y, z, width, height }
      if spot.with_walls().cells().all(cell => works.is_solid(cell)) { spots.push(spot) }
    }
  }

  spots
}
