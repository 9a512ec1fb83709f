// The outline of the concrete, which is the same in every slice, and the water on each side.
//
//            face  shoulder
//    ~~~~~~~~ |‾‾‾‾\           crest
//      lake   |     \______    deck
//             |     foot   | ~~~~~~~
//             |____________|  river
//                         toe
import random { Rng }
import ../rules/grid { Cell, cell_centimeters }
import ../rules/ladder { Height }

pub const valley_width = 54
pub const face = 8
pub const deck = 12

// Rooms stand on these rows, so that the galleries between them can run level.
pub const floors: List<Int> = [2, 6, 10, 14, 18]

// The main thing in a slice. The fish ladder zigzags between two of them.
pub table Role | title: Str {
  turbine      | "Turbine"
  ladder       | "Ladder"
  ladder_bends | "Bends"
  elevator     | "Elevator"
  spillway     | "Spillway"
}

pub data Shape {
  crest: Int,
  shoulder: Int,
  toe: Int,
  lake_level: Height,
  river_level: Height,
  slices: List<Role>,
}

pub fn Shape.new(edit rng: Rng) -> Shape {
  crest = 22 + rng.below(3)
  Shape {
    crest,
    shoulder: face + 11 + rng.below(3),
    toe: face + 35 + 2 * rng.below(2),
    lake_level: (crest - 2) * cell_centimeters + 100 + 10 * rng.below(8),
    river_level: 4 * cell_centimeters + 80 + 10 * rng.below(8),
    slices: choose_slices(edit rng),
  }
}

// A turbine is always in front, since that's the picture that everyone knows a dam by.
fn choose_slices(edit rng: Rng) -> List<Role> {
  var middle: List<List<Role>> = [[:ladder, :ladder_bends], [:elevator], [:spillway]]
  if rng.chance(0.5) { middle.push([:turbine]) }
  rng.shuffle(edit middle)

  var slices: List<Role> = [:turbine]
  for group in middle { slices.extend(group) }
  slices.push(:turbine)
  slices
}

pub fn Shape.foot(self) -> Int { @shoulder + @crest - deck }

pub fn Shape.slice_of(self, role: Role) -> Int {
  @slices.find(role) else panic("every dam has a slice for each role")
}

// Whether the whole cell is within the outline.
pub fn Shape.is_concrete(self, cell: Cell) -> Bool {
  top = (@crest + @shoulder - cell.x - 1).clamp(deck, @crest)
  face <= cell.x < @toe and 0 <= cell.y < top and 0 <= cell.z < @slices.size
}

pub fn row_of(level: Int) -> Int { level / cell_centimeters }
