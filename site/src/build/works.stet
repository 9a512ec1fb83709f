// The building site: a plan that's being drawn up, and a quick map of the concrete that's left.
import ../rules/catalog { Kind }
import ../rules/grid { Block, Cell }
import ../rules/plan { Conduit, Part, Plan }
import ./shape { Shape }

// The builder has painted itself into a corner, and has to start again.
pub data NoRoom {}

// A `wall` is concrete that's right beside a part.
type Ground = hollow | wall | mass

pub type Works { pub readonly shape: Shape, pub readonly plan: Plan, ground: List<Ground> }

// Whether things have only been added since then.
pub spec fn Works.builds_on(self, earlier: Works) -> Bool {
  @shape == earlier.shape
    and earlier.plan.parts.is_prefix_of(@plan.parts)
    and earlier.plan.conduits.is_prefix_of(@plan.conduits)
}

pub fn Works.new(shape: Shape) -> Works {
  whole = Block {
    x: 0,
    y: 0,
    z: 0,
    width: shape.toe,
    height: shape.crest,
    depth: shape.slices.size,
  }

  ground =
    whole.cells().map(cell => if shape.is_concrete(cell) { Ground.mass } else { Ground.hollow })
  Works { shape, plan: Plan(), ground }
}

pub fn Works.place(edit self, kind: Kind, block: Block) -> ignorable Int {
  claim @builds_on(old self) and @plan.conduits == old @plan.conduits
  claim if succeeds {
    result == old @plan.parts.size and @plan.parts == old @plan.parts + [Part { kind, block }]
  }

  part = @plan.place(Part { kind, block })
  @mark(block.with_walls().cells(), :wall)
  @mark(block.cells(), :hollow)
  part
}

pub fn Works.lay(edit self, conduit: Conduit) {
  claim @builds_on(old self) and @plan.parts == old @plan.parts
  claim if succeeds { @plan.conduits == old @plan.conduits + [conduit] }

  @plan.lay(conduit)
  @mark(conduit.cells(), :hollow)
}

fn Works.mark(edit self, cells: [Cell], ground: Ground) {
  for cell in cells {
    if @is_solid(cell) { @ground[@index_of(cell)] = ground }
  }
}

pub fn Works.is_solid(self, cell: Cell) -> Bool {
  @shape.is_concrete(cell) and @ground[@index_of(cell)] != :hollow
}

pub fn Works.is_wall(self, cell: Cell) -> Bool {
  @shape.is_concrete(cell) and @ground[@index_of(cell)] == :wall
}

pub fn Works.cell_count(self) -> Int { @ground.size }

// Gives each cell of the concrete its own number below `cell_count`.
pub fn Works.index_of(self, cell: Cell) -> Int {
  (cell.z * @shape.crest + cell.y) * @shape.toe + cell.x
}

// Returns a path through these corners. Where it has to move both along and up or down, it takes
// turns, which makes a slope.
pub fn path_through(corners: [Cell]) -> List<Cell> {
  var path: List<Cell> = [corners[0]], at = corners[0]
  for corner in corners {
    while at != corner {
      if at.x != corner.x {
        at.x += toward(at.x, corner.x)
        path.push(at)
      }

      if at.y != corner.y {
        at.y += toward(at.y, corner.y)
        path.push(at)
      }

      if at.z != corner.z {
        at.z += toward(at.z, corner.z)
        path.push(at)
      }
    }
  }

  path
}

fn toward(from: Int, to: Int) -> Int {
  if to > from { 1 } else { -1 }
}
