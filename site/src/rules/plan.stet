// The plan of a dam: its parts, and the conduits between them. The builder only proposes. Nothing
// gets into a Plan except through `place` and `lay`, which refuse whatever would break its rules.
import ./catalog { Kind, Medium, can_join, is_origin }
import ./gravity { can_enter, can_leave, ceiling_for, may_climb, obeys_gravity }
import ./grid { Block, Cell }

pub data Part { kind: Kind, block: Block }

// `from` and `to` are positions in the plan's parts. `path` runs from one to the other, and
// `margin` has the other cells that a wide conduit fills, such as the air above a pool.
pub data Conduit { medium: Medium, from: Int, to: Int, path: List<Cell>, margin: List<Cell> = [] }

// Anything that can be tapped, by its position in the plan.
pub type Thing = part(Int) | conduit(Int)

pub type Refusal = taken | empty | broken | mismatched | unfed | doubled | adrift | uphill

pub type Plan {
  pub readonly parts: List<Part> = [],
  pub readonly conduits: List<Conduit> = [],
  conduit_cells: Set<Cell> = Set(),
}
  // Every conduit runs unbroken from a part that gives what it carries to one that takes it.
  claim every conduit in @conduits {
    has_real_ends(conduit, @parts) and has_no_gap(conduit, @parts)
  }
  // No conduit has a cell twice, or claims one that's away from its path.
  claim every conduit in @conduits { has_no_repeat(conduit.cells()) and has_snug_margin(conduit) }
  // No water climbs unless it's pushed.
  claim every conduit in @conduits { obeys_gravity(conduit, @parts) }
  // Every part fills at least one cell.
  claim every part in @parts { has_volume(part.block) }
  // Nothing comes from nowhere. Each supply was laid earlier, so there's no circle of them either.
  claim every i in 0..@conduits.size {
    @conduits[i].starts_at_origin(@parts) or (any j in 0..i { @conduits[j].feeds(@conduits[i]) })
  }
  // No two things share a cell, whether they're parts, conduits or one of each.
  claim every i in 0..@parts.size {
    every j in 0..i { @parts[i].block.is_clear_of(@parts[j].block) }
  }
  claim every i in 0..@conduits.size {
    every j in 0..i {
      every cell in @conduits[i].cells() { not @conduits[j].cells().has(cell) }
    }
  }
  claim every conduit in @conduits {
    every cell in conduit.cells() {
      every part in @parts { not part.block.has(cell) }
    }
  }
  // `conduit_cells` has just the conduits' cells, so it never keeps anything out of a free one.
  claim every conduit in @conduits {
    every cell: Cell {
      if conduit.fills(cell) { @conduit_cells.has(cell) }
    }
  }
  claim every cell in @conduit_cells {
    any conduit in @conduits { conduit.fills(cell) }
  }

spec fn has_real_ends(conduit: Conduit, parts: [Part]) -> Bool {
  source = parts.get(conduit.from) else return false
  destination = parts.get(conduit.to) else return false
  conduit.from != conduit.to and can_join(conduit.medium, source.kind, destination.kind)
}

spec fn has_no_gap(conduit: Conduit, parts: [Part]) -> Bool {
  first = conduit.path.first() else return false
  last = conduit.path.last() else return false
  parts[conduit.from].block.touches(first)
    and parts[conduit.to].block.touches(last)
    and (every i in 1..conduit.path.size { conduit.path[i - 1].touches(conduit.path[i]) })
}

spec fn has_no_repeat(cells: [Cell]) -> Bool {
  every i in 0..cells.size {
    every j in 0..i { cells[i] != cells[j] }
  }
}

// Each cell of the margin touches the path, or touches another of the margin's that does.
spec fn has_snug_margin(conduit: Conduit) -> Bool {
  every cell in conduit.margin {
    is_beside(cell, conduit.path)
      or (any inner in conduit.margin { inner.touches(cell) and is_beside(inner, conduit.path) })
  }
}

spec fn is_beside(cell: Cell, path: [Cell]) -> Bool {
  any step in path { step.touches(cell) }
}

spec fn has_volume(block: Block) -> Bool {
  block.width >= 1 and block.height >= 1 and block.depth >= 1
}

spec fn Plan.is_taken(self, cell: Cell) -> Bool {
  (any part in @parts { part.block.has(cell) })
    or (any conduit in @conduits { conduit.fills(cell) })
}

pub spec fn Conduit.fills(self, cell: Cell) -> Bool { @path.has(cell) or @margin.has(cell) }

pub fn Plan.new() -> Plan { Plan {} }

// Returns the new part's position.
pub fn Plan.place(edit self, part: Part) -> ignorable Int {
  // A part that fills some cells is never refused if they're free.
  claim succeeds
    == (has_volume(part.block)
      and (every cell: Cell { not (part.block.has(cell) and (old self).is_taken(cell)) }))
  claim if fails { identical(self, old self) } else { @parts == old @parts + [part] }
  claim if succeeds { result == old @parts.size and @conduits == old @conduits }

  if part.block.is_empty() { fail Refusal.empty }
  if not @has_room_for(part.block) { fail Refusal.taken }
  @parts.push(part)
  @parts.size - 1
}

pub fn Plan.lay(edit self, conduit: Conduit) {
  // A sound conduit is never refused.
  claim succeeds
    == (has_real_ends(conduit, @parts)
      and has_no_gap(conduit, @parts)
      and has_no_repeat(conduit.cells())
      and has_snug_margin(conduit)
      and obeys_gravity(conduit, @parts)
      and (conduit.starts_at_origin(@parts)
        or (any supply in old @conduits { supply.feeds(conduit) }))
      and (every cell in conduit.cells() { not (old self).is_taken(cell) }))
  claim if fails { identical(self, old self) } else { @conduits == old @conduits + [conduit] }
  claim @parts == old @parts

  cells = conduit.cells()
  if not conduit.suits(@parts) { fail Refusal.mismatched }
  if not conduit.is_unbroken(@parts) { fail Refusal.broken }
  if not @can_supply(conduit.from, conduit.medium) { fail Refusal.unfed }
  if not cells.all(cell => @is_free(cell)) { fail Refusal.taken }
  if has_repeat(cells) { fail Refusal.doubled }
  if not conduit.is_snug() { fail Refusal.adrift }
  if not @gravity_allows(conduit) { fail Refusal.uphill }

  for cell in cells { @conduit_cells.add(cell) }
  prove every cell: Cell {
    if conduit.fills(cell) or old @conduit_cells.has(cell) { @conduit_cells.has(cell) }
  }

  @conduits.push(conduit)
}

pub fn Plan.is_free(self, cell: Cell) -> Bool {
  claim result == not @is_taken(cell)

  not @conduit_cells.has(cell) and not @parts.any(part => part.block.has(cell))
}

fn Plan.has_room_for(self, block: Block) -> Bool {
  claim if has_volume(block) and not result {
    any cell: Cell { block.has(cell) and @is_taken(cell) }
  }

  for cell in @conduit_cells {
    if block.has(cell) {
      prove @is_taken(cell)
      return false
    }
  }

  prove every part in @parts {
    every cell: Cell {
      if part.block.has(cell) { @is_taken(cell) }
    }
  }

  @parts.all(part => block.is_clear_of(part.block))
}

// Whether the part has anything to send along this medium yet.
pub fn Plan.can_supply(self, part: Int, medium: Medium) -> Bool {
  is_origin(medium.system, @parts[part].kind)
    or @conduits.any(conduit => conduit.to == part and conduit.medium.becomes(medium))
}

fn Plan.gravity_allows(self, conduit: Conduit) -> Bool {
  proved require has_real_ends(conduit, @parts) and not conduit.path.is_empty()
  claim result == obeys_gravity(conduit, @parts)

  (medium, path, from) = (conduit.medium, conduit.path, @parts[conduit.from])
  if ceiling_for(medium, self) is some(top) and conduit.cells().any(cell => cell.y > top) {
    return false
  }

  for i in 1..path.size {
    if path[i].y > path[i - 1].y and not may_climb(medium, from.kind) { return false }
  }

  can_leave(medium, from, path[0]) and can_enter(medium, @parts[conduit.to], path[path.size - 1])
}

// A part's or a conduit's id is its position in the plan. These four return ids, in that order.
pub fn Plan.part_ids(self) -> List<Int> { List.filled_by(@parts.size, id => id) }
pub fn Plan.conduit_ids(self) -> List<Int> { List.filled_by(@conduits.size, id => id) }

pub fn Plan.parts_where(self, is_wanted: fn(Part) -> Bool) -> List<Int> {
  @part_ids().filter(id => is_wanted(@parts[id]))
}

pub fn Plan.conduits_where(self, is_wanted: fn(Conduit) -> Bool) -> List<Int> {
  @conduit_ids().filter(id => is_wanted(@conduits[id]))
}

pub fn Plan.things(self) -> List<Thing> {
  List.filled_by(@parts.size, id => Thing.part(id))
    + List.filled_by(@conduits.size, id => Thing.conduit(id))
}

pub fn Plan.first_of(self, kind: Kind) -> Int {
  @parts.find_where(part => part.kind == kind) else panic("the plan has no {kind.name}")
}

pub fn Conduit.cells(self) -> List<Cell> {
  claim every cell: Cell { result.has(cell) == @fills(cell) }
  claim result.size == @path.size + @margin.size

  @path + @margin
}

pub fn Conduit.feeds(self, next: Conduit) -> Bool {
  // Only a conduit that ends where the next one starts can feed it.
  claim result
    == (next.from == @to
      and (@medium.system == next.medium.system or (@medium, next.medium) is (:penstock, :shaft)))

  @to == next.from and @medium.becomes(next.medium)
}

fn Conduit.suits(self, parts: [Part]) -> Bool {
  0 <= @from < parts.size
    and 0 <= @to < parts.size
    and @from != @to
    and can_join(@medium, parts[@from].kind, parts[@to].kind)
}

fn Conduit.is_unbroken(self, parts: [Part]) -> Bool {
  proved require has_real_ends(self, parts)
  claim result == has_no_gap(self, parts)

  if @path.is_empty() { return false }
  for i in 1..@path.size {
    if not @path[i - 1].touches(@path[i]) { return false }
  }

  parts[@from].block.touches(@path[0]) and parts[@to].block.touches(@path[@path.size - 1])
}

fn Conduit.is_snug(self) -> Bool {
  claim result == has_snug_margin(self)

  inner = @margin.filter(cell => @path.any(step => step.touches(cell)))
  @margin.all(cell => inner.has(cell) or inner.any(other => other.touches(cell)))
}

fn has_repeat(cells: [Cell]) -> Bool {
  claim result == not has_no_repeat(cells)

  for i, cell in cells {
    if cells[..i].has(cell) { return true }
  }

  false
}

spec fn Conduit.starts_at_origin(self, parts: [Part]) -> Bool {
  is_origin(@medium.system, parts[@from].kind)
}
