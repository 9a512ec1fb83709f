import ../rules/grid { Cell }
import ./projection { cell_size }

fn cell_at(point: Point, z: Int) -> Cell {
  x = (point.x / cell_size).floor().to_int_clamped(-99, 99)
  Cell { x, y: (-point.y / cell_size).floor().to_int_clamped(-99, 99), z }
}

// The samples are at odd shares of each stretch, so that none is on the line between two cells.
fn cells_under(run: Run) -> List<Cell> {
  var cells = run.holes.map(hole => cell_at(hole.point, run.z))
  for i in 1..run.points.size {
    for sample in 1..101 {
      cells.push(cell_at(run.points[i - 1].toward(run.points[i], F64(sample) / 101.0), run.z))
    }
  }

  cells
}

test "a conduit is drawn through every cell of its path, and through no other" {
  dam = Dam(each(1, 2, 3))
  for id, conduit in dam.plan.conduits {
    drawn = Set.of(runs_of(dam, id).flat_map(cells_under))
    if conduit.medium != :ladder { expect drawn == Set.of(conduit.path) }
  }
}

test "where a conduit changes slices, the hole in the nearer one leads back" {
  dam = Dam(1)
  for id in 0..dam.plan.conduits.size {
    runs = runs_of(dam, id)
    for i in 1..runs.size {
      expect runs[i - 1].holes.last()?.leads_back == (runs[i].z == runs[i - 1].z + 1)
      expect runs[i].holes[0].leads_back == (runs[i].z == runs[i - 1].z - 1)
    }
  }
}
