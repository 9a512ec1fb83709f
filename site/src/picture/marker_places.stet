// The search for where each of a caption's numbers goes: on its own part, where that shows, and
// clear of the other numbers.
import ../rules/plan { Part, Plan, Thing }
import ./course { spot_of }
import ./geometry { Area, Point }
import ./layers { layer_of, rank_of }
import ./projection { area_of, setback }

pub const radius = 12.0
pub const rim = 2.0

// How far across a part, and how far down it, its number usually goes.
const shares = [0.0, 1.0, 0.5, 0.25, 0.75]

// Where one part's number may go. Its neighbors are the picked part and the other numbered ones,
// and its covers are those of them that are painted over it.
data Site { id: Int, area: Area, usual: List<Point>, neighbors: List<Area>, covers: List<Area> }

// Parts in different slices can line up. The one that shows least chooses first, and a number that
// has to go on a covered spot waits until the rest have theirs.
pub fn places_for(plan: Plan, picked: Thing, parts: [Int], front: Int) -> List<Point> {
  sites = parts
    .map(id => site_of(plan, id, picked, parts, front))
    .sorted_by(site => site.usual.count(point => is_outside(point, site.covers)))

  var places = Map<Int, Point>()
  for must_show in [true, false] {
    for site in sites {
      if places.has(site.id) { continue }
      barred: List<Area> = if must_show { site.covers } else { [] }
      if site.best_place(barred, places.values()) is some(place) { places[site.id] = place }
    }
  }

  parts.map(id => places.get(id) else panic("every part has room for its number"))
}

fn site_of(plan: Plan, id: Int, picked: Thing, parts: [Int], front: Int) -> Site {
  part = plan.parts[id]
  rank = rank_of(plan, id, picked, parts)
  var neighbors = List<Area>(), covers = List<Area>()
  for other_id, other in plan.parts {
    if other_id == id or layer_of(plan, other_id, picked, parts) is not :near | :picked { continue }

    area = area_in_picture(other, front)
    neighbors.push(area)
    if rank_of(plan, other_id, picked, parts) > rank { covers.push(area) }
  }

  Site {
    id,
    area: area_in_picture(part, front),
    usual: usual_places(part, front),
    neighbors,
    covers,
  }
}

// All of the part is searched only if none of the usual places will do. Parts' edges are an even
// number of units apart, so whole units miss no gap between two of them.
fn Site.best_place(self, barred: [Area], taken: [Point]) -> Point? {
  if @best_of(@usual, barred, taken) is some(place) { return place }
  @best_of(@area.whole_points(), barred, taken)
}

fn Site.best_of(self, choices: [Point], barred: [Area], taken: [Point]) -> Point? {
  choices
    .filter(choice => is_outside(choice, barred) and not taken.any(place => touch(choice, place)))
    .min_by(choice => @crowding(choice))
}

// How far a number here would reach over the neighbors, where it could seem to be theirs.
fn Site.crowding(self, point: Point) -> F64 {
  @neighbors.sum(neighbor => max(0.0, radius - neighbor.gap_to(point)))
}

// The best comes first.
fn usual_places(part: Part, front: Int) -> List<Point> {
  if part.kind.is_open_water() {
    middle = spot_of(part, front).in_picture()
    return [0.0, 30.0, -30.0, 60.0, -60.0].map(across => middle.plus(Point(across, 0.0)))
  }

  area = area_in_picture(part, front)
  shares.flat_map(across => shares.map(down => area.point_at(across, down)))
}

// Open water's top row is left out, since it's only partly full.
fn area_in_picture(part: Part, front: Int) -> Area {
  var block = part.block
  if part.kind.is_open_water() { block.height -= 1 }
  area_of(block).plus(setback(F64(spot_of(part, front).z)))
}

fn is_outside(point: Point, areas: [Area]) -> Bool { areas.all(area => area.gap_to(point) > 0.0) }

fn touch(a: Point, b: Point) -> Bool { a.distance_to(b) <= 2.0 * radius + rim }
