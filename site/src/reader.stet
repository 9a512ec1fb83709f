// What the reader is looking at.
import router
import ./build/dam { Dam, Seed, last_seed }
import ./camera
import ./picture/course { halfway_along, spot_of }
import ./rules/caption { caption_of }
import ./rules/catalog { System }
import ./rules/journey { journey_of }
import ./rules/ladder { Salmon }
import ./rules/plan { Thing }
import ./rules/route { is_at, parts_along, route_of }
import ./rules/supply { stopped_in }
import ./rules/trouble { Flow, Trouble, flow_in, troubles_of }
import ./sight

// This dam opens if the address names none.
const first_seed: Seed = 6

// `at` is a position in `stops`.
pub data Journey { system: System, stops: List<Thing>, at: Int }

type Focus = whole_dam | thing(Thing) | journey(Journey)

pub var dam = dam_in_address()

// The slice that shows. All those before it have been peeled away.
pub var front = 0

// The slice that showed last, which stays drawn while it slides away or is covered.
pub var last_front = 0

var focus = Focus.whole_dam

// The gates that are shut and the switches that are off.
pub var closed = List<Int>()

pub live stopped = stopped_in(@dam.plan, @closed)
pub live depth = @dam.shape.slices.size
pub live journey: Journey? = if @focus is :journey(journey) { journey } else { none }

pub live picked: Thing? = match @focus {
  :whole_dam => none
  :thing(thing) => thing
  :journey(under_way) => under_way.stops[under_way.at]
}

pub live lit_conduits: List<Int> = match @focus {
  :whole_dam => []
  :thing(thing) => route_of(@dam.plan, thing)
  :journey(Journey { stops, at, .. }) =>
    @dam.plan.conduit_ids().filter(id => stops.has(:conduit(id)) or is_at(@dam.plan, id, stops[at]))
}

pub live lit_parts = parts_along(@dam.plan, @lit_conduits)

// The parts that the caption names. Each has its place in this list as its number in the picture.
pub live mentioned = @picked.map(thing => caption_of(@dam.plan, thing).parts()) else []

pub fn troubles(thing: Thing) -> List<Trouble> { troubles_of(@dam.plan, @closed, @stopped, thing) }

pub fn flow(conduit: Int) -> Flow { flow_in(@dam.plan, @closed, @stopped, conduit) }

// The address holds the seed, so a dam can be shared, and Back returns to the last one.
fn seed_in_address() -> Seed {
  number = router.query("dam")?.to_int() else return first_seed
  Seed.of(number) else first_seed
}

fn salmon_in_address() -> Salmon? { Salmon.from_name(try router.query("salmon")) }

fn dam_in_address() -> Dam {
  var built = Dam(seed_in_address())
  built.stock(salmon_in_address())
  built
}

task follow_address {
  restart on router.url

  if seed_in_address() == @dam.seed {
    @dam.stock(salmon_in_address())
    return
  }

  @dam = dam_in_address()
  @front = 0
  @last_front = 0
  @focus = :whole_dam
  @closed = []
  camera.show_all()
}

pub fn visit(seed: Seed) {
  if seed != @dam.seed { router.push("/?dam={seed}") }
}

// Goes to any dam but this one.
pub fn visit_another() {
  visit((@dam.seed + Random.below(last_seed - 1)) % last_seed + 1)
}

// The dam follows the address, so the two can't disagree.
pub fn choose(salmon: Salmon) {
  if salmon == @dam.own_salmon {
    router.replace("/?dam={@dam.seed}")
  } else {
    router.replace("/?dam={@dam.seed}&salmon={salmon.name}")
  }
}

pub fn peel_to(slice: Int) {
  if slice == @front or not (0 <= slice < @depth) { return }
  @last_front = @front
  @front = slice
}

fn turn_to(next: Focus) {
  @focus = next
  sight.show_caption()
}

pub fn pick(thing: Thing) { turn_to(:thing(thing)) }

pub fn put_down() {
  if @focus is :journey(_) { camera.show_all() }
  @focus = :whole_dam
}

// Picks a thing that may be out of sight, and uncovers it.
pub fn go_to(thing: Thing) {
  pick(thing)
  spot = match thing {
    :part(id) => spot_of(@dam.plan.parts[id], @front)
    :conduit(id) => halfway_along(@dam, id)
  }

  peel_to(spot.z)
  camera.pan_to(spot.in_picture())
}

// Works a part's gate or switch.
pub fn flip(part: Int) {
  set_closed(
    if @closed.has(part) { @closed.filter(other => other != part) } else { @closed + [part] }
  )
  sight.show_lever()
}

pub fn start_everything() { set_closed([]) }

// A journey ends where it is, since the rest of its way may have stopped.
fn set_closed(parts: [Int]) {
  if @picked is some(thing) { @focus = :thing(thing) }
  @closed = parts
}

// Returns false, and changes nothing, if the journey needs a turbine and none is running.
pub fn set_out(system: System) -> Bool {
  stops = journey_of(@dam.plan, @closed, system) else return false
  turn_to(:journey(Journey { system, stops, at: 0 }))
  true
}

// Going past the last stop ends the journey.
pub fn move_on(steps: Int) {
  :journey(under_way) = @focus else return
  at = max(0, under_way.at + steps)
  if at < under_way.stops.size {
    turn_to(:journey(Journey { ..under_way, at }))
  } else {
    put_down()
  }
}
