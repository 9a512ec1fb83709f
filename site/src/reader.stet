// What the reader is looking at.
import router
import ./build/dam { Dam, Seed, last_seed }
import ./rules/caption { caption_of }
import ./rules/plan { Thing }
import ./rules/route { parts_along, route_of }

const first_seed: Seed = 1

pub var dam = Dam(seed_in_address())

// The slice that shows. All those before it have been peeled away.
pub var front = 0

// The slice that showed last, which stays drawn while it slides away or is covered.
pub var last_front = 0

pub var picked: Thing? = none

pub live depth = @dam.shape.slices.size

pub live lit_conduits = if @picked is some(thing) {
  route_of(@dam.plan, thing)
} else {
  List<Int>()
}

pub live lit_parts = parts_along(@dam.plan, @lit_conduits)

// The parts that the caption names. Each has its place in this list as its number in the picture.
pub live mentioned = if @picked is some(thing) {
  caption_of(@dam.plan, thing).parts()
} else {
  List<Int>()
}

// The address holds the seed, so a dam can be shared, and Back returns to the last one.
fn seed_in_address() -> Seed {
  number = router.query("dam")?.to_int() else return first_seed
  Seed.of(number) else first_seed
}

task follow_address {
  restart on router.url

  if seed_in_address() == @dam.seed { return }
  @dam = Dam(seed_in_address())
  @front = 0
  @last_front = 0
  @picked = none
}

pub fn visit(seed: Seed) {
  if seed != @dam.seed { router.push("/?dam={seed}") }
}

// Goes to any dam but this one.
pub fn visit_another() {
  visit((@dam.seed + Random.below(last_seed - 1)) % last_seed + 1)
}

pub fn peel_to(slice: Int) {
  if slice == @front or not (0 <= slice < @depth) { return }
  @last_front = @front
  @front = slice
}

pub fn pick(thing: Thing) { @picked = thing }
pub fn put_down() { @picked = none }

// Picks a part that may be out of sight, and uncovers it.
pub fn go_to(id: Int) {
  pick(:part(id))
  part = @dam.plan.parts[id]
  if not part.kind.is_open_water() { peel_to(part.block.z) }
}
