// Builds a whole dam from a seed.
import random { Rng }
import ../rules/grid { cell_centimeters }
import ../rules/ladder { Salmon }
import ../rules/plan { Plan, Refusal }
import ./fishway { Fishway, add_fishway }
import ./rooms { add_rooms }
import ./services { add_services }
import ./shape { Shape }
import ./waterworks { add_waterworks, has_open_water }
import ./works { NoRoom, Works }

pub const last_seed = 99_999

pub type Seed = Int where 1 <= it <= last_seed, "Try a whole number from 1 to 99999."

pub type Dam {
  pub readonly seed: Seed,
  pub readonly name: Text,
  // The kind that the seed gives, and the kind that's swimming now.
  pub readonly own_salmon: Salmon,
  pub readonly salmon: Salmon,
  pub readonly shape: Shape,
  pub readonly plan: Plan,
  pub readonly fishway: Fishway,
}
  // The ladder is made for this dam's own water and salmon, and its pools are those in the plan.
  claim @fishway.suits(@shape, @own_salmon.leap)
  claim @fishway.is_built_in(@plan)
  claim @fishway.ladder.can_be_climbed_by(@salmon)
  claim has_open_water(@plan, @shape)

// Puts the wanted kind in the water. If there's none, or it couldn't get up the ladder, the dam has
// its own kind.
pub fn Dam.stock(edit self, wanted: Salmon?) {
  claim every kind: Salmon {
    if wanted == kind {
      @salmon == (if @fishway.ladder.can_be_climbed_by(kind) { kind } else { @own_salmon })
    }
  }

  claim if wanted is none { @salmon == @own_salmon }

  // The dam itself stays as it was.
  claim @seed == old @seed and @name == old @name and @own_salmon == old @own_salmon
  claim @shape == old @shape and @plan == old @plan and @fishway == old @fishway

  @salmon = match wanted {
    some(kind) if @fishway.ladder.can_be_climbed_by(kind) => kind
    else => @own_salmon
  }
}

// From the dam's own river, by each of its pools to its own lake, its salmon can leap every step.
pub proof fn salmon_can_climb(dam: Dam) {
  spec pools = dam.fishway.pools
  spec climb =
    [Int(dam.shape.river_level)] + pools.map(pool => pool.level) + [Int(dam.shape.lake_level)]
  claim every i in 1..climb.size { 0 <= climb[i] - climb[i - 1] <= dam.salmon.leap }
}

// Only the lake and the pump room can lift water, and the lake can't lift it past its own surface.
pub proof fn water_finds_its_level(dam: Dam, id: Int, at: Int) {
  require 0 <= id < dam.plan.conduits.size and 0 <= at < dam.plan.conduits[id].path.size

  spec conduit = dam.plan.conduits[id]
  spec source = dam.plan.parts[conduit.from]
  spec row = conduit.path[at].y
  spec is_pushed = source.kind == :pump_room or conduit.medium is :inlet | :penstock | :water_pipe
  claim if (conduit.medium.system == :water or conduit.medium == :fish_slide) and not is_pushed {
    row < source.block.y + source.block.height
  }

  claim if conduit.medium == :water_pipe { row * cell_centimeters <= dam.shape.lake_level }

  decreases at

  if at > 0 { water_finds_its_level(dam, id, at - 1) }
}

const most_attempts = 100

const first_words: List<Text> = [
  "Thunder", "Otter", "Eagle", "Silver", "Grizzly", "Heron", "Cedar", "Granite", "Beaver", "Raven",
  "Misty", "Moose",
]

const second_words: List<Text> = [
  "Gorge", "Falls", "Canyon", "Rapids", "Narrows", "Bend", "Creek", "Rock",
]

// A layout that runs out of room is thrown away for the seed's next one. One that the plan refuses
// is a bug in the builder, which trying again would hide.
pub fn Dam.new(seed: Seed) -> Dam {
  claim result.seed == seed and result.salmon == result.own_salmon

  for attempt in 0..most_attempts {
    return attempt_dam(seed, attempt) catch e {
      match e {
        NoRoom(_) => continue
        Refusal(why) => panic("the plan refuses a layout of dam {seed} as {why.name}")
      }
    }
  }

  panic("no layout fits dam {seed}")
}

fn attempt_dam(seed: Seed, attempt: Int) -> Dam {
  var rng = random.stream(seed, attempt)
  name = "{pick(edit rng, first_words)} {pick(edit rng, second_words)} Dam"
  salmon = pick(edit rng, Salmon.all)
  var works = Works(Shape(edit rng))
  add_waterworks(edit works, edit rng)
  fishway = add_fishway(edit works, edit rng, salmon.leap)
  add_rooms(edit works, edit rng)
  add_services(edit works)
  Dam { seed, name, own_salmon: salmon, salmon, shape: works.shape, plan: works.plan, fishway }
}

fn pick<T: Copy>(edit rng: Rng, choices: [T]) -> T { choices[rng.below(choices.size)] }
