// The water levels of a fish ladder. All heights are in centimeters above the bedrock.

pub type Height = Int where 0 <= it <= 100_000
pub type Leap = Int where 1 <= it <= 1000

// The leaps are storybook figures for an easy jump, and not records.
pub table Salmon | label: Str | title: Str       | leap: Leap | color: Literal {
  pink           | "Pink"     | "pink salmon"    | 90         | "#ee9a9a"
  sockeye        | "Sockeye"  | "sockeye salmon" | 110        | "#dc4436"
  coho           | "Coho"     | "coho salmon"    | 120        | "#e2665a"
  chinook        | "Chinook"  | "Chinook salmon" | 130        | "#e58358"
}

// The ladder's claims take a leap from the table, and would hold for any. These are the owner's.
claim Salmon.pink.leap == 90 and Salmon.sockeye.leap == 110
claim Salmon.coho.leap == 120 and Salmon.chinook.leap == 130

// `levels` has the river's surface, then each pool's, and then the lake's.
pub type Ladder { pub readonly levels: List<Height>, pub readonly leap: Leap }
  claim @levels.size >= 2
  // No step goes down, and none is higher than the salmon can leap.
  claim every i in 1..@levels.size { 0 <= @levels[i] - @levels[i - 1] <= @leap }

pub fn fewest_pools(rise: Height, leap: Leap) -> Height {
  require rise > 0
  claim result * leap < rise <= (result + 1) * leap

  (rise - 1) / leap
}

// Shares the climb evenly among the pools that are wanted, and adds more if those are too few.
pub fn Ladder.new(river: Height, lake: Height, leap: Leap, wanted_pools: Height = 0) -> Ladder {
  require river < lake
  claim result.leap == leap
  claim result.levels.first() == river and result.levels.last() == lake
  claim result.pool_count() == max(wanted_pools, fewest_pools(lake - river, leap))

  steps = max(wanted_pools, fewest_pools(lake - river, leap)) + 1
  var levels: List<Height> = [river], level: Int = river
  for step in 0..steps {
    // What's left of the climb always fits in the steps that are left.
    invariant 0 <= lake - level <= (steps - step) * leap
    invariant levels.size == step + 1 and levels[0] == river and levels[step] == level

    level += (lake - level) / (steps - step)
    levels.push(level)
  }

  Ladder { levels, leap }
}

pub fn Ladder.pool_count(self) -> Int { @levels.size - 2 }

// This goes by the real steps, which may be lower than the leap that they were built for.
pub fn Ladder.can_be_climbed_by(self, salmon: Salmon) -> Bool {
  claim result == every i in 1..@levels.size { @levels[i] - @levels[i - 1] <= salmon.leap }

  @tallest_step() <= salmon.leap
}

pub fn Ladder.tallest_step(self) -> Int {
  claim result <= @leap
  claim any i in 1..@levels.size { @levels[i] - @levels[i - 1] == result }
  claim every i in 1..@levels.size { @levels[i] - @levels[i - 1] <= result }

  var tallest = 0
  for i in 1..@levels.size {
    invariant if i == 1 {
      tallest == 0
    } else {
      any j in 1..i { @levels[j] - @levels[j - 1] == tallest }
    }

    tallest = max(tallest, @levels[i] - @levels[i - 1])
  }

  tallest
}
