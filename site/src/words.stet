// What each thing is for. A sentence may name another part only if the two are always joined.
import ./build/dam { Dam }
import ./rules/catalog { Kind, Medium }
import ./rules/ladder { Salmon }
import ./rules/plan { Thing }
import ./rules/trouble { Trouble }

pub fn explain(dam: Dam, thing: Thing) -> Text {
  match thing {
    :part(id) => about_part(dam.plan.parts[id].kind)
    :conduit(id) if dam.plan.conduits[id].medium == :ladder =>
      "{about_conduit(:ladder)} {ladder_facts(dam)}"
    :conduit(id) => about_conduit(dam.plan.conduits[id].medium)
  }
}

pub fn ladder_facts(dam: Dam) -> Text {
  ladder = dam.fishway.ladder
  "There are {ladder.pool_count()} pools to climb, and the tallest step is {ladder.tallest_step()} cm. "
    + "The {dam.salmon.title} here can leap {dam.salmon.leap} cm."
}

// Its own salmon are pink, which leap the least.
pub const gentle_dam = 2

pub fn about_too_steep(kinds: [Salmon]) -> Text {
  require not kinds.is_empty()

  labels = kinds.map(kind => kind.label)
  last = labels.size - 1
  listed = if last == 0 { "{labels[0]}" } else { "{labels[..last].join(", ")} and {labels[last]}" }
  "The steps here are too tall for {listed}. Every kind can climb dam {gentle_dam}."
}

pub table about_losses(parts: Int) -> Text {
  0    => "No part has lost power or water."
  1    => "1 part has lost power or water."
  else => "{parts} parts have lost power or water."
}

pub table about_trouble(trouble: Trouble) -> Str {
  :shut     => "It's shut."
  :off      => "It's switched off."
  :no_power => "It has no power."
  :no_water => "It has no water."
  :stopped  => "Nothing is running through it."
}

table about_part(kind: Kind) -> Str {
  :lake            => "Rain and melted snow pile up here. The deeper the water, the harder it pushes."
  :river           => "All the water ends up here, and flows on to the sea. Salmon swim the other way."
  :intake          => "Steel bars keep logs out, and a heavy gate can drop to shut the water off."
  :turbine         => "Rushing water hits the blades and spins them, like wind on a pinwheel."
  :spillway_gate   => "When the lake gets too full, this curved gate swings up to let some out."
  :filter          => "Water trickles down through sand and charcoal until it's clean enough to drink."
  :sewage_tank     => "Helpful germs gobble up the dirt in used water. Hold your nose!"
  :seep_gallery    => "Every dam leaks a little. The drips are caught here, and measured every day."
  :pump_room       => "Water that collects at the bottom has to be pumped out, or the dam would fill up."
  :turbine_hall    => "The big red generator whirls magnets past copper coils, and that makes electricity."
  :transformer     => "It hums as it changes the voltage, which is how hard the electricity is pushed."
  :pylon           => "This steel giant holds the electricity high up, well out of everyone's reach."
  :town            => "Each lamp and toaster here runs on water that fell through the dam a moment ago."
  :switch_room     => "The dam keeps a little power for itself, and these big levers share it out."
  :fuse_box        => "If a wire carries too much power, its fuse cuts it off before it can get hot."
  :entrance        => "Hard hats on! This little house on top of the dam is a way in."
  :elevator        => "In most buildings you go in at the bottom and ride up. Here you start at the top."
  :control_room    => "Someone watches these screens and dials all day and all night."
  :workshop        => "Worn wheels are mended here, with wrenches as long as your leg."
  :canteen         => "Hot soup, deep inside the concrete. Nobody gets a seat by the window."
  :washroom        => "Even a dam has one. Oops, somebody's in there!"
  :bunk_room       => "Shh! The night crew is asleep. Down here it's dark enough at any hour."
  :museum          => "Visitors can see a model of the dam while they stand inside the real one."
  :plumb_room      => "A weight on a wire always hangs straight, so it shows if the dam leans by a hair."
  :laboratory      => "A scientist tests the water, to make sure that it's healthy for fish and people."
  :storeroom       => "Spare bolts, spare bulbs, spare hats, and a barrel of grease."
  :counting_window => "Every salmon swims past this glass, and it's someone's job to count them."
  :fish_screen     => "A slanting mesh steers young salmon away from danger, and into a safe way down."
  :hatchery        => "Orange eggs hatch in trays, and the babies grow in a tank until they can leave."
}

table about_conduit(medium: Medium) -> Str {
  :inlet         => "This is where water leaves the lake and goes into the dam."
  :penstock      => "Water plunges down this steel pipe, which is tall enough to stand up in."
  :tailrace      => "Its work done, the water slips out by this tunnel. Not a drop is used up."
  :spillway      => "Spare water roars down the outside of the dam, and leaps off the end."
  :water_pipe    => "Fresh water runs through the concrete to where it's needed."
  :drain         => "Water that nobody wants gurgles away along this pipe."
  :shaft         => "This steel rod is as thick as a tree trunk. It carries the spin upstairs."
  :cable         => "A great deal of electricity needs copper that's thicker than your arm."
  :power_line    => "Electricity crosses the valley in less time than it takes to blink."
  :wire          => "It carries power for the dam's own lights and motors."
  :passage       => "People walk and climb along these cool, echoing tunnels."
  :fish_entrance => "Salmon look for rushing water, so a strong current tempts them in here."
  :ladder        => "No fish could jump a whole dam, so salmon take it one pool at a time."
  :fish_slide    => "Young salmon ride this water slide on their way to the sea."
}
