// What a dam is made of: the kinds of part, the kinds of conduit, and which may join which.

part catalog_claims

pub table System | title: Str | color: Literal | glow: Literal {
  water          | "Water"    | "#1f7fc1"      | "#5fd0ff"
  power          | "Power"    | "#d98500"      | "#ffcb2e"
  people         | "People"   | "#3f9142"      | "#8cef7a"
  salmon         | "Salmon"   | "#dd4f6b"      | "#ff8fa6"
}

// A passage can go on through a `through` part, and has to end at a `dead_end`.
pub type Access = sealed | dead_end | through

pub table Kind    | title: Str        | access: Access | needs_power: Bool {
  lake            | "Lake"            | :sealed        | false
  river           | "River"           | :sealed        | false
  intake          | "Intake gate"     | :sealed        | true
  turbine         | "Turbine"         | :sealed        | false
  spillway_gate   | "Spillway gate"   | :sealed        | true
  filter          | "Water filter"    | :through       | true
  sewage_tank     | "Sewage works"    | :dead_end      | true
  seep_gallery    | "Drip gallery"    | :through       | true
  pump_room       | "Pump room"       | :through       | true
  turbine_hall    | "Turbine hall"    | :through       | false
  transformer     | "Transformer"     | :sealed        | false
  pylon           | "Pylon"           | :sealed        | false
  town            | "Town"            | :sealed        | false
  switch_room     | "Switch room"     | :through       | false
  fuse_box        | "Fuse box"        | :sealed        | true
  entrance        | "Entrance"        | :sealed        | false
  elevator        | "Elevator"        | :through       | true
  control_room    | "Control room"    | :through       | true
  workshop        | "Workshop"        | :through       | true
  canteen         | "Canteen"         | :through       | true
  washroom        | "Washroom"        | :dead_end      | true
  bunk_room       | "Bunk room"       | :dead_end      | true
  museum          | "Museum"          | :through       | true
  plumb_room      | "Plumb line room" | :through       | true
  laboratory      | "Laboratory"      | :through       | true
  storeroom       | "Storeroom"       | :through       | true
  counting_window | "Counting window" | :dead_end      | true
  fish_screen     | "Fish screen"     | :sealed        | true
  hatchery        | "Hatchery"        | :through       | true
}

// A conduit is any pipe, cable or passage, and its medium says which sort.
pub table Medium | title: Str      | system: System {
  inlet          | "Inlet"         | :water
  penstock       | "Penstock"      | :water
  tailrace       | "Tailrace"      | :water
  spillway       | "Spillway"      | :water
  water_pipe     | "Water pipe"    | :water
  drain          | "Drain"         | :water
  shaft          | "Drive shaft"   | :power
  cable          | "Heavy cable"   | :power
  power_line     | "Power line"    | :power
  wire           | "Wire"          | :power
  passage        | "Gallery"       | :people
  fish_entrance  | "Fish entrance" | :salmon
  ladder         | "Fish ladder"   | :salmon
  fish_slide     | "Fish slide"    | :salmon
}

// Whether `from` really gives what this medium carries, and `to` really takes it.
pub table can_join(medium: Medium, from: Kind, to: Kind) -> Bool {
  :inlet         | :lake                                | :intake or :spillway_gate            => true
  :penstock      | :intake                              | :turbine                             => true
  :tailrace      | :turbine                             | :river                               => true
  :spillway      | :spillway_gate                       | :river                               => true
  :water_pipe    | :lake                                | :filter or :hatchery                 => true
  :water_pipe    | :filter                              | :canteen or :washroom or :laboratory => true
  :drain         | :canteen or :washroom or :laboratory | :sewage_tank                         => true
  :drain         | :sewage_tank or :seep_gallery        | :pump_room                           => true
  :drain         | :pump_room                           | :river                               => true
  :shaft         | :turbine                             | :turbine_hall                        => true
  :cable         | :turbine_hall                        | :transformer                         => true
  :cable         | :transformer                         | :pylon or :switch_room               => true
  :power_line    | :pylon                               | :town                                => true
  :wire          | :switch_room or :fuse_box            | _                                    => to.needs_power
  :passage       | :entrance                            | :elevator                            => true
  :passage       | _                                    | _                                    => from.access == :through and to.access != :sealed
  :fish_entrance | :river                               | :counting_window                     => true
  :ladder        | :counting_window                     | :lake                                => true
  :fish_slide    | :lake                                | :fish_screen                         => true
  :fish_slide    | :fish_screen or :hatchery            | :river                               => true
  _              | _                                    | _                                    => false
}

// Where each system begins. Any other part can pass on only what it's been given.
pub table is_origin(system: System, kind: Kind) -> Bool {
  :water  | :lake or :seep_gallery       => true
  :people | :entrance                    => true
  :salmon | :river or :lake or :hatchery => true
  _       | _                            => false
}

// Whether what reaches a part by one medium leaves it by the other. A turbine turns water into
// power, but the people who walk into its hall don't leave by the cable.
pub fn Medium.becomes(self, next: Medium) -> Bool {
  @system == next.system or (self == :penstock and next == :shaft)
}

// Every route that reaches open water ends there, or they'd all be one route.
pub fn Kind.is_open_water(self) -> Bool { self is :lake | :river }

pub fn Kind.is_room(self) -> Bool { @access != :sealed and self != :elevator }
