// What the catalog has to say. The plan's claims rely on its tables, so a wrong row would change a
// claim along with the code. These say the same things again, part by part, and use no helper or
// column of the catalog's. Don't merge them with it.
part of catalog

// All that may leave each kind of part, and where it may go.
spec fn may_send(from: Kind, medium: Medium, to: Kind) -> Bool {
  if medium == :passage { return may_walk(from, to) }

  match from {
    :lake => (medium, to) is (:inlet, :intake | :spillway_gate)
      | (:water_pipe, :filter | :hatchery)
      | (:fish_slide, :fish_screen)
    :river => (medium, to) is (:fish_entrance, :counting_window)
    :intake => (medium, to) is (:penstock, :turbine)
    :turbine => (medium, to) is (:tailrace, :river) | (:shaft, :turbine_hall)
    :spillway_gate => (medium, to) is (:spillway, :river)
    :filter => medium == :water_pipe and has_taps(to)
    :canteen | :washroom | :laboratory => (medium, to) is (:drain, :sewage_tank)
    :sewage_tank | :seep_gallery => (medium, to) is (:drain, :pump_room)
    :pump_room => (medium, to) is (:drain, :river)
    :turbine_hall => (medium, to) is (:cable, :transformer)
    :transformer => (medium, to) is (:cable, :pylon | :switch_room)
    :pylon => (medium, to) is (:power_line, :town)
    :switch_room | :fuse_box => medium == :wire and runs_on_wire(to)
    :counting_window => (medium, to) is (:ladder, :lake)
    :fish_screen | :hatchery => (medium, to) is (:fish_slide, :river)
    else => false
  }
}

spec fn may_walk(from: Kind, to: Kind) -> Bool {
  if from == :entrance { return to == :elevator }
  has_doors(from)
    and has_doors(to)
    and from is not :washroom | :bunk_room | :sewage_tank | :counting_window
}

// People stay out of the water and the machines, and nothing inside leads to another entrance.
spec fn has_doors(kind: Kind) -> Bool {
  not is_outdoors(kind)
    and kind is not :intake | :turbine | :spillway_gate | :fuse_box | :fish_screen
}

// Whatever is indoors has lights or motors, apart from what makes the power and shares it out.
spec fn runs_on_wire(kind: Kind) -> Bool {
  not is_outdoors(kind) and kind is not :turbine | :turbine_hall | :switch_room
}

spec fn is_outdoors(kind: Kind) -> Bool {
  kind is :lake | :river | :transformer | :pylon | :town | :entrance
}

spec fn has_taps(kind: Kind) -> Bool { kind is :canteen | :washroom | :laboratory }

spec fn carried_by(medium: Medium) -> System {
  match medium {
    :inlet | :penstock | :tailrace | :spillway | :water_pipe | :drain => :water
    :shaft | :cable | :power_line | :wire => :power
    :passage => :people
    :fish_entrance | :ladder | :fish_slide => :salmon
  }
}

pub proof fn tables_are_right(medium: Medium, next: Medium, from: Kind, to: Kind, system: System) {
  claim can_join(medium, from, to) == may_send(from, medium, to)
  claim medium.system == carried_by(medium)
  claim from.needs_power == runs_on_wire(from) and (from.access != :sealed) == has_doors(from)
  claim from.is_room() == (has_doors(from) and from != :elevator)

  // Power isn't here, since it's never free. It has to come from water.
  claim is_origin(system, from) == match from {
    :lake => system is :water | :salmon
    :seep_gallery => system == :water
    :river | :hatchery => system == :salmon
    :entrance => system == :people
    else => false
  }

  // Only falling water turns into something else, and that's the spin of a shaft.
  claim medium.becomes(next)
    == (carried_by(medium) == carried_by(next) or (medium, next) is (:penstock, :shaft))
}

// The rest are about harm, and have to hold however the tables are changed.

// Power is never free. It has to come from water.
claim every kind: Kind { not is_origin(:power, kind) }

pub proof fn water_is_kept_clean(medium: Medium, from: Kind, to: Kind) {
  require can_join(medium, from, to) and medium.system == :water

  // Nobody drinks from a drain. Every tap is fed by the filter, and that's fed by the lake.
  claim if has_taps(to) { from == :filter }
  claim if to is :filter | :hatchery { from == :lake }

  // Whatever goes down a sink or a toilet goes to the sewage works before anywhere else.
  claim if has_taps(from) { to == :sewage_tank }

  // No water runs back up into the lake, or out of the river.
  claim to != :lake and from != :river
}

pub proof fn used_water_has_no_other_way_out(medium: Medium, from: Kind, to: Kind) {
  claim if (has_taps(from) or from == :sewage_tank) and to is :lake | :river {
    not can_join(medium, from, to)
  }
}

pub proof fn nobody_is_hurt(medium: Medium, from: Kind, to: Kind) {
  require can_join(medium, from, to)

  // No salmon is sent toward the blades, over the spillway or into the drains.
  claim if medium.system == :salmon {
    to is not :intake | :turbine | :spillway_gate | :pump_room | :sewage_tank
  }

  // No gallery opens into the water, the blades or the high voltage.
  claim if medium.system == :people {
    to is not :lake | :river | :intake | :turbine | :spillway_gate | :transformer | :pylon
  }

  // No cable ends in the water.
  claim if medium.system == :power { to is not :lake | :river and from is not :lake | :river }
}
