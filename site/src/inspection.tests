// All the checks that every dam has to pass. slow/every_seed.sh runs them on all 99,999.
import ./build/dam { Dam, Seed, check_dam }
import ./picture/course {
  check_cells_drawn, check_course_ends, check_holes, check_ladder_course, check_water_drawn,
}
import ./picture/markers { check_markers }
import ./picture/trip { check_trips }
import ./rules/hideouts { check_hideouts }
import ./rules/journey { check_journeys }
import ./rules/supply { check_supply }
import ./words { check_explanations }

pub fn inspect(seed: Seed) {
  dam = Dam(seed)
  check_dam(dam)
  check_supply(dam.plan)
  check_journeys(dam.plan)
  check_trips(dam)
  check_hideouts(dam)
  check_explanations(dam)
  check_cells_drawn(dam)
  check_ladder_course(dam)
  check_course_ends(dam)
  check_holes(dam)
  check_water_drawn(dam)
  check_markers(dam)
}

test "dams from all through the range pass inspection" { inspect(each(0..200) * 499 + 11) }
