import ../build/dam { Dam }

test "the strays hide in three different slices" { check_hideouts(Dam(each(1, 2, 3, 4))) }

pub fn check_hideouts(dam: Dam) {
  rooms = hideouts_in(dam.plan, dam.seed).keys()
  expect Set.of(rooms.map(room => dam.plan.parts[room].block.z)).size == 3
}
