import ./samples { power_station }

test "a turbine's route runs from the lake to the river, and on through its generator" {
  plan = power_station()
  route = route_of(plan, :part(2))
  expect route == [0, 1, 2, 3, 4]
  expect parts_along(plan, route) == Set.of([0, 1, 2, 3, 4, 5])
}

test "power is traced back to the lake, and not to the people who visit the hall" {
  expect route_of(power_station(), :part(5)) == [0, 1, 3, 4]
}

test "people who reach the hall don't leave by its cable" {
  expect route_of(power_station(), :part(7)) == [5, 6]
}

test "a part that two systems reach has both in its route" {
  expect route_of(power_station(), :part(4)) == [0, 1, 3, 4, 5, 6]
}

test "a route ends at open water, and takes no side turning on its way back" {
  expect route_of(power_station(), :conduit(2)) == [0, 1, 2]
}
