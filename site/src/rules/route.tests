import ./convoy { square }

const stride = 100

// Drives until the only stop is behind the buses, and returns how many each bus found there.
fn pass_the_stop(edit route: Route) -> List<Int> {
  var found = List.filled(6, 0)
  while not route.stops.is_empty() {
    for bus in 0..6 {
      if route.is_grazing(bus) { found[bus] = max(found[bus], route.stops[0].waiting.size) }
    }

    route.tick(stride)
  }

  found
}

test "the first bus finds the crowd, and the next finds fewer and gains ground" {
  var route = Route(0)
  route.open_stop(10 * square, 4)
  expect pass_the_stop(edit route) == [4, 1, 1, 0, 0, 0]

  // Each passenger costs 12 ticks, which is 1,200 at this stride.
  expect route.convoy.gaps() == [8000 - 3 * 1200, 8000, 8000 - 1200, 8000, 8000]
}

test "someone who has missed five buses is still there for the sixth" {
  var buses = Convoy(0)
  buses.drive(16 * square, [0])
  expect buses.gaps() == [0, 0, 0, 0, 8000]
  var route = Route { convoy: buses }
  route.open_stop(stride, 2)
  expect pass_the_stop(edit route) == [2, 0, 0, 0, 0, 1]

  // No. 6 gains the time of two passengers, and gives back all the time of one.
  expect route.convoy.gaps() == [0, 0, 0, 0, 8000 - 2 * 1200 + 1200]
}

test "a crowd that has had no time to gather is only two" {
  var route = Route(0)
  route.open_stop(stride, 5)
  expect pass_the_stop(edit route)[0] == 2
}

test "any crowds bring all six together, and then keep them so" (crowd: Crowd) {
  var route = Route(0), was_together = false
  for _ in 0..25 {
    route.open_stop(route.convoy.front() + 3 * square, crowd)
    found = pass_the_stop(edit route)
    expect found[1..].all(count => count < found[0])
    if was_together { expect route.convoy.is_together() }
    was_together = route.convoy.is_together()
  }

  expect was_together
}

test "uneven gaps hold steady once the stops are behind" {
  var route = Route(0)
  route.open_stop(10 * square, 5)
  _ = pass_the_stop(edit route)
  gaps = route.convoy.gaps()
  for pace in 0..600 { route.tick(pace) }
  expect route.convoy.gaps() == gaps
}

test "spreading rubs out a grazed stop, and keeps a crowd that is still ahead" {
  var route = Route(0)
  route.open_stop(stride, 2)
  route.open_stop(50 * square, 2)
  for _ in 0..30 { route.tick(stride) }
  route.spread(stride)
  expect route.stops.map(stop => stop.place) == [50 * square]
}
