test "six buses start four squares apart" {
  convoy = Convoy(70_000)
  expect convoy.noses == [70_000, 56_000, 42_000, 28_000, 14_000, 0]
  expect convoy.length() == 38 * square
  expect convoy.is_neat() and not convoy.is_together()
}

test "a bus pulls up exactly at a halt, and the one behind gains ground" {
  var convoy = Convoy(0)
  convoy.drive(500, [900, 200])
  expect convoy.front() == 200
  expect convoy.gaps() == [7700, 8000, 8000, 8000, 8000]
}

test "the others queue behind a halted leader, however long their stride" {
  var convoy = Convoy(0)
  convoy.drive(1_000_000, [0])
  expect convoy.noses == [0, -6000, -12_000, -18_000, -24_000, -30_000]
  expect convoy.is_together()
}

test "spreading evens out both short gaps and long ones" {
  var convoy = Convoy(0)
  convoy.drive(3000, [-14_000])
  expect convoy.gaps() == [11_000, 5000, 8000, 8000, 8000]
  convoy.spread(2000)
  expect convoy.gaps() == [9000, 7000, 8000, 8000, 8000]
  convoy.spread(2000)
  expect convoy.is_neat() and convoy.front() == 3000
}

test "a bus covers the road from bumper to bumper" {
  convoy = Convoy(0)
  expect [1, 0, -6000, -6001].map(place => convoy.covers(place)) == [false, true, true, false]
}
