// Returns who is waiting afterward.
fn pass(edit stop: Stop, traffic: Traffic, ticks: Int) -> List<Int> {
  for _ in 0..ticks { stop.tick(traffic) }
  stop.waiting.map(passenger => passenger.number)
}

test "a crowd gathers one at a time, and gets on in the order that it came" {
  var stop = Stop(0, 4)
  expect pass(edit stop, :clear, 16) == [0, 1, 2]
  expect pass(edit stop, :clear, 600) == [0, 1, 2, 3]
  expect pass(edit stop, :pulled_up, 11) == [0, 1, 2, 3]
  expect pass(edit stop, :pulled_up, 1) == [1, 2, 3]
  expect pass(edit stop, :pulled_up, 36) == []
}
