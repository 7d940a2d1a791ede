import ../geometry { distance, point }

test "a square along the track is a square on the page" {
  track = Track(point(300, 50), 10 * square)
  expect track.point_at(track.end()) == point(300, 50)
  expect track.point_at(track.end() - square - 100) == point(279, 50)
}

test "to go back the way it came, the track makes a U-turn that a bus could drive" {
  var track = Track(point(0, 0), square)
  for _ in 0..35 { track.lay_toward(point(-9000, 1)) }
  expect distance(track.tip(), point(0, 2.0 * tightest_turn)) < 8.0
}

test "forgetting old track moves nothing on the rest" {
  var track = Track(point(0, 0), 10 * square)
  for _ in 0..40 { track.lay_toward(point(0, 300)) }
  before = track.point_at(14 * square)
  track.forget_before(12 * square + 1)
  expect track.start == 12 * square and track.point_at(14 * square) == before
}
