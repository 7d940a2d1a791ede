// Holds a key for so many ticks, as it repeats, and returns how far the sign went that key's way.
fn hold(edit keys: Arrows, arrow: Arrow, ticks: Int) -> F64 {
  var moved = point(0, 0)
  keys.press(arrow)
  for _ in 0..ticks {
    moved += keys.tick() else point(0, 0)
    keys.press(arrow)
  }

  moved += keys.release(arrow) else point(0, 0)
  moved.dot(arrow.way)
}

test "every press goes a fifth of a square for each tick, and at least a whole one" {
  var keys = Arrows()
  (arrow, ticks) = (each(Arrow.all), each(0..=12))
  for _ in 0..2 {
    expect hold(edit keys, arrow, ticks) == max(20.0, 4.0 * F64(ticks))
    expect keys.tick() is none and keys.release(arrow) is none
  }
}

test "a tap goes at least a square, whatever else is held" (
  others: List<Arrow>,
  arrow: Arrow,
  ticks: u8,
) {
  var keys = Arrows()
  for other in others { keys.press(other) }
  expect hold(edit keys, arrow, ticks) >= 20.0 - 1e-9
}
