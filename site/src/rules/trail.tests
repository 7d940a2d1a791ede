import ../geometry { direction, point }

test "the trail leads round a corner, and not straight to the sign" {
  var trail = Trail(point(0, 0))
  trail.move_sign(point(240, 0))
  trail.move_sign(point(240, 240))
  expect trail.next_goal(point(0, 0)) == point(60, 0)
}

test "the trail gives out a little short of the sign" {
  var trail = Trail(point(0, 0))
  expect trail.next_goal(point(120, 0)) == point(0, 0)
  expect trail.next_goal(point(100, 0)) is none
}

test "a trembling hand is still, and a moving one isn't" {
  var trail = Trail(point(0, 0))
  for tick in 0..60 {
    trail.move_sign(point(F64(tick % 5), 0))
    trail.tick()
  }

  expect trail.is_still()
  trail.move_sign(point(20, 0))
  expect not trail.is_still()
}

test "wherever the sign comes to rest, it takes the same move in any direction to disturb it" (
  moves: List<(u8, u8)>,
  bearing: u8,
) {
  var trail = Trail(point(0, 0))
  for (x, y) in moves { trail.move_sign(point(F64(x), F64(y))) }
  for _ in 0..60 { trail.tick() }
  resting_place = copy trail.sign
  for (length, is_tremble) in [(11.0, true), (-11.0, true), (13.0, false)] {
    trail.move_sign(resting_place + direction(F64(bearing)) * length)
    trail.tick()
    expect trail.is_still() == is_tremble
  }
}

test "the trail goes cold once the sign has been still for two seconds, until it moves again" {
  var trail = Trail(point(0, 0))
  trail.move_sign(point(600, 0))
  for _ in 0..2 * 60 {
    expect not trail.is_cold()
    trail.tick()
  }

  expect trail.is_cold()
  trail.move_sign(point(620, 0))
  expect not trail.is_cold()
}

test "a long scribble keeps its newest part" {
  var trail = Trail(point(0, 0))
  trail.move_sign(point(6000, 0))
  expect trail.crumbs.size == 90 and trail.crumbs.last() == point(6000, 0)
}

test "a page that shrinks keeps the sign and its crumbs on it" {
  var trail = Trail(point(0, 0))
  trail.move_sign(point(600, 0))
  trail.keep_within(Area { left: 0, top: 0, right: 100, bottom: 100 })
  expect trail.sign == point(100, 0) and trail.crumbs.all(crumb => crumb.x <= 100.0)
}
