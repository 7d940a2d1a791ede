import ../gait { Gait, bus_height }
import ../geometry { Area, distance, point }

test "where the trail crosses itself, the leader is lifted over the back and drawn on top of it" {
  var animal = Creature(Area { left: 0, top: 0, right: 500, bottom: 600 }, 1), crossings = 0
  for corner in [point(300, 340), point(300, 536), point(64, 536)] { animal.move_sign(corner) }
  for _ in 0..900 {
    animal.tick()
    poses = Gait().poses(animal)
    under =
      poses[2..].first_where(pose => distance(pose.center, poses[0].center) < 15.0) else continue
    expect poses[0].lift >= bus_height
    figures = back_to_front(animal, poses)
    expect figures.filter(figure => figure == :bus(under) or figure == :bus(poses[0]))
      == [:bus(under), :bus(poses[0])]
    crossings += 1
  }

  expect crossings > 0
}
