import ./geometry { Area }

const meadow = Area { left: 0, top: 0, right: 900, bottom: 700 }

fn pass(edit animal: Creature, edit gait: Gait, ticks: Int) {
  for _ in 0..ticks {
    animal.tick()
    gait.tick(animal)
  }
}

test "every door opens once it has curled up, and shuts when it moves off" {
  var animal = Creature(meadow, 1), gait = Gait()
  pass(edit animal, edit gait, 120)
  expect gait.poses(animal).map(pose => pose.doors) == List.filled(6, 0.0)
  pass(edit animal, edit gait, 600)
  expect gait.poses(animal).map(pose => pose.doors) == List.filled(6, 1.0)
  animal.move_sign(point(100, 100))
  pass(edit animal, edit gait, 10)
  expect gait.poses(animal).map(pose => pose.doors) == List.filled(6, 0.0)
}

test "buses at neat intervals are posed seven squares apart, with the leader in front" {
  centers = Gait().poses(Creature(meadow, 1)).map(pose => pose.center.x.round())
  expect centers == [672.0, 532.0, 392.0, 252.0, 112.0, -28.0]
}

test "a bus climbs over one that lies across its way, and not one that's clear of it" {
  leader = Pose { bus: 0, center: point(0, 0), forward: point(1, 0) }
  across = Pose { bus: 4, center: point(10, 0), forward: point(0, 1) }
  expect climb_over(leader, across) == bus_height
  expect climb_over(leader, Pose { ..across, center: point(70, 0) }) == 0.0
}
