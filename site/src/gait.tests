import ./geometry { Area }
import ./layout { Layout }
import ./rules/helpers { Pixels, lead_round, meadow }

fn pass(edit animal: Creature, edit gait: Gait, ticks: Int) {
  for _ in 0..ticks {
    animal.tick()
    gait.tick(animal)
  }
}

fn lead(edit animal: Creature, edit gait: Gait, tick: Int) {
  lead_round(edit animal, tick)
  gait.tick(animal)
}

test "every door opens once the creature has curled up, and shuts when it moves off" {
  var animal = Creature(meadow, 1), gait = Gait()
  pass(edit animal, edit gait, 120)
  expect gait.poses(animal).map(pose => pose.doors) == List.filled(6, 0.0)
  pass(edit animal, edit gait, 600)
  expect gait.poses(animal).map(pose => pose.doors) == List.filled(6, 1.0)
  animal.move_sign(point(100, 100))
  pass(edit animal, edit gait, 10)
  expect gait.poses(animal).map(pose => pose.doors) == List.filled(6, 0.0)
}

test "buses at neat intervals are posed seven squares apart, with the leader in front" {
  wide_enough = Area { ..meadow, right: 1100 }
  centers = Gait().poses(Creature(wide_enough, 1)).map(pose => pose.center.x.round())
  expect centers == [828.0, 688.0, 548.0, 408.0, 268.0, 128.0]
}

// The corners of a box that holds the whole bus, with its mirrors.
fn extremities(pose: Pose) -> List<Point> {
  [point(40, 18), point(40, -18), point(-30, 12), point(-30, -12)].flat_map(corner => [
    pose.at(corner.x, corner.y, 0),
    pose.at(corner.x, corner.y, 32),
  ])
}

fn expect_clear_start(width: Int, height: Int) {
  field = Layout(F64(width), F64(height)).field
  poses = Gait().poses(Creature(field, 1))
  for pose in poses {
    expect extremities(pose).filter(spot => not field.has(spot)) == []
    expect poses[..pose.bus].all(ahead => distance(ahead.center, pose.center) > 90.0)
  }
}

test "all six begin wholly in the field and clear of each other, in a window of any shape" (
  width: Pixels,
  height: Pixels,
) {
  expect_clear_start(width, height)
}

test "in the most cramped windows, all six begin wholly in the field and clear of each other" {
  for width in 160..=900 by 20 {
    for height in 160..=900 by 20 { expect_clear_start(width, height) }
  }
}

test "as the gaps close, the buses are posed as far apart as they really are" {
  var animal = Creature(meadow, 1), gait = Gait(), tick = 0
  while not animal.route.convoy.is_together() {
    lead(edit animal, edit gait, tick)
    tick += 1
    for pose in gait.poses(animal) {
      // On the tightest turn, the middle of a bus cuts the corner by 4.5 units.
      middle = animal.track.point_at(animal.route.convoy.noses[pose.bus] - 3000)
      expect distance(pose.center, middle) < 5.0
    }
  }
}

test "only a caterpillar ripples, and puts its mirrors out" {
  var animal = Creature(meadow, 1), gait = Gait()
  for tick in 0..60 { lead(edit animal, edit gait, tick) }
  expect gait.poses(animal).all(pose => pose.feelers == 0.0 and pose.lift == 0.0)
  for tick in 60..45 * 60 { lead(edit animal, edit gait, tick) }
  expect gait.poses(animal).all(pose => pose.feelers > 0.9)

  var risen = Set<Int>(), sunk = Set<Int>()
  for tick in 45 * 60..47 * 60 {
    lead(edit animal, edit gait, tick)
    for pose in gait.poses(animal) {
      if pose.lift > 5.0 { risen.add(pose.bus) }
      if pose.lift < 2.0 { sunk.add(pose.bus) }
    }
  }

  expect risen.size == 6 and sunk.size == 6
}

test "a bus climbs over one that lies across its way, and not one that's clear of it" {
  leader = Pose { bus: 0, center: point(0, 0), forward: point(1, 0) }
  across = Pose { bus: 4, center: point(10, 0), forward: point(0, 1) }
  expect climb_over(leader, across) == bus_height
  expect climb_over(leader, Pose { ..across, center: point(70, 0) }) == 0.0
}

type Pastime = rippling | grazing | sleeping

fn is_at(animal: Creature, pastime: Pastime) -> Bool {
  match pastime {
    :rippling => animal.route.convoy.is_together() and animal.pace > 200
    :grazing =>
      animal.route.is_grazing(0) and animal.route.stops.any(stop => stop.ticks_boarding == 3)
    :sleeping => animal.ticks_resting() > 200
  }
}

test "whatever it was doing, a frightened bus is stock-still, and only it blushes, for two seconds" {
  (pastime, bus) = (each(Pastime.all), each(0, 3))
  var animal = Creature(meadow, 1), gait = Gait(), tick = 0
  while not is_at(animal, pastime) {
    if pastime == :sleeping {
      pass(edit animal, edit gait, 1)
    } else {
      lead(edit animal, edit gait, tick)
    }

    tick += 1
  }

  animal.frighten(bus)
  first = gait.poses(animal)[bus]
  expect first.tuck == 1.0 and first.feelers == 0.0
  expect gait.poses(animal).map(pose => pose.blush)
    == List.filled_by(6, i => if i == bus { 1.0 } else { 0.0 })
  for _ in 1..30 {
    pass(edit animal, edit gait, 1)
    expect gait.poses(animal)[bus] == first
  }

  pass(edit animal, edit gait, 41)
  expect gait.poses(animal)[bus].tuck == 0.0 and 0.4 < gait.poses(animal)[bus].blush < 0.6
  pass(edit animal, edit gait, 50)
  expect gait.poses(animal).all(pose => pose.blush == 0.0)
}
