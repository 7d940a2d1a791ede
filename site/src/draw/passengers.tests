import ../geometry { Area, distance }

test "everyone who is waiting is drawn, beside their own stop" {
  var animal = Creature(Area { left: 0, top: 0, right: 900, bottom: 700 }, 1), most = 0
  animal.move_sign(point(100, 100))
  for _ in 0..400 {
    animal.tick()
    most = max(most, people(animal).size)
    for halt in animal.route.stops {
      curb = animal.track.point_at(halt.place)
      expect people(animal).count(who => distance(who.feet, curb) < 80.0) == halt.waiting.size
    }
  }

  expect most >= 2
}

test "crowds and latecomers soon fade in, and hop aboard one at a time" {
  var animal = Creature(Area { left: 0, top: 0, right: 900, bottom: 700 }, 1)
  var has_seen_latecomer = false
  animal.move_sign(point(100, 100))
  for _ in 0..400 {
    animal.tick()
    for halt in animal.route.stops {
      curb = animal.track.point_at(halt.place)
      queue = people(animal).filter(who => distance(who.feet, curb) < 80.0)
      for position, passenger in halt.waiting {
        expect (queue[position].boarding > 0.0) == (position == 0 and halt.ticks_boarding > 0)
        if passenger.ticks_waited < 15 { continue }
        expect queue[position].arrival > 0.7
        if halt.is_grazed { has_seen_latecomer = true }
      }
    }
  }

  expect has_seen_latecomer
}
