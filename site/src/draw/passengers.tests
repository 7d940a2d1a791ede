import ../geometry { Area, distance }

test "everyone who is waiting is drawn, beside their own stop" {
  var animal = Creature(Area { left: 0, top: 0, right: 900, bottom: 700 }, 1), most = 0
  animal.move_sign(point(100, 100))
  for _ in 0..400 {
    animal.tick()
    most = max(most, people(animal).size)
    for halt in animal.route.stops {
      curb = animal.track.point_at(halt.place)
      expect people(animal).count(who => distance(who.feet, curb) < 80.0) == halt.waiting.size
    }
  }

  expect most >= 2
}
