import ../geometry { distance }
import ../rules/day { Day }
import ../rules/helpers { meadow }

test "everyone who is waiting is drawn, beside their own stop" {
  var animal = Creature(meadow, 1), most = 0
  animal.move_sign(point(100, 100))
  for _ in 0..400 {
    animal.tick()
    most = max(most, people(animal).size)
    for halt in animal.route.stops {
      curb = animal.track.point_at(halt.place)
      expect people(animal).count(who => distance(who.feet, curb) < 80.0) == halt.waiting.size
    }
  }

  expect most >= 2
}

test "crowds and latecomers soon fade in, and hop aboard one at a time" {
  var animal = Creature(meadow, 1)
  var has_seen_latecomer = false
  animal.move_sign(point(100, 100))
  for _ in 0..400 {
    animal.tick()
    for halt in animal.route.stops {
      curb = animal.track.point_at(halt.place)
      queue = people(animal).filter(who => distance(who.feet, curb) < 80.0)
      for position, passenger in halt.waiting {
        expect (queue[position].boarding > 0.0) == (position == 0 and halt.ticks_boarding > 0)
        if passenger.ticks_waited < 15 { continue }
        expect queue[position].arrival > 0.7
        if halt.is_grazed { has_seen_latecomer = true }
      }
    }
  }

  expect has_seen_latecomer
}

// Lets time pass, and checks that everyone stands in the field. Once they have strolled up to the
// stop, they're in it up to the chest.
fn watch(edit animal: Creature, ticks: Int) {
  for _ in 0..ticks {
    animal.tick()
    for who in people(animal) {
      expect meadow.has(who.feet)
      if who.arrival == 1.0 { expect meadow.has(who.feet - point(0, 14)) }
    }
  }
}

test "led to and fro along an edge, the creature meets nobody outside the field, and still bunches" {
  corners = [meadow.at(0, 0), meadow.at(1, 0), meadow.at(1, 1), meadow.at(0, 1)]
  edge = each(0..4)
  var animal = Creature(meadow, 1, day: each(Day.weekday, Day.market))
  for lap in 0..16 {
    animal.move_sign(corners[(edge + lap % 2) % 4])
    watch(edit animal, 4 * 60)
  }

  expect animal.route.convoy.is_together()
}

test "wherever the creature is led, everyone waits in the field" (
  moves: List<(u8, u8, u8)>,
  seed: u8,
) {
  var animal = Creature(meadow, seed, day: each(Day.weekday, Day.market))
  for (across, down, ticks) in moves {
    animal.move_sign(meadow.at(F64(across) / 255.0, F64(down) / 255.0))
    watch(edit animal, 3 * Int(ticks))
  }
}
