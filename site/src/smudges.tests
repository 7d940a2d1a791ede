import ./geometry { Area }

test "a nap leaves one smudge" {
  var animal = Creature(Area { left: 0, top: 0, right: 900, bottom: 700 }, 1)
  var smudges = List<Smudge>()
  for _ in 0..900 {
    animal.tick()
    tick(edit smudges, animal)
  }

  expect smudges.size == 1
}
