import ./rules/helpers { meadow }

test "a nap leaves one smudge" {
  var animal = Creature(meadow, 1)
  var smudges = List<Smudge>()
  for _ in 0..900 {
    animal.tick()
    tick(edit smudges, animal)
  }

  expect smudges.size == 1
}
