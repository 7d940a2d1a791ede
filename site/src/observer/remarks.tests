import ../geometry { point }
import ../gait { Gait }
import ../handwriting { can_write }
import ../rules/helpers { meadow }

expect finding(9, :weekday) == "Trial nine. They have found each other."
expect finding(40, :market) == "Trial 40. They have found each other."
expect finding(3, :sunday) == "Trial three. Nobody came. They have not found each other."
expect endearments(1).is_empty() and endearments(5) == ["Creature", "Colleague"]

test "the observer has a letter for everything that they might write" {
  for trial in 1..=20 {
    expect Day.all.all(day => can_write(finding(trial, day)))
    expect can_write(afterthought(trial - 1)) and can_write(sunday_afterthought(trial))
    expect endearments(trial).all(word => can_write(word))
    for remark in Remark.all {
      expect can_write(remark.wording(trial, frightened: trial % 6))
    }
  }
}

// An empty stretch can be over before the pen has finished with it.
test "in every trial, each sentence about an empty stretch is in the past tense" {
  for sentence in Remark.steady.wording(each(1..=20)).split_text(". ") {
    expect ["was", "were", "held"].any(verb => sentence.contains(" {verb}"))
  }
}

fn true_of(animal: Creature) -> List<Remark> {
  Remark.all.filter(remark => remark.is_true(animal, Gait().poses(animal)))
}

test "a creature that naps before it has fed is only said to be neat, sighing and apart" {
  var animal = Creature(meadow, 1)
  expect true_of(animal) == [:neat]
  for _ in 0..600 { animal.tick() }
  expect true_of(animal) == [:neat, :sighing, :apart]
}

test "the rest aren't said to gain on No. 1 while a fright has stopped them" {
  var animal = Creature(meadow, 1)
  animal.move_sign(point(100, 100))
  while not animal.route.is_grazing(0) { animal.tick() }
  expect true_of(animal).has(:grazing)
  animal.frighten(3)
  expect true_of(animal).has(:frightened) and not true_of(animal).has(:grazing)
}
