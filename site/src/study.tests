const meadow = Area { left: 0, top: 0, right: 810, bottom: 660 }

fn pass(edit study: Study, seconds: Int) {
  for _ in 0..seconds * 60 { study.tick() }
}

test "until someone takes the sign, the observer leads a whole trial" {
  var study = Study(meadow, each(0..5))
  pass(edit study, 45)
  expect study.trial.is_over()
}

test "a click begins the next trial, whose graph starts from neat intervals" {
  var study = Study(meadow, 1)
  pass(edit study, 10)
  study.space_out()
  pass(edit study, 1)
  expect study.trial.number == 2
  expect study.trial.readings[0].gaps == List.filled(5, 8000)
}

test "a click counts for nothing if the buses are neat, or are already being spaced out" {
  var study = Study(meadow, 1)
  study.space_out()
  expect study.trial.number == 1
  pass(edit study, 10)
  for _ in 0..3 {
    study.space_out()
    study.tick()
  }

  expect study.trial.number == 2
}

test "nine trials have nine findings, and then the creature has a name" {
  var study = Study(meadow, 2)
  for _ in 0..9 {
    study.space_out()
    pass(edit study, 50)
  }

  written = study.journal.begun().map(note => note.text)
  expect written.count(text => text == "Trial nine. They have found each other.") == 1
  expect study.journal.findings == 9 and written.has("I have named her Mabel.")
}

test "each trial is remarked on afresh" {
  var study = Study(meadow, 1)
  pass(edit study, 50)
  study.space_out()
  pass(edit study, 1)
  expect study.journal.notes.last()?.text == "Spaced them out again, with a ruler."
}

test "neither a long nap nor a resize disturbs a caterpillar" {
  var study = Study(meadow, 1)
  pass(edit study, 45)
  study.move_sign(meadow.center())
  pass(edit study, 120)
  expect study.creature.ticks_resting() > 90 * 60
  study.resize(Area { ..meadow, right: 580 })
  pass(edit study, 2)
  expect study.gaps() == [0, 0, 0, 0, 0] and study.trial.number == 1
}

test "a nap adds nothing to the graph" {
  var study = Study(meadow, 1, is_demonstrating: false)
  pass(edit study, 10)
  readings = study.trial.readings
  pass(edit study, 10)
  expect study.trial.readings == readings
}
