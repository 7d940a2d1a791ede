test "notes are written a letter at a time, and one after another" {
  var journal = Journal()
  journal.conclude(9)
  for _ in 0..50 { journal.tick() }
  expect journal.begun().map(note => note.letters_written()) == [10.0]
  for _ in 0..400 { journal.tick() }
  expect journal.begun().map(note => note.text)
    == ["Trial nine. They have found each other.", "Probably chance. Click, and try again."]
}

test "a long study keeps only its latest notes" {
  var journal = Journal()
  for trial in 1..=30 { journal.conclude(trial) }
  expect journal.notes.size == 24 and journal.notes[22].text.starts_with("Trial 30.")
}
