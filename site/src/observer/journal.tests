test "notes are written a letter at a time, and one after another" {
  var journal = Journal()
  journal.conclude(9, :weekday)
  for _ in 0..50 { journal.tick() }
  expect journal.begun().map(note => note.letters_written()) == [10.0]
  for _ in 0..400 { journal.tick() }
  expect journal.begun().map(note => note.text)
    == ["Trial nine. They have found each other.", "Probably chance. Click, and try again."]
}

test "a long study keeps only its latest notes" {
  var journal = Journal()
  for trial in 1..=30 { journal.conclude(trial, :weekday) }
  expect journal.notes.size == 24 and journal.notes[22].text.starts_with("Trial 30.")
}

test "a Sunday has a wistful afterthought, and the fond ones go on from where they were" {
  var journal = Journal()
  for i, day in [Day.weekday, Day.sunday, Day.market] { journal.conclude(i + 1, day) }
  expect journal.fondness == 2
  expect journal.notes.filter(note => not note.is_finding).map(note => note.text) == [
    "Probably chance. Click, and try again.",
    "Perfectly on time, and nobody to see it.",
    "Not chance, then.",
  ]
}
