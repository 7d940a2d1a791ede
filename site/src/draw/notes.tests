fn finished(count: Size) -> List<Note> {
  List.filled_by(count, id => Note { id, text: "Note {id}.", is_finding: false, ticks: 500 })
}

test "notes run down from the top of the margin" {
  expect set_out(finished(2), 260, 100).map(row => row.baseline) == [16.0, 48.0]
}

test "a full margin shows the latest notes" {
  shown = set_out(finished(9), 260, 100).map(row => (row.text, row.baseline))
  expect shown == [("Note 6.", 30.0), ("Note 7.", 62.0), ("Note 8.", 94.0)]
}

test "the top of a full margin isn't the tail of a note" {
  var notes = finished(3)
  notes[0].text = "No. 1 stops to graze. The rest gain on it."
  expect set_out(notes, 266, 90).map(row => row.text) == ["Note 1.", "Note 2."]
}
