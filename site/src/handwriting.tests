expect can_write("The quick brown fox jumps over the lazy dog: 0123456789.")
expect can_write("PACK MY BOX WITH FIVE DOZEN LIQUOR JUGS")
expect not can_write("a bus & a half")

test "wrapping fills each line as far as it can, and loses no word" {
  expect wrap("They have found each other.", width("They have found"))
    == ["They have found", "each other."]
  expect wrap("one animal", 1.0) == ["one", "animal"]
}

test "writing more of a line doesn't disturb what's already there" {
  begun = strokes("Trial n")
  expect strokes("Trial nine.")[..begun.size] == begun
}

test "half a letter is the first half of its stroke" {
  whole = strokes("so")
  expect first_strokes("so", 1.5) == [whole[0], whole[1][..11]]
  expect first_strokes("so", 9.0) == whole
}
