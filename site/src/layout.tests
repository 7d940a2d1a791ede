fn are_apart(a: Area, b: Area) -> Bool { a.right <= b.left or a.bottom <= b.top }

test "on phones and monitors, the field, the graph and the notes each have room of their own" {
  (width, height) = each((320, 568), (390, 800), (844, 390), (800, 800), (1280, 720), (3440, 1440))
  layout = Layout(F64(width), F64(height))
  expect are_apart(layout.field, layout.graph) and are_apart(layout.graph, layout.notes)
  expect layout.page.has(layout.notes.at(1.0, 1.0))
  expect min(layout.field.width(), layout.field.height()) >= 500.0
  expect layout.notes.height() >= 150.0 * layout.lettering
}
