fn are_apart(a: Area, b: Area) -> Bool { a.right <= b.left or a.bottom <= b.top }

test "on phones and monitors, the field, the graph and the notes each have room of their own" {
  (width, height) = each((320, 568), (390, 800), (844, 390), (800, 800), (1280, 720), (3440, 1440))
  layout = Layout(F64(width), F64(height))
  graph = layout.graph else panic("there's no graph")
  expect are_apart(layout.field, graph) and are_apart(graph, layout.notes)
  expect layout.page.has(layout.notes.at(1.0, 1.0))
  expect min(layout.field.width(), layout.field.height()) >= 500.0
  expect layout.notes.height() >= 150.0 * layout.lettering
}

// The field's corner, and then the graph's and the notes', in whole screen pixels.
table corners(width: Int, height: Int) -> List<F64> {
  800  | 360 => [552, 360, 565, 12, 789, 130, 565, 139, 789, 248]
  320  | 568 => [320, 314, 10, 324, 143, 506, 155, 324, 312, 506]
  390  | 800 => [390, 546, 12, 558, 174, 738, 189, 558, 381, 738]
  1366 | 768 => [1005, 768, 1033, 26, 1343, 293, 1033, 312, 1343, 656]
  _    | _   => []
}

test "on a laptop and three phones, the field, the graph and the notes are at their usual pixels" {
  (width, height) = each((800, 360), (320, 568), (390, 800), (1366, 768))
  layout = Layout(F64(width), F64(height))
  var edges: List<F64> = [layout.field.right, layout.field.bottom]
  graph = layout.graph else panic("there's no graph")
  for area in [graph, layout.notes] { edges += [area.left, area.top, area.right, area.bottom] }

  expect edges.map(edge => (edge * layout.scale).round()) == corners(width, height)
}
