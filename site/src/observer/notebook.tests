const sunday_row = `{"number":4,"day":"sunday","picked_up":[0,0,0,0,0,0]}`
const market_row = `{"number":2,"day":"market","tenths":138,"picked_up":[31,1,0,2,3,1]}`

fn saved(rows: [Str]) -> Text {
  `{"day":"market","fondness":1,"results":{"rows":[` + rows.join(",") + "]}}"
}

test "a notebook is read back as it was written" {
  text = saved([sunday_row, market_row])
  notebook = Notebook.read(text) else panic("it should be readable")
  expect notebook.day == :market and notebook.fondness == 1
  expect notebook.results.rows.map(row => row.time()) == ["stayed apart", "13.8 s"]
  expect notebook.write() == text
  expect Notebook.read(Notebook().write()) == Notebook()
}

test "nonsense isn't a notebook, and nor is one that has been cut short" {
  for text in ["nonsense", "null", "[]", `{}`] { expect Notebook.read(text) is none }
  whole = saved([sunday_row, market_row])
  for size in 0..whole.size { expect Notebook.read(whole[..size]) is none }
}

test "a notebook that no study could have left isn't read" {
  (from, to) = each(
    (`"number":2`, `"number":4`),
    (`"number":2`, `"number":0`),
    (`"number":4`, `"number":9223372036854775807`),
    (`"fondness":1`, `"fondness":-1`),
    (`"fondness":1`, `"fondness":5`),
    (`"tenths":138,`, ""),
    (`"sunday",`, `"sunday","tenths":200,`),
    ("138", "-138"),
    ("[31,", "["),
    ("[31,", "[-31,"),
    ("sunday", "someday"),
  )
  expect Notebook.read(saved([sunday_row, market_row]).replace(from, to)) is none
}

test "a notebook can have 50 rows, and no more" {
  rows = List.filled_by(51, i => market_row.replace(`"number":2`, `"number":` + "{51 - i}"))
  expect Notebook.read(saved(rows[..50])) is not none and Notebook.read(saved(rows)) is none
}
