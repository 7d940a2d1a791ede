import ../layout { Layout }
import ../observer/remarks { Remark, finding, sunday_afterthought }

fn finished(count: Size) -> List<Note> {
  List.filled_by(count, id => Note { id, text: "Note {id}.", is_finding: false, ticks: 500 })
}

test "notes run down from the top of the margin" {
  expect set_out(finished(2), 260, 100).map(row => row.baseline) == [16.0, 48.0]
}

test "a full margin shows the latest notes" {
  shown = set_out(finished(9), 260, 100).map(row => (row.text, row.baseline))
  expect shown == [("Note 6.", 16.0), ("Note 7.", 48.0), ("Note 8.", 80.0)]
}

test "the top of a full margin isn't the tail of a note" {
  var notes = finished(3)
  notes[0].text = "No. 1 stops to graze. The rest gain on it."
  expect set_out(notes, 266, 90).map(row => row.text) == ["Note 1.", "Note 2."]
}

type Screen = laptop | tablet | phone | phone_sideways

table layout_for(screen: Screen) -> Layout {
  :laptop         => Layout(1366, 768)
  :tablet         => Layout(820, 1180)
  :phone          => Layout(390, 800)
  :phone_sideways => Layout(800, 360)
}

// The width and the height that there is to write in.
fn margin_of(screen: Screen) -> (F64, F64) {
  plan = layout_for(screen)
  (plan.notes.width() / plan.lettering, plan.notes.height() / plan.lettering)
}

fn written_up(said: [Remark]) -> List<Note> {
  List.filled_by(said.size, id => Note {
    id,
    text: said[id].wording(id + 1, frightened: 0),
    is_finding: false,
    ticks: 500,
  })
}

test "at rest, the margin shows as many of the latest notes as will fit, whole and unfaded" (
  said: List<Remark>,
  screen: Screen,
) {
  (width, height) = margin_of(screen)
  notes = written_up(said)
  var expected = List<Text>(), used = -note_spacing
  for note in notes.reversed() {
    lines = handwriting.wrap(note.text, width / letter_size)
    used += note_spacing + line_height * F64(lines.size)
    if used <= height { expected = lines + expected }
  }

  shown = set_out(notes, width, height)
  expect shown.map(row => row.text) == expected
  expect shown.all(row => 16.0 <= row.baseline < height)
}

fn lowest(part: [Point], nib: Point, slope: F64) -> F64 {
  part.map(spot => nib.y + spot.x * slope.sin() + spot.y * slope.cos()).max() else nib.y
}

// The layout puts the buttons below the margin.
test "at every tick of any note, the pen and its shadow stay above the foot of the margin" (
  said: List<Remark>,
  next: Remark,
  screen: Screen,
) {
  (width, height) = margin_of(screen)
  var notes = written_up(said + [next])
  latest = notes.size - 1
  for ticks in 1..300 {
    notes[latest].ticks = ticks
    grip = grip_for(set_out(notes, width, height), notes[latest], height)
    expect lowest(barrel, grip.nib, grip.slope) <= height
    expect lowest(shadow, grip.nib, grip.slope + shadow_angle) <= height
  }
}

test "the margin has room for all of a Sunday's finding, with its afterthought" {
  (width, height) = margin_of(each(Screen.all))
  for trial in 1..=120 {
    texts = [finding(trial, :sunday), sunday_afterthought(trial)]
    var notes = finished(5)
    (notes[3].text, notes[4].text) = (texts[0], texts[1])
    shown = set_out(notes, width, height).filter(row => 16.0 <= row.baseline < height)
    expect shown.map(row => row.text).join(" ").ends_with(texts.join(" "))
  }
}

type Width = Int where 320 <= it <= 1400
type Height = Int where 230 <= it <= 500

test "in a short window, the latest line is always whole, and the pen stays in the margin" (
  said: Remark,
  next: Remark,
  window: (Width, Height),
) {
  plan = Layout(F64(window.0), F64(window.1))
  (width, height) = (plan.notes.width() / plan.lettering, plan.notes.height() / plan.lettering)
  var notes = written_up([said, next])
  for ticks in 1..300 {
    notes[1].ticks = ticks
    shown = set_out(notes, width, height)
    latest = set_out(notes, width, 10_000).last() else panic("the first note is finished")
    expect shown.last() is some(row)
      and (row.text, row.letters_written) == (latest.text, latest.letters_written)
      and 16.0 <= row.baseline <= height - 6.0

    grip = grip_for(shown, notes[1], height)
    (held, cast) = (barrel.map(spot => spot * grip.size), shadow.map(spot => spot * grip.size))
    expect lowest(cast, grip.nib, grip.slope + shadow_angle) <= height
    expect lowest(held, grip.nib, grip.slope) <= height
    expect -lowest(held, -grip.nib, -grip.slope) >= -6.0
  }
}
