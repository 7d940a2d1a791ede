// The journal in the margin, and the pen that's writing it.
import browser
import ../geometry { Area, Point, ease, point }
import ../handwriting { Stroke }
import ../observer/journal { Note, reaching_ticks }
import ./ink { Pen, blue_black, brass, faintly, line, placed, red_ink, shape, wash }
import ./script

const letter_size = 0.8
const line_height = 22.0
const note_spacing = 10.0

// A line has this much of its height below its baseline.
const descent = 6.0
const first_baseline = line_height - descent

// The margin has room for one line at this height, whichever way its size is rounded.
pub const least_height = line_height + 1.0

// The pen slopes this many radians down from its nib, and its shadow a little more.
const usual_slope = 0.66
const shadow_angle = 0.2

// A margin that's shorter than this has a smaller pen, which can tip up without reaching the graph.
const pen_room = 56.0

const barrel = taper(42, 6.2, 135, 4.6)
const shadow = taper(0, 0.5, 128, 8)

// One line of a note. It may be finished, partly written, or not yet begun.
data Line { text: Text, baseline: F64, letters_written: F64, is_finding: Bool }

// The room that one note takes up, and the ticks since it was begun.
data Span { top: F64, bottom: F64, ticks: Int }

// All the notes, one under another, as if the margin had no end.
data Column { lines: List<Line> = [], spans: List<Span> = [] }

// The lines that show in the margin, each where it's to be drawn.
fn set_out(notes: [Note], width: F64, height: F64) -> List<Line> {
  column = wrap_notes(notes, width)
  var lines = column.lines.filter(row => row.letters_written > 0.0)
  scroll = short_of_latest(scroll_for_room(column.spans, height), lines)
  for edit row in lines { row.baseline -= scroll }
  lines.filter(row => row.baseline > 0.0)
}

fn wrap_notes(notes: [Note], width: F64) -> Column {
  var column = Column {}, y = 0.0
  for note in notes {
    top = y
    var letters_written = note.letters_written()
    for text in handwriting.wrap(note.text, width / letter_size) {
      y += line_height
      baseline = y - descent
      column.lines.push(Line { text, baseline, letters_written, is_finding: note.is_finding })
      letters_written -= F64(text.size + 1)
    }

    column.spans.push(Span { top, bottom: y, ticks: note.ticks })
    y += note_spacing
  }

  column
}

// Once the margin is full, the old notes slide up to make room while the hand reaches in.
fn scroll_for_room(spans: [Span], height: F64) -> F64 {
  var scroll = 0.0
  for i, span in spans {
    // They leave whole, and only a note that's taller than the margin loses its first lines.
    first_kept = spans[..=i].first_where(earlier => span.bottom - earlier.top <= height)
    needed = first_kept?.top else (span.bottom - height + height % line_height)
    scroll += (needed - scroll) * ease(0.0, F64(reaching_ticks), F64(span.ticks))
  }

  scroll
}

// Holds a scroll back, so that the latest line stays on the paper until the next is begun.
fn short_of_latest(scroll: F64, begun: [Line]) -> F64 {
  latest = begun.last() else return scroll
  min(scroll, latest.baseline - first_baseline)
}

// How the pen is held. `away` goes from 0, on the paper, to 1, out of sight.
data Grip { nib: Point, slope: F64, size: F64, away: F64 }

fn grip_for(lines: [Line], latest: Note, height: F64) -> Grip {
  var nib = lines.last().map(row => end_of(row)) else point(0, -line_height)
  if latest.letters_written() == 0.0 { nib = point(0, nib.y + line_height + note_spacing) }
  away = ease(F64(reaching_ticks), 0.0, F64(latest.ticks))
    + ease(8.0, 45.0, F64(latest.ticks_since_written()))
  nib += point(70, 30) * away

  // The buttons are below the margin, so toward its foot the pen tips up to keep clear of them.
  nib.y = min(nib.y, height - 1.0)
  size = min(1.0, height / pen_room)
  Grip { nib, slope: min(usual_slope, ((height - nib.y) / size - 40.0) / 115.0), size, away }
}

// The point where the writing leaves off.
fn end_of(row: Line) -> Point {
  strokes = handwriting.first_strokes(row.text, row.letters_written)
  point(0, row.baseline) + (strokes.last()?.last() else point(0, 0)) * letter_size
}

pub fn draw(pen: Pen, area: Area, lettering: F64, notes: [Note]) {
  latest = notes.last() else return
  height = area.height() / lettering
  if height < line_height { return }
  lines = set_out(notes, area.width() / lettering, height)
  grip = grip_for(lines, latest, height)
  placed(pen, area.at(0, 0), 0.0, lettering, () => {
    for row in lines { draw_line(pen, row) }
    faintly(pen, 1.0 - grip.away, () => draw_fountain_pen(pen, grip))
  })
}

fn draw_line(pen: Pen, row: Line) {
  strokes = handwriting.first_strokes(row.text, row.letters_written)
  (color, weight) = if row.is_finding { (red_ink, 2.1) } else { (blue_black, 1.6) }
  faintly(pen, ease(0.0, first_baseline, row.baseline), () => {
    script.draw_strokes(pen, strokes, point(0, row.baseline), letter_size, color, weight)
  })
}

fn draw_fountain_pen(pen: Pen, grip: Grip) {
  placed(pen, grip.nib, grip.slope + shadow_angle, grip.size, () => {
    wash(pen, shadow, "rgb(60 62 90 / 0.12)")
  })

  placed(pen, grip.nib, grip.slope, grip.size, () => {
    shape(
      pen,
      [point(0, 0), point(14, -4.5), point(21, -3), point(21, 3), point(14, 4.5)],
      brass,
      width: 0.9,
    )
    line(pen, [point(1, 0), point(13, 0)], width: 0.7)
    shape(pen, taper(21, 4, 42, 5.2), blue_black)
    shape(pen, barrel, "#356659")
    shape(pen, taper(42, 6.2, 47, 6.2), brass, width: 0.9)
    line(pen, [point(54, -3), point(126, -2)], color: "rgb(255 255 255 / 0.4)", width: 1.6)
  })
}

// A part of the pen, which has one radius at `from` and another at `to`.
fn taper(from: F64, from_radius: F64, to: F64, to_radius: F64) -> List<Point> {
  [point(from, -from_radius), point(to, -to_radius), point(to, to_radius), point(from, from_radius)]
}
