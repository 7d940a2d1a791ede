// The title of the page, the description of the specimen, and the instructions.
import browser
import ../geometry { Point, point }
import ../handwriting
import ../layout { Layout }
import ./ink { Pen, freehand, line, pencil, red_ink }
import ./script { write }

pub const title = "Field Notes on Buses"
pub const description = "Specimen: six buses, believed to be one animal."

pub const method: List<Text> = [
  "Method: lead it about with the sign. Hold still to let it rest.",
  "Click or tap to space the buses out again.",
  "The arrow keys and Space work too.",
]

const indent = 42.0
const end_room = 8.0

// `start` is the left end of the baseline.
data Writing { text: Text, start: Point, size: F64 }

fn Writing.end(self) -> Point { @start + point(handwriting.width(@text) * @size, 0) }

// The size that's wanted, or a smaller one if that's what it takes to fit a line across the field.
fn fitted(size: F64, width: F64, plan: Layout) -> F64 {
  min(size, (plan.field.right - indent - end_room) / width)
}

fn set_title(plan: Layout) -> Writing {
  size = fitted(1.7, handwriting.width(title), plan)
  Writing { text: title, start: point(indent, 59), size }
}

fn set_description(plan: Layout) -> Writing {
  size = fitted(0.78 * plan.lettering, handwriting.width(description), plan)
  Writing { text: description, start: point(indent, 100), size }
}

fn set_method(plan: Layout) -> List<Writing> {
  widest = method.map(text => handwriting.width(text)).max() else panic("there's no method")
  size = fitted(0.7 * plan.lettering, widest, plan)
  List.filled_by(method.size, i => {
    above_foot = F64(method.size - i) * 20.0 * plan.lettering
    Writing { text: method[i], start: point(indent, plan.field.bottom - above_foot), size }
  })
}

fn set_corrections(plan: Layout, words: [Text]) -> List<Writing> {
  above = set_description(plan)
  var row = List<Writing>(), start = above.start + point(0, 22.0 * plan.lettering)
  for word in words {
    row.push(Writing { text: word, start, size: above.size })
    start.x += handwriting.width("{word}  ") * above.size
  }

  row
}

pub fn draw(pen: Pen, plan: Layout) {
  top = set_title(plan)
  write(pen, top.text, top.start, top.size, weight: 1.5)
  line(
    pen,
    freehand(top.start + point(-4, 10), top.end() + point(4, 8)),
    color: red_ink,
    width: 1.7,
  )
  below = set_description(plan)
  write(pen, below.text, below.start, below.size)
  for step in set_method(plan) { write(pen, step.text, step.start, step.size, color: pencil) }
}

// The observer crosses out "Specimen" for a kinder word, and later crosses that out too.
pub fn draw_corrections(pen: Pen, plan: Layout, words: [Text]) {
  var last = Writing { ..set_description(plan), text: "Specimen" }
  for word in set_corrections(plan, words) {
    raised = point(0, -4.0 * last.size)
    through = freehand(last.start + raised - point(2, 0), last.end() + raised + point(1, -2))
    line(pen, through, color: red_ink)
    write(pen, word.text, word.start, word.size, color: red_ink)
    last = word
  }
}
