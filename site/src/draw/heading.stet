// The title of the page, the description of the specimen, and the instructions.
import browser
import ../geometry { point }
import ../handwriting
import ../layout { Layout }
import ./ink { Pen, freehand, line, pencil, red_ink }
import ./script { write }

pub const title = "Field Notes on Buses"
pub const description = "Specimen: six buses, believed to be one animal."

pub const method: List<Text> = [
  "Method: lead it about with the sign. Hold still to let it rest.",
  "Click or tap to space the buses out again.",
]

const description_start = point(42, 100)
const description_size = 0.78

pub fn draw(pen: Pen, plan: Layout) {
  write(pen, title, point(42, 59), 1.7, weight: 1.5)
  underline = freehand(point(38, 69), point(46.0 + 1.7 * handwriting.width(title), 67))
  line(pen, underline, color: red_ink, width: 1.7)
  write(pen, description, description_start, description_size * plan.lettering)
  for i, text in method {
    above_foot = F64(method.size - i) * 20.0 * plan.lettering
    write(pen, text, point(42, plan.field.bottom - above_foot), 0.7 * plan.lettering, color: pencil)
  }
}

// The observer crosses out "Specimen" for a kinder word, and later crosses that out too.
pub fn draw_corrections(pen: Pen, lettering: F64, words: [Text]) {
  size = description_size * lettering
  var last_word = "Specimen", last_start = description_start
  var start = description_start + point(0, 22.0 * lettering)
  for word in words {
    through = last_start - point(2, 4.0 * size)
    line(
      pen,
      freehand(through, through + point(handwriting.width(last_word) * size + 3.0, -2)),
      color: red_ink,
    )
    write(pen, word, start, size, color: red_ink)
    last_word = word
    last_start = start
    start.x += handwriting.width("{word}  ") * size
  }
}
