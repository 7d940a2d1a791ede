// Puts handwriting on the page.
import browser
import ../geometry { Point, point }
import ../handwriting { Stroke }
import ./ink { Pen, blue_black, placed }

// `start` is the left end of the baseline. At size 1, a small letter is half a square high.
pub fn write(
  pen: Pen,
  text: Str,
  start: Point,
  size: F64,
  color: Str = blue_black,
  weight: F64 = 1.7,
) {
  draw_strokes(pen, handwriting.strokes(text), start, size, color, weight)
}

pub fn write_centered(pen: Pen, text: Str, center: Point, size: F64, color: Str = blue_black) {
  write(
    pen,
    text,
    center + point(-handwriting.width(text) / 2.0, 8) * size,
    size,
    color: color,
    weight: 2.3,
  )
}

pub fn draw_strokes(pen: Pen, strokes: [Stroke], start: Point, size: F64, color: Str, weight: F64) {
  placed(pen, start, 0.0, size, () => {
    pen.begin_path()
    for stroke in strokes {
      for i, spot in stroke {
        if i == 0 { pen.move_to(spot.x, spot.y) } else { pen.line_to(spot.x, spot.y) }
      }
    }

    pen.stroke_style = color
    pen.line_width = weight
    pen.stroke()
  })
}
