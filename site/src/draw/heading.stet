// The title of the page, and the description of the specimen.
import browser
import ../geometry { point }
import ../handwriting
import ./ink { Pen, freehand, line, red_ink }
import ./script { write }

pub const title = "Field Notes on Buses"
pub const description = "Specimen: six buses, believed to be one animal."

pub fn draw(pen: Pen, lettering: F64) {
  write(pen, title, point(42, 59), 1.7, weight: 1.5)
  underline = freehand(point(38, 69), point(46.0 + 1.7 * handwriting.width(title), 67))
  line(pen, underline, color: red_ink, width: 1.7)
  write(pen, description, point(42, 100), 0.78 * lettering)
}
