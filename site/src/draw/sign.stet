// The bus stop sign, and the dotted trail that it leaves.
import browser
import ../geometry { Point, point }
import ./ink { Pen, blue_black, cream, dot, line, placed, red_ink, round, shape, wash }
import ./script

pub fn draw_crumbs(pen: Pen, crumbs: [Point]) {
  for crumb in crumbs { dot(pen, crumb, 1.3, "rgb(191 59 47 / 0.45)") }
}

pub fn draw(pen: Pen, foot: Point) {
  wash(
    pen,
    round(point(0, 0), 9.0).map(spot => foot + point(spot.x + 2.0, spot.y * 0.4)),
    "rgb(60 62 90 / 0.2)",
  )
  placed(pen, foot, 0.03, 1.0, () => {
    shape(pen, plate(1.4, -40.0, 0.0), "#cfcabb")
    draw_timetable(pen)
    shape(pen, round(point(0, -46), 14.0), red_ink, width: 1.4)
    shape(pen, round(point(0, -46), 9.0, seed: 3), cream, width: 0.8)
    shape(pen, plate(17.0, -51.5, -40.5), blue_black)
    script.write_centered(pen, "BUS", point(0, -45.8), 0.46, color: cream)
  })
}

fn plate(half_width: F64, top: F64, bottom: F64) -> List<Point> {
  [
    point(-half_width, top),
    point(half_width, top),
    point(half_width, bottom),
    point(-half_width, bottom),
  ]
}

fn draw_timetable(pen: Pen) {
  shape(pen, plate(5.0, -27.0, -14.0), cream, width: 1.0)
  for y in [-23.5, -20.5, -17.5] { line(pen, [point(-2.5, y), point(2.5, y)], width: 0.6) }
}
