// The bus stop sign, and the dotted trail that it leaves.
import browser
import ../geometry { Point, distance, point }
import ../rules/convoy { square }
import ../rules/creature { Creature }
import ../rules/track { on_page }
import ./ink { Pen, blue_black, cream, dot, line, placed, red_ink, round, shape, wash }
import ./script

const dot_spacing = square * 3 / 5
const trail_color = "rgb(191 59 47 / 0.45)"

// The dots run along the track that's laid ahead of the leader, and then along the crumbs.
pub fn draw_trail(pen: Pen, animal: Creature) {
  for i in animal.route.convoy.front() / dot_spacing..=animal.track.end() / dot_spacing {
    dot(pen, animal.track.point_at(i * dot_spacing), 1.3, trail_color)
  }

  tip = animal.track.tip()
  first_crumb = animal.trail.crumbs.first() else return
  between = (distance(tip, first_crumb) / on_page(dot_spacing)).to_int_clamped()
  for i in 1..between {
    dot(pen, tip.mix(first_crumb, F64(i) / F64(between)), 1.3, trail_color)
  }

  for crumb in animal.trail.crumbs { dot(pen, crumb, 1.3, trail_color) }
}

pub fn draw(pen: Pen, foot: Point) {
  wash(
    pen,
    round(point(0, 0), 9.0).map(spot => foot + point(spot.x + 2.0, spot.y * 0.4)),
    "rgb(60 62 90 / 0.2)",
  )
  placed(pen, foot, 0.03, 1.0, () => {
    shape(pen, plate(1.4, -40.0, 0.0), "#cfcabb")
    draw_timetable(pen)
    shape(pen, round(point(0, -46), 14.0), red_ink, width: 1.4)
    shape(pen, round(point(0, -46), 9.0, seed: 3), cream, width: 0.8)
    shape(pen, plate(17.0, -51.5, -40.5), blue_black)
    script.write_centered(pen, "BUS", point(0, -45.8), 0.46, color: cream)
  })
}

fn plate(half_width: F64, top: F64, bottom: F64) -> List<Point> {
  [
    point(-half_width, top),
    point(half_width, top),
    point(half_width, bottom),
    point(-half_width, bottom),
  ]
}

fn draw_timetable(pen: Pen) {
  shape(pen, plate(5.0, -27.0, -14.0), cream, width: 1.0)
  for y in [-23.5, -20.5, -17.5] { line(pen, [point(-2.5, y), point(2.5, y)], width: 0.6) }
}
