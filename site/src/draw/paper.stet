// The squared paper, which is painted once for each size of window.
import browser
import math { tau }
import ../geometry { Area, Point, jitter, point, scatter, square_side }
import ../layout { Layout }
import ./ink { Pen, dot, line }

pub fn draw(pen: Pen, plan: Layout) {
  page = plan.page
  pen.fill_style = "#f8f2df"
  pen.fill_rect(0, 0, page.right, page.bottom)
  draw_squares(pen, page)
  draw_flecks(pen, page)
  draw_margin_rule(pen, plan)
  draw_tea_ring(pen, plan.field.at(0.88, 0.17))
  draw_stitches(pen, page)
}

fn draw_squares(pen: Pen, page: Area) {
  for i in 1..=(max(page.right, page.bottom) / square_side).to_int_clamped() {
    at = F64(i) * square_side
    color = if i % 5 == 0 { "rgb(84 140 170 / 0.3)" } else { "rgb(84 140 170 / 0.18)" }
    line(pen, [point(at, 0), point(at, page.bottom)], color: color, width: 0.8)
    line(pen, [point(0, at), point(page.right, at)], color: color, width: 0.8)
  }
}

fn draw_flecks(pen: Pen, page: Area) {
  for i in 0..700 {
    spot = page.center() + scatter(i).times(page.center())
    dot(pen, spot, 0.6 + 0.35 * jitter(i + 5000), "rgb(130 100 50 / 0.13)")
  }
}

fn draw_margin_rule(pen: Pen, plan: Layout) {
  from = if plan.is_wide() { plan.field.at(1.0, 0.0) } else { plan.field.at(0.0, 1.0) }
  to = plan.field.at(1.0, 1.0)
  beside = if plan.is_wide() { point(3.5, 0) } else { point(0, 3.5) }

  // The squares are paler in the margin, where there's writing to read.
  pen.fill_style = "rgb(250 245 230 / 0.55)"
  pen.fill_rect(from.x, from.y, plan.page.right, plan.page.bottom)
  line(pen, [from, to], color: "rgb(205 85 80 / 0.6)", width: 1.1)
  line(pen, [from + beside, to + beside], color: "rgb(205 85 80 / 0.35)", width: 0.9)
}

fn draw_tea_ring(pen: Pen, center: Point) {
  dot(pen, center, 52.0, "rgb(170 115 45 / 0.035)")
  pen.stroke_style = "rgb(160 105 40 / 0.05)"
  for i in 0..12 {
    middle = center + scatter(i + 40) * 1.6
    start = jitter(i + 70) * tau
    pen.line_width = 3.5 + 2.5 * jitter(i + 90)
    pen.begin_path()
    pen.arc(middle.x, middle.y, 52, start, start + 3.2 + 1.5 * jitter(i))
    pen.stroke()
  }
}

fn draw_stitches(pen: Pen, page: Area) {
  for down in [0.1, 0.43, 0.76] {
    ends = [point(4, page.bottom * down), point(4, page.bottom * (down + 0.14))]
    for hole in ends { dot(pen, hole, 2.2, "#7a6544") }
    line(pen, ends, color: "#b9a27a", width: 1.8)
  }
}
