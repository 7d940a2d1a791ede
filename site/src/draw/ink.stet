// The observer's pencil case: colors, and lines that don't look ruled.
import browser
import math { tau }
import ../geometry { Point, direction, distance, jitter, point, scatter }

pub type Pen = CanvasRenderingContext2D

pub const blue_black = "#25304f"
pub const red_ink = "#bf3b2f"
pub const pencil = "#5f5b57"
pub const cream = "#fcf7e8"
pub const brass = "#f2c94c"

// A red head and a green body, which the graph uses too.
pub const liveries: List<Text> = ["#dc5440", "#4f9a68", "#86b04f", "#3f9488", "#b2b548", "#5e8f4c"]

fn outline(pen: Pen, points: [Point]) {
  pen.begin_path()
  for spot in points { pen.line_to(spot.x, spot.y) }
}

pub fn line(pen: Pen, points: [Point], color: Str = blue_black, width: F64 = 1.2) {
  outline(pen, points)
  pen.stroke_style = color
  pen.line_width = width
  pen.stroke()
}

pub fn wash(pen: Pen, points: [Point], color: Str) {
  outline(pen, points)
  pen.fill_style = color
  pen.fill()
}

// A wash with a line round it.
pub fn shape(pen: Pen, points: [Point], color: Str, edge: Str = blue_black, width: F64 = 1.2) {
  wash(pen, points, color)
  pen.close_path()
  pen.stroke_style = edge
  pen.line_width = width
  pen.stroke()
}

pub fn dot(pen: Pen, center: Point, radius: F64, color: Str) {
  pen.begin_path()
  pen.arc(center.x, center.y, radius, 0, tau)
  pen.fill_style = color
  pen.fill()
}

// A circle as a hand would draw it.
pub fn round(center: Point, radius: F64, seed: Int = 0) -> List<Point> {
  List.filled_by(18, i => {
    angle = tau * F64(i) / 18.0
    center + direction(angle) * (radius * (1.0 + 0.05 * (2.0 * angle + 3.0 * jitter(seed)).sin()))
  })
}

// A straight line as a hand would draw it.
pub fn freehand(from: Point, to: Point, seed: Int = 0) -> List<Point> {
  steps = (distance(from, to) / 22.0).to_int_clamped(2, 100)
  List.filled_by(steps + 1, i => from.mix(to, F64(i) / F64(steps)) + scatter(seed + i) * 0.6)
}

// A curve that's pulled toward `bend`.
pub fn curve(from: Point, bend: Point, to: Point) -> List<Point> {
  List.filled_by(9, i => {
    part = F64(i) / 8.0
    from.mix(bend, part).mix(bend.mix(to, part), part)
  })
}

pub fn faintly(pen: Pen, opacity: F64, draw: fn()) {
  before = pen.global_alpha
  pen.global_alpha = before * opacity.clamp(0.0, 1.0)
  draw()
  pen.global_alpha = before
}

// Draws something in its own coordinates, with their origin at `origin`.
pub fn placed(pen: Pen, origin: Point, angle: F64, size: F64, draw: fn()) {
  pen.save()
  pen.translate(origin.x, origin.y)
  pen.rotate(angle)
  pen.scale(size, size)
  draw()
  pen.restore()
}
