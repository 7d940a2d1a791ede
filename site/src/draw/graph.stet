// The graph in the margin. Each gap is a band in the color of the bus behind it, and the bands are
// stacked, so the top line is all the clear road that's left in the creature.
import browser
import ../geometry { Area, Point, point }
import ../handwriting
import ../observer/trial { Trial, in_squares }
import ../rules/convoy { bus_count, square }
import ./ink {
  Pen, blue_black, cream, dot, freehand, line, liveries, pencil, placed, red_ink, round, shape,
  wash,
}
import ./script { write, write_centered }

// These are in units of the lettering, each of which is at least 0.8 of a screen pixel. So the
// shortest upright axis is over 24 pixels.
const title_height = 34.0
const least_axis_height = 31.0
const key_height = 50.0
pub const least_height = title_height + least_axis_height + key_height
pub const least_width = 100.0

// The axes run from 0 to `seconds` and `squares`. In an area that was inside out, closing gaps
// would seem to grow.
data Plot { area: Area, seconds: Int, squares: Int }
  where area.top < area.bottom and area.left < area.right

fn Plot.new(area: Area, run: Trial, previous: Trial? = none) -> Plot {
  var plot = Plot { area, seconds: 20, squares: 20 }
  plot.make_room_for(run)
  if previous is some(earlier) { plot.make_room_for(earlier) }
  plot
}

fn Plot.make_room_for(edit self, run: Trial) {
  for reading in run.readings {
    @seconds = max(@seconds, reading.ticks.ceil_div(600) * 10)
    @squares = max(@squares, reading.gaps.sum().ceil_div(square))
  }
}

fn Plot.at(self, ticks: Int, length: Int) -> Point {
  @area.at(F64(ticks) / F64(@seconds * 60), 1.0 - F64(length) / F64(@squares * square))
}

// The line above the first `count` gaps.
fn Plot.edge(self, run: Trial, count: Int) -> List<Point> {
  run.readings.map(reading => @at(reading.ticks, reading.gaps[..count].sum()))
}

pub fn title(run: Trial) -> Text { "Trial {run.number}, {run.day.title}: gaps, in squares" }

// The title goes above the axes, and the key below. This is in units of the lettering.
fn axes_in(area: Area, lettering: F64) -> Area {
  (width, height) = (area.width() / lettering, area.height() / lettering)
  Area { left: 20, top: title_height, right: width - 4.0, bottom: height - key_height }
}

pub fn draw(pen: Pen, area: Area, lettering: F64, run: Trial, previous: Trial?, gaps: [Int]) {
  (width, height) = (area.width() / lettering, area.height() / lettering)
  plot = Plot(axes_in(area, lettering), run, previous: previous)
  placed(pen, area.at(0, 0), 0.0, lettering, () => {
    write(pen, title(run), point(0, 17), min(0.82, width / handwriting.width(title(run))))
    draw_bands(pen, plot, run)
    if previous is some(earlier) { draw_pencil_line(pen, plot, earlier) }
    draw_axes(pen, plot)
    draw_key(pen, point(8, height - 14.0), point(width - 10.0, height - 14.0), gaps)
  })
}

fn draw_bands(pen: Pen, plot: Plot, run: Trial) {
  var below = plot.edge(run, 0)
  for bus in 1..bus_count {
    above = plot.edge(run, bus)
    wash(pen, above + below.reversed(), "{liveries[bus]}b0")
    line(pen, above, width: if bus == bus_count - 1 { 1.5 } else { 0.7 })
    below = above
  }

  if run.found_at is some(tick) {
    // It's on the top line, which only on Sunday hasn't come down to the axis.
    ring = round(plot.at(tick, run.readings.last()?.gaps.sum() else 0), 6.5)
    line(pen, ring + [ring[0] + point(1.5, 2)], color: red_ink, width: 1.5)
  }
}

pub fn pencil_label(earlier: Trial) -> Text { "Trial {earlier.number}, {earlier.day.title}" }

// It goes over the bands, which could otherwise hide it. Its label is under the axis.
fn draw_pencil_line(pen: Pen, plot: Plot, earlier: Trial) {
  line(pen, plot.edge(earlier, bus_count - 1), color: pencil, width: 1.8)
  start = plot.area.at(0, 1) + point(4, 14)
  line(pen, [start, start + point(12, 0)], color: pencil, width: 1.8)
  label = pencil_label(earlier)
  size = min(0.62, (plot.area.width() - 58.0) / handwriting.width(label))
  write(pen, label, start + point(17, 5), size, color: pencil, weight: 2.0)
}

fn draw_axes(pen: Pen, plot: Plot) {
  origin = plot.area.at(0, 1)
  line(pen, freehand(plot.area.at(0, 0) - point(0, 5), origin + point(0, 4)))
  line(pen, freehand(origin - point(4, 0), plot.area.at(1, 1), seed: 30))
  write_centered(pen, "{plot.squares}", plot.area.at(0, 0) - point(13, 0), 0.62, color: pencil)
  write_centered(pen, "0", origin + point(-11, 3), 0.62, color: pencil)
  write_centered(pen, "{plot.seconds} s", plot.area.at(1, 1) + point(-13, 14), 0.62, color: pencil)
}

// The six buses in a row, with each gap written between its two.
fn draw_key(pen: Pen, from: Point, to: Point, gaps: [Int]) {
  interval = (to - from) / F64(bus_count - 1)
  for bus, livery in liveries {
    size = min(1.0, interval.x / 46.0)
    placed(pen, from + interval * F64(bus), 0.0, size, () => draw_little_bus(pen, livery))
  }

  for i, gap in gaps {
    write_centered(pen, in_squares(gap), from + interval * (F64(i) + 0.5), 0.66)
  }
}

fn draw_little_bus(pen: Pen, livery: Str) {
  body = [point(-9, 5), point(-9, -2), point(-7, -6), point(9, -6), point(9, 5)]
  shape(pen, body, livery, width: 1.0)
  line(pen, [point(-5, -2), point(5.5, -2)], color: cream, width: 2.8)
  for axle in [-4.5, 4.5] { dot(pen, point(axle, 5.2), 2.2, blue_black) }
}
