// One bus, in ink and watercolor. It's a box, of which only the faces toward the reader are drawn.
import browser
import math { pi }
import ../gait { Pose }
import ../geometry { Point, direction, point }
import ./ink { Pen, blue_black, brass, cream, dot, line, liveries, round, scatter, shape, wash }

const half_length = 28.0
const half_width = 11.5
const corner = 5.0

// These are heights above the road.
const skirt = 4.0
const sill = 15.0
const lintel = 23.0
const roof = 26.5

const glass = "#dcecee"
const sides = [-1.0, 1.0]

pub fn draw_shadow(pen: Pen, pose: Pose) {
  shadow = floor_plan(pose.bus).map(spot => pose.ground(spot.x, spot.y * 1.15) + point(4, 2))
  wash(pen, shadow, "rgb(60 62 90 / 0.16)")
}

pub fn draw(pen: Pen, pose: Pose) {
  draw_body(pen, pose)
  for side in sides {
    if shows_side(pose, side) { draw_side(pen, pose, side) }
  }

  if pose.forward.y > 0.0 { draw_face(pen, pose) } else { draw_back(pen, pose) }
}

fn shows_side(pose: Pose, side: F64) -> Bool { pose.forward.x * side > 0.0 }

// A rounded rectangle, going clockwise, and a little different for each bus.
fn floor_plan(bus: Int) -> List<Point> {
  var plan = List<Point>()
  for quarter, toward in [point(1, 1), point(-1, 1), point(-1, -1), point(1, -1)] {
    center = toward.times(point(half_length - corner, half_width - corner))
    for i in 0..4 {
      angle = (F64(quarter) + F64(i) / 3.0) * pi / 2.0
      plan.push(center + direction(angle) * corner + scatter(bus * 4 + quarter) * 0.5)
    }
  }

  plan
}

// The edges that face the reader are drawn at the skirt, and the others at the roof.
fn silhouette(pose: Pose, plan: [Point]) -> List<Point> {
  var points = List<Point>()
  for i, from in plan {
    to = plan[(i + 1) % plan.size]
    up = if pose.ground(to.x, to.y).x < pose.ground(from.x, from.y).x { skirt } else { roof }
    points.extend([pose.at(from.x, from.y, up), pose.at(to.x, to.y, up)])
  }

  points
}

fn draw_body(pen: Pen, pose: Pose) {
  plan = floor_plan(pose.bus)
  body = silhouette(pose, plan)
  livery = liveries[pose.bus]

  // The paint has strayed a little outside the lines.
  wash(pen, body.map(spot => spot + point(1.8, 1.4)), "{livery}66")
  shape(pen, body, livery, width: 1.5)
  shape(pen, plan.map(spot => pose.at(spot.x, spot.y, roof)), "rgb(255 250 225 / 0.3)", width: 1.0)
  wash(pen, plan.map(spot => pose.at(spot.x * 0.84, spot.y * 0.68, roof + 0.8)), "{cream}dd")
}

// An upright rectangle, between two points of the floor plan and two heights.
fn panel(pose: Pose, from: Point, to: Point, low: F64, high: F64) -> List<Point> {
  [
    pose.at(from.x, from.y, low),
    pose.at(to.x, to.y, low),
    pose.at(to.x, to.y, high),
    pose.at(from.x, from.y, high),
  ]
}

fn draw_window(pen: Pen, pose: Pose, from: Point, to: Point) {
  shape(pen, panel(pose, from, to, sill, lintel), glass, width: 0.8)
}

fn draw_side(pen: Pen, pose: Pose, side: F64) {
  across = side * half_width
  for along in [-23.0, -14.5, 5.5] {
    draw_window(pen, pose, point(along, across), point(along + 6.5, across))
  }

  for axle in [-16.0, 9.0] {
    for (radius, color) in [(4.8, blue_black), (2.0, cream)] {
      wash(pen, round(point(axle, 4.4), radius).map(spot => pose.at(spot.x, across, spot.y)), color)
    }
  }
}

fn draw_face(pen: Pen, pose: Pose) {
  draw_window(pen, pose, point(half_length, -7.5), point(half_length, 7.5))
  for side in sides {
    shape(pen, round(pose.at(half_length, side * 6.5, 10.0), 2.1), brass, width: 0.7)
  }
}

fn draw_back(pen: Pen, pose: Pose) {
  draw_window(pen, pose, point(-half_length, -6), point(-half_length, 6))
  for side in sides {
    dot(pen, pose.at(-half_length, side * 6.5, 9.0), 1.5, "#8f231b")
  }
}
