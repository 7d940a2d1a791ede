// One bus, in ink and watercolor. It's a box, of which only the faces toward the reader are drawn.
import browser
import math { pi }
import ../gait { Pose, bus_height, half_length, half_width }
import ../geometry { Point, direction, point, scatter }
import ./ink {
  Pen, blue_black, brass, cream, curve, dot, faintly, line, liveries, round, shape, wash,
}
import ./script

const corner = 5.0

// These are heights above the road.
const skirt = 4.0
const sill = 13.0
const lintel = 21.0
const roof = bus_height

const glass = "#dcecee"
const sides = [-1.0, 1.0]

// The blush is much paler than No. 1's red, so that it shows there too.
const pink = "#ff9ec4"
const rose = "#e8337c"

// Where the middle of the doorway is along a side, and the width of each of its two leaves.
const doorway = 0.0
const leaf = 4.8

pub fn draw_shadow(pen: Pen, pose: Pose) {
  shadow = floor_plan(pose.bus).map(spot => pose.ground(spot.x, spot.y * 1.15) + point(4, 2))
  wash(pen, shadow, "rgb(60 62 90 / 0.16)")
}

pub fn draw(pen: Pen, pose: Pose, seconds: F64) {
  for side in sides {
    if not shows_side(pose, side) and pose.doors > 0.0 { draw_door(pen, pose, side) }
  }

  draw_body(pen, pose)
  for side in sides {
    if shows_side(pose, side) { draw_side(pen, pose, side) }
  }

  if pose.forward.y > 0.0 { draw_face(pen, pose) } else { draw_back(pen, pose) }
  for side in sides { draw_mirror(pen, pose, side, seconds) }
}

fn shows_side(pose: Pose, side: F64) -> Bool { pose.forward.x * side > 0.0 }

// A rounded rectangle, going clockwise, and a little different for each bus.
fn floor_plan(bus: Int) -> List<Point> {
  var plan = List<Point>()
  for quarter, toward in [point(1, 1), point(-1, 1), point(-1, -1), point(1, -1)] {
    center = toward.times(point(half_length - corner, half_width - corner))
    for i in 0..4 {
      angle = (F64(quarter) + F64(i) / 3.0) * pi / 2.0
      plan.push(center + direction(angle) * corner + scatter(bus * 4 + quarter) * 0.5)
    }
  }

  plan
}

// The edges that face the reader are drawn at the skirt, and the others at the roof.
fn silhouette(pose: Pose, plan: [Point]) -> List<Point> {
  var points = List<Point>()
  for i, from in plan {
    to = plan[(i + 1) % plan.size]
    up = if pose.ground(to.x, to.y).x < pose.ground(from.x, from.y).x { skirt } else { roof }
    points.extend([pose.at(from.x, from.y, up), pose.at(to.x, to.y, up)])
  }

  points
}

fn draw_body(pen: Pen, pose: Pose) {
  plan = floor_plan(pose.bus)
  body = silhouette(pose, plan)
  top = plan.map(spot => pose.at(spot.x, spot.y, roof))
  livery = liveries[pose.bus]

  // The paint has strayed a little outside the lines.
  wash(pen, body.map(spot => spot + point(1.8, 1.4)), "{livery}66")
  shape(pen, body, livery, width: 1.5)
  shape(pen, top, "rgb(255 250 225 / 0.3)", width: 1.0)
  wash(pen, plan.map(spot => pose.at(spot.x * 0.84, spot.y * 0.68, roof + 0.8)), "{cream}dd")
  if pose.blush > 0.0 {
    faintly(pen, pose.blush, () => draw_blush(pen, pose, body, top))
  }

  script.write_centered(pen, "{pose.bus + 1}", pose.at(0, 0, roof + 1.0), 0.58)
}

// It goes pink all over. Its cheeks are on the roof, which shows whichever way it faces.
fn draw_blush(pen: Pen, pose: Pose, body: [Point], top: [Point]) {
  shape(pen, body, pink, width: 1.5)
  shape(pen, top, pink, width: 1.0)
  for along in [-16.0, 16.0] {
    cheek = pose.at(along, 0, roof + 1.0)
    wash(pen, round(cheek, 7.0), "{rose}66")
    for x in [-3.4, 0.0, 3.4] {
      line(pen, [cheek + point(x + 1.2, -2.8), cheek + point(x - 1.2, 2.8)], color: rose)
    }
  }
}

// An upright rectangle, between two points of the floor plan and two heights.
fn panel(pose: Pose, from: Point, to: Point, low: F64, high: F64) -> List<Point> {
  [
    pose.at(from.x, from.y, low),
    pose.at(to.x, to.y, low),
    pose.at(to.x, to.y, high),
    pose.at(from.x, from.y, high),
  ]
}

fn draw_window(pen: Pen, pose: Pose, from: Point, to: Point) {
  shape(pen, panel(pose, from, to, sill, lintel), glass, width: 0.8)
}

fn draw_side(pen: Pen, pose: Pose, side: F64) {
  across = side * half_width
  for along in [-24.0, -14.7, 7.7, 17.0] {
    draw_window(pen, pose, point(along, across), point(along + 7.0, across))
  }

  for axle in [-16.5, 16.5] {
    for (radius, color) in [(4.8, blue_black), (2.0, cream)] {
      wash(pen, round(point(axle, 4.4), radius).map(spot => pose.at(spot.x, across, spot.y)), color)
    }
  }

  draw_door(pen, pose, side)
}

fn draw_face(pen: Pen, pose: Pose) {
  draw_window(pen, pose, point(half_length, -7), point(half_length, 7))
  for side in sides {
    lamp = if pose.doors > 0.5 { blue_black } else { brass }
    shape(pen, round(pose.at(half_length, side * 5.8, 9.5), 1.9), lamp, width: 0.7)
  }

  // The bumper turns up at the ends when the bus has company.
  smile = curve(point(-3, 7.5), point(0, 7.5 - 3.5 * pose.feelers), point(3, 7.5))
  line(pen, smile.map(spot => pose.at(half_length, spot.x, spot.y)), width: 0.9)
}

fn draw_back(pen: Pen, pose: Pose) {
  draw_window(pen, pose, point(-half_length, -6), point(-half_length, 6))
  for side in sides {
    dot(pen, pose.at(-half_length, side * 5.5, 8.5), 1.5, "#8f231b")
  }
}

// The two leaves swing outward, and show the lamplight inside.
fn draw_door(pen: Pen, pose: Pose, side: F64) {
  middle = point(doorway, side * half_width)
  opening = panel(pose, middle - point(leaf, 0), middle + point(leaf, 0), skirt, lintel)
  shape(pen, opening, brass, width: 0.8)
  swing = direction(pose.doors * 2.2) * (leaf * (1.0 + 0.6 * pose.doors))
  for toward in sides {
    hinge = middle - point(toward * leaf, 0)
    edge = hinge + swing.times(point(toward, side))
    shape(pen, panel(pose, hinge, edge, skirt, lintel), cream, width: 0.8)
  }
}

// A contented bus puts its mirrors out, and the leader's are as long as feelers. A frightened one
// folds them back against its sides.
fn draw_mirror(pen: Pen, pose: Pose, side: F64, seconds: F64) {
  is_leader = pose.bus == 0
  usual = if is_leader { 10.0 + 14.0 * pose.feelers } else { 5.0 + 6.0 * pose.feelers }
  reach = usual + (3.0 - usual) * pose.tuck
  alertness = (1.0 - 0.8 * pose.doors) * (1.0 - pose.tuck)
  sway = 0.25 * alertness * (seconds * (3.6 + 0.5 * side) - F64(pose.bus)).sin()
  splay = if is_leader { 0.55 } else { 1.25 }
  out = direction(side * (splay + (pi - splay) * pose.tuck) + sway) * reach
  root = point(half_length - 3.0, side * (half_width - 1.5))
  tip = pose.at(root.x + out.x, root.y + out.y, lintel + reach * (alertness - 0.5))
  bend = pose.at(root.x + out.x * 0.3, root.y + out.y * 0.3, roof + reach * 0.7 * alertness)
  line(pen, curve(pose.at(root.x, root.y, roof), bend, tip))
  shape(pen, round(tip, if is_leader { 3.4 } else { 2.2 }), glass, width: 1.1)
}
