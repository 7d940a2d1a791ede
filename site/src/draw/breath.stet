// The sigh, as curls of air that drift from the doors.
import browser
import math { pi }
import ../gait { Pose, breath_in_ticks, sigh_ticks }
import ../geometry { Point, angle_of, direction, point }
import ./ink { Pen, faintly, line, pencil, placed }

pub fn draw(pen: Pen, poses: [Pose], sign: Point, ticks_resting: Int) {
  part = F64(ticks_resting - breath_in_ticks) / F64(sigh_ticks)
  if part <= 0.0 or part >= 1.0 { return }
  faintly(pen, (pi * part).sin(), () => {
    for pose in poses { draw_puff(pen, pose, sign, part) }
  })
}

// It breathes away from the sign, out of politeness.
fn draw_puff(pen: Pen, pose: Pose, sign: Point, part: F64) {
  side = if pose.forward.cross(pose.center - sign) > 0.0 { 1.0 } else { -1.0 }
  outward = angle_of(pose.forward.perpendicular() * side)
  for (along, fan) in [(-10.0, 0.25), (16.0, -0.25)] {
    start = pose.at(along, side * (20.0 + 26.0 * part), 12.0)
    placed(
      pen,
      start,
      outward + fan * side,
      0.6 + 0.7 * part,
      () => line(pen, wisp(), color: pencil),
    )
  }
}

// A line that ends in a spiral.
fn wisp() -> List<Point> {
  var points: List<Point> = [point(0, 0), point(8, 1.2)]
  for i in 0..16 {
    points.push(point(18, -5.5) + direction(pi / 2.0 - F64(i) * 0.5) * (6.5 - F64(i) * 0.32))
  }

  points
}
