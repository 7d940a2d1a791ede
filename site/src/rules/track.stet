// The line that all six buses ride. It's laid a step at a time ahead of the leader, and turns a
// place along the route into a point on the page.
import math { pi }
import ../geometry { Point, angle_of, direction, distance, square_side, turn_between }
import ./convoy { square }

// The track has a point at each multiple of this place.
pub const step = square / 5

// A bus can't turn in a circle with a smaller radius than this.
pub const tightest_turn = 44.0

// Converts a length along the route to page units.
pub fn on_page(length: Int) -> F64 { F64(length) * square_side / F64(square) }

pub type Track {
  // The place of the first of the points.
  pub readonly start: Int,
  points: List<Point>,
  // The way that the track is going at its tip.
  pub readonly heading: F64,
}
  claim @points.size >= 2

// A track that starts at place 0, and ends going rightward at `tip`. It's laid backward from there,
// round each of the corners in turn and then straight on.
pub fn Track.new(tip: Point, length: Size, corners: [Point] = []) -> Track {
  var back = Track { start: 0, points: [tip, tip + direction(pi) * on_page(step)], heading: pi }
  var turns = 0
  while back.end() <= length {
    goal = corners.get(turns) else (back.tip() + direction(back.heading))
    if distance(back.tip(), goal) <= tightest_turn { turns += 1 }
    back.lay_toward(goal)
  }

  Track { start: 0, points: back.points.reversed(), heading: 0.0 }
}

pub fn Track.end(self) -> Int { @start + (@points.size - 1) * step }

pub fn Track.tip(self) -> Point { @points[@points.size - 1] }

// Lays one more step, turning as far toward `goal` as a bus can.
pub fn Track.lay_toward(edit self, goal: Point) {
  sharpest = on_page(step) / tightest_turn
  @heading += turn_between(@heading, angle_of(goal - @tip())).clamp(-sharpest, sharpest)
  @points.push(@tip() + direction(@heading) * on_page(step))
}

// Beyond either end, the track is taken to go straight on.
pub fn Track.point_at(self, place: Int) -> Point {
  index = ((place - @start) / step).clamp(0, @points.size - 2)
  @points[index].mix(@points[index + 1], F64(place - @start - index * step) / F64(step))
}

pub fn Track.heading_at(self, place: Int) -> F64 {
  angle_of(@point_at(place) - @point_at(place - step))
}

pub fn Track.forget_before(edit self, place: Int) {
  count = ((place - @start) / step).clamp(0, @points.size - 2)
  @points.remove_range(0, count)
  @start += count * step
}
