// How each bus carries itself. This only reads the creature, so nothing here can change a gap.
import ./geometry { Point, direction, point }
import ./rules/convoy { bus_count, bus_length }
import ./rules/creature { Creature }

pub data Pose {
  // The leader is bus 0.
  bus: Int,
  center: Point,
  // The way that the bus faces, as a vector of length 1.
  forward: Point,
}

// The point on the paper that's so far toward the bus's nose, and so far to its right.
pub fn Pose.ground(self, along: F64, across: F64) -> Point {
  @center + @forward * along + @forward.perpendicular() * across
}

// The page is seen from above and a little in front, so a height is drawn straight up it.
pub fn Pose.at(self, along: F64, across: F64, up: F64) -> Point {
  @ground(along, across) - point(0, up)
}

pub fn poses(animal: Creature) -> List<Pose> {
  List.filled_by(bus_count, bus => standing(animal, bus))
}

// Both axles stay on the track.
fn standing(animal: Creature, bus: Int) -> Pose {
  nose = animal.route.convoy.noses[bus]
  front = animal.track.point_at(nose - bus_length / 6)
  back = animal.track.point_at(nose - bus_length * 5 / 6)
  Pose { bus, center: front.mix(back, 0.5), forward: (front - back).normalize_or_zero() }
}
