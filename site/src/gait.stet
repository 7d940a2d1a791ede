// How each bus carries itself. This only reads the creature, so nothing here can change a gap.
import math { pi, tau }
import ./geometry { Point, distance, ease, point }
import ./rules/convoy { Convoy, bus_count, bus_length, neat_gap }
import ./rules/creature { Creature }
import ./rules/fright { standing_ticks }
import ./rules/stop { boarding_ticks }

pub const half_length = 29.0
pub const half_width = 10.0
pub const bus_height = 24.0
const ripple_height = 11.0

// The sigh is a short breath in, and then a long one out.
pub const breath_in_ticks = 24
pub const sigh_ticks = 190

// A frightened bus has its mirrors out again, and has lost its blush, this long after it began.
const untucked_ticks = standing_ticks + 15
const blush_ticks = 115

pub data Pose {
  // The leader is bus 0.
  bus: Int,
  center: Point,
  // The way that the bus faces, as a vector of length 1.
  forward: Point,
  // How far the bus is off the paper, and how much of that comes from climbing over another.
  lift: F64 = 0.0,
  climb: F64 = 0.0,
  // The rise for each unit toward the nose.
  tilt: F64 = 0.0,
  // Its height, as a multiple of the usual one.
  stature: F64 = 1.0,
  // These go from 0, for shut or folded, to 1.
  doors: F64 = 0.0,
  feelers: F64 = 0.0,
  // These are 1 while it stands in a fright, and then fade to 0.
  tuck: F64 = 0.0,
  blush: F64 = 0.0,
}

// The point on the paper that's so far toward the bus's nose, and so far to its right.
pub fn Pose.ground(self, along: F64, across: F64) -> Point {
  @center + @forward * along + @forward.perpendicular() * across
}

// The page is seen from above and a little in front, so a height is drawn straight up it.
pub fn Pose.at(self, along: F64, across: F64, up: F64) -> Point {
  @ground(along, across) - point(0, up * @stature + @lift + @tilt * along)
}

// What's lower on the page is nearer the reader, and so is a bus that has climbed on another.
pub fn Pose.nearness(self) -> F64 { @center.y + 4.0 * @climb }

// Whether a spot is in the bus's picture. That's its floor plan, at each height up to the roof.
pub fn Pose.covers(self, spot: Point) -> Bool {
  (ahead, right) = (@forward - point(0, @tilt), @forward.perpendicular())
  area = ahead.cross(right)
  for level in 0..=12 {
    offset = spot - @at(0, 0, bus_height * F64(level) / 12.0)
    (along, across) = (offset.cross(right) / area, ahead.cross(offset) / area)
    if along.abs() <= half_length and across.abs() <= half_width { return true }
  }

  false
}

// The parts of a pose that change gradually.
pub type Gait {
  // How far the ripple has traveled, in radians.
  phase: F64 = 0.0,
  // These go from 0 to 1.
  vigor: F64 = 0.0,
  doors: F64 = 0.0,
  contentment: List<F64> = List.filled(bus_count, 0.0),
}

pub fn Gait.new() -> Gait { Gait {} }

pub fn Gait.tick(edit self, animal: Creature) {
  // Neighbors share a joint, so for one to be stock-still, the whole ripple has to wait.
  if animal.fright.standing() is not none { return }

  @phase += 0.05 + F64(animal.pace) / 4500.0
  @vigor += (ease(0.0, 120.0, F64(animal.pace)) - @vigor) * 0.12

  // The doors open slowly, and snap shut.
  is_sighing = animal.ticks_resting() > breath_in_ticks
  @doors = (@doors + (if is_sighing { 0.016 } else { -0.12 })).clamp(0.0, 1.0)
  for bus in 0..bus_count {
    @contentment[bus] += (snugness(animal.route.convoy, bus) - @contentment[bus]) * 0.08
  }
}

// This is 1 for a bus that touches a neighbor, and 0 for one that's well clear of both.
fn snugness(buses: Convoy, bus: Int) -> F64 {
  nearest = min(buses.gap(max(bus, 1)), buses.gap(min(bus + 1, bus_count - 1)))
  ease(F64(neat_gap) / 2.0, 0.0, F64(nearest))
}

// The leader's pose comes first.
pub fn Gait.poses(self, animal: Creature) -> List<Pose> {
  claim result.size == 6 and every bus in 0..6 { result[bus].bus == bus }

  var poses = List<Pose>()
  for bus in reverse 0..bus_count {
    var pose = @pose(animal, bus)
    pose.climb = poses.map(behind => climb_over(pose, behind)).max() else 0.0
    pose.lift += pose.climb
    poses.insert(0, pose)
  }

  poses
}

fn Gait.pose(self, animal: Creature, bus: Int) -> Pose {
  nose = animal.route.convoy.noses[bus]

  // Both axles stay on the track.
  front = animal.track.point_at(nose - bus_length / 6)
  back = animal.track.point_at(nose - bus_length * 5 / 6)
  tuck = fading_fright(animal, bus, untucked_ticks)
  nose_lift = @ripple(bus) * @contentment[bus]
  tail_lift = @ripple(bus + 1) * @contentment[bus] + nibble(animal, nose) * (1.0 - tuck)
  Pose {
    bus,
    center: front.mix(back, 0.5),
    forward: (front - back).normalize_or_zero(),
    lift: (nose_lift + tail_lift) / 2.0,
    tilt: (nose_lift - tail_lift) / 60.0,
    stature: @stature(if tuck == 1.0 { 0.0 } else { F64(animal.ticks_resting()) }),
    doors: ease(0.0, 1.0, @doors),
    feelers: @contentment[bus] * (1.0 - tuck),
    tuck,
    blush: fading_fright(animal, bus, blush_ticks),
  }
}

fn fading_fright(animal: Creature, bus: Int, gone_at: Int) -> F64 {
  if animal.fright.bus != bus { return 0.0 }
  ease(F64(gone_at), F64(standing_ticks), F64(animal.fright.age))
}

// The height of the joint in front of a bus. Neighbors share a joint, so they move as one body.
fn Gait.ripple(self, joint: Int) -> F64 {
  wave = 0.5 + 0.5 * (@phase - F64(joint) * tau / 4.5).sin()
  wave * wave * ripple_height * @vigor
}

// A grazing bus tips up its tail once for each passenger.
fn nibble(animal: Creature, nose: Int) -> F64 {
  here = animal.route.stops.first_where(stop => stop.place == nose) else return 0.0
  5.0 * (pi * F64(here.ticks_boarding) / F64(boarding_ticks)).sin()
}

// It swells, sinks on its springs as the doors open, and then breathes in its sleep.
fn Gait.stature(self, ticks_resting: F64) -> F64 {
  swell = ease(0.0, F64(breath_in_ticks), ticks_resting) * (1.0 - @doors)
  1.0 + 0.16 * swell + @doors * (0.03 * (ticks_resting / 40.0).sin() - 0.06)
}

// Where the track crosses itself, a bus clambers over one that's further back in the line.
fn climb_over(pose: Pose, behind: Pose) -> F64 {
  if behind.bus == pose.bus + 1 { return 0.0 }
  var nearest = F64.infinity()
  for mine in [-20.0, 0.0, 20.0] {
    for theirs in [-20.0, 0.0, 20.0] {
      nearest = min(nearest, distance(pose.ground(mine, 0), behind.ground(theirs, 0)))
    }
  }

  ease(40.0, 16.0, nearest) * (behind.climb + bus_height)
}
