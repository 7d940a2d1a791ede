// How the creature curls round the sign. The ring is cut to fit the creature, wide if it's spread
// out and snug if it's together, so curling up never has to change a gap.
import math { tau }
import ../geometry { Area, Point, angle_of, direction }
import ./track { Track, on_page }

// The room that's left between the leader's nose and the last bus's tail.
const feeler_room = 84.0

// The ring keeps this far from the edge of the field if it can, and this far from the sign.
const edge_room = 30.0
const sign_room = 36.0

// The track aims this many radians further round the ring.
const lead_angle = 0.45

data Ring { center: Point, radius: F64 }

// Near an edge, the ring slides inward as far as it can with the sign still inside it.
fn ring_around(sign: Point, body_length: Int, field: Area) -> Ring {
  radius = (on_page(body_length) + feeler_room) / tau
  inward = field.inset(radius + edge_room).nearest(sign) - sign
  slide = min(inward.length(), radius - sign_room)
  Ring { center: sign + inward.normalize_or_zero() * slide, radius }
}

pub type Coil {
  pub readonly sign: Point,
  // This is 1 for clockwise, and -1 for the other way.
  spin: F64,
  // The place where the track joined the ring.
  joined_at: Int? = none,
}

// The creature curls whichever way it's already leaning.
pub fn Coil.new(sign: Point, line: Track) -> Coil {
  is_clockwise = (line.tip() - sign).cross(direction(line.heading)) >= 0.0
  Coil { sign, spin: if is_clockwise { 1.0 } else { -1.0 } }
}

// Whether there's enough track on the ring to hold the whole creature.
pub fn Coil.is_complete(self, line: Track, body_length: Int) -> Bool {
  @joined_at is some(place) and line.end() - place >= body_length
}

pub fn Coil.lay(edit self, edit line: Track, body_length: Int, field: Area) {
  ring = ring_around(@sign, body_length, field)
  outward = line.tip() - ring.center
  alignment = outward.normalize_or_zero().cross(direction(line.heading)) * @spin
  if @joined_at is none and (outward.length() - ring.radius).abs() < 12.0 and alignment > 0.93 {
    @joined_at = line.end()
  }

  // From a point on the ring, this goal lies exactly along the tangent.
  further_round = direction(angle_of(outward) + @spin * lead_angle)
  line.lay_toward(ring.center + further_round * (ring.radius / lead_angle.cos()))
}
