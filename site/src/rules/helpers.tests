// What the tests of the rules share. Those that open the page have page_tests/helpers/.
import ../geometry { Area, direction }
import ../layout { Layout }
import ./creature { Creature }

pub const meadow = Area { left: 0, top: 0, right: 900, bottom: 700 }
pub const laptop = Layout(1366, 768)

// A side of the window, from that of a watch to that of a wall.
pub type Pixels = Int where 160 <= it <= 8000

// Leads the creature for one tick, the `tick`th, round a wide circle in the middle of its field.
pub fn lead_round(
  edit creature: Creature,
  tick: Int,
  ticks_a_radian: F64 = 80.0,
  radius: F64 = 260.0,
) {
  creature.move_sign(creature.field.center() + direction(F64(-tick) / ticks_a_radian) * radius)
  creature.tick()
}

// How many are in the queue at a bus's door. The leader is bus 0.
pub fn count_boarding(creature: Creature, bus: Int) -> Int {
  route = creature.route
  route.stops.filter(stop => stop.place == route.convoy.noses[bus]).sum(stop => stop.waiting.size)
}
