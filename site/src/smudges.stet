// The ink never quite dries, so the creature leaves a smudge wherever it lingers.
import ./geometry { Point }
import ./rules/convoy { bus_length }
import ./rules/creature { Creature }

pub const fading_ticks = 40 * 60
const most_smudges = 30

pub data Smudge { place: Int, center: Point, heading: F64, age: Int = 0 }

pub fn tick(edit smudges: List<Smudge>, animal: Creature) {
  for edit smudge in smudges { smudge.age += 1 }
  smudges.retain(smudge => smudge.age < fading_ticks)

  place = animal.route.convoy.front() - bus_length / 2
  is_lingering = animal.route.is_grazing(0) or animal.ticks_resting() > 0
  if is_lingering and smudges.last()?.place != place {
    smudges.push(Smudge {
      place,
      center: animal.track.point_at(place),
      heading: animal.track.heading_at(place),
    })

    if smudges.size > most_smudges { smudges.remove(0) }
  }
}
