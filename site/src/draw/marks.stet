// What the creature leaves on the paper: tire prints and smudges.
import browser
import ../geometry { direction, ease, jitter, point, scatter }
import ../rules/convoy { bus_length, square }
import ../rules/creature { Creature }
import ../smudges { Smudge, fading_ticks }
import ./ink { Pen, blue_black, curve, dot, faintly, line, placed, round, wash }

const print_spacing = square / 2
const print_length = square / 5

// The prints fade away over this length behind the last bus.
const fading_length = 60 * square

pub fn draw_tire_prints(pen: Pen, animal: Creature) {
  buses = animal.route.convoy
  from = max(buses.rear() - fading_length, animal.track.start)
  for i in from.ceil_div(print_spacing)..(buses.front() - bus_length / 2) / print_spacing {
    place = i * print_spacing
    freshness = 1.0 - F64(max(0, buses.rear() - place)) / F64(fading_length)
    faintly(pen, freshness * (0.2 + 0.1 * jitter(i)), () => draw_print(pen, animal, place))
  }
}

fn draw_print(pen: Pen, animal: Creature, place: Int) {
  heel = animal.track.point_at(place)
  toe = animal.track.point_at(place + print_length)
  aside = (toe - heel).normalize_or_zero().perpendicular() * 7.0
  line(pen, [heel + aside, toe + aside], width: 1.8)
  line(pen, [heel - aside, toe - aside], width: 1.8)
}

// A blot that has been dragged the way that the bus went, with a little spatter.
pub fn draw_smudge(pen: Pen, smudge: Smudge) {
  age = F64(smudge.age)
  seed = smudge.place / 10
  faintly(pen, ease(0.0, 40.0, age) * ease(F64(fading_ticks), 0.0, age), () => {
    placed(pen, smudge.center, smudge.heading, 1.0 + 0.3 * jitter(seed), () => {
      for i in 0..5 {
        start = scatter(seed + i) * 5.0
        end = start + point(26.0 + 14.0 * jitter(seed - i), 3)
        wash(pen, round(start, 6.5 + 3.0 * jitter(seed + i), seed: i), "{blue_black}14")
        line(pen, curve(start, start + point(14, -2), end), color: "{blue_black}12", width: 3.5)
        dot(pen, scatter(seed + i + 9) * 22.0, 1.0 + 0.6 * jitter(seed + i), "{blue_black}80")
      }
    })
  })
}
