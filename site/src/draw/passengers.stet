// The little pencil people, who stroll up, wait, and hop aboard.
import browser
import math { pi }
import ../geometry { Point, direction, ease, jitter, point, scatter }
import ../rules/convoy { bus_length, square }
import ../rules/creature { Creature }
import ../rules/stop { Passenger, Stop, boarding_ticks }
import ./ink { Pen, cream, curve, faintly, line, pencil, placed, round, shape }

const stroll_ticks = 22.0
const shading = "#c9c3b4"

type Belonging = nothing | hat | umbrella | briefcase | balloon | coat | dog

// A passenger as they appear at this moment.
pub data Person {
  feet: Point,
  seed: Int,
  // These go from 0 to 1, as the person comes to the stop and then gets on.
  arrival: F64,
  boarding: F64,
  is_hailing: Bool,
}

pub fn people(animal: Creature) -> List<Person> {
  claim result.size == animal.route.stops.sum(halt => halt.waiting.size)

  var found = List<Person>()
  for halt in animal.route.stops {
    for position, passenger in halt.waiting {
      boarding = if position == 0 { F64(halt.ticks_boarding) / F64(boarding_ticks) } else { 0.0 }
      found.push(person(animal, halt, passenger, boarding))
    }
  }

  found
}

fn person(animal: Creature, halt: Stop, passenger: Passenger, boarding: F64) -> Person {
  seed = halt.place / 100 + passenger.number * 17
  door = animal.track.point_at(halt.place - bus_length / 2)
  forward = direction(animal.track.heading_at(halt.place))
  side = forward.perpendicular() * (if jitter(halt.place) > 0.0 { 1.0 } else { -1.0 })
  arrival = ease(0.0, stroll_ticks, F64(passenger.ticks_waited))

  // A crowd queues along the curb, and a latecomer goes straight to the door.
  along = if halt.is_grazed { 0.0 } else { 16.0 * F64(passenger.number) - 8.0 }
  spot = door + forward * along + side * (50.0 - 16.0 * arrival) + scatter(seed) * 4.5
  is_hailing = animal.route.convoy.noses.any(nose => 0 < halt.place - nose < 7 * square)
  Person { feet: spot.mix(door + side * 11.0, boarding), seed, arrival, boarding, is_hailing }
}

pub fn draw(pen: Pen, who: Person, seconds: F64) {
  hop = point(0, 13.0 * (pi * who.boarding).sin())
  size = (1.15 + 0.14 * jitter(who.seed)) * (1.0 - 0.4 * who.boarding)
  lean = 0.06 * (seconds * 1.7 + F64(who.seed)).sin()
  faintly(pen, who.arrival, () => {
    placed(pen, who.feet - hop, lean, size, () => {
      draw_body(pen, who, seconds)
      draw_belonging(pen, Belonging.all[who.seed % Belonging.all.size])
    })
  })
}

fn sketch(pen: Pen, points: [Point]) { line(pen, points, color: pencil, width: 1.1) }

fn shade(pen: Pen, points: [Point]) { shape(pen, points, shading, edge: pencil, width: 1.0) }

fn draw_body(pen: Pen, who: Person, seconds: F64) {
  stride = 2.4 + 2.5 * (who.arrival * 3.0 * pi).sin()
  hand = if who.is_hailing {
    point(-6.5 + 1.8 * (seconds * 11.0 + F64(who.seed)).sin(), -21)
  } else {
    point(-4, -8.5)
  }

  sketch(pen, [point(-stride, 0), point(0, -8), point(stride, 0), point(stride + 1.5, 0)])
  sketch(pen, [point(0, -8), point(0.4, -16), point(-0.6, -9)])
  sketch(pen, [hand, point(0, -14), point(5, -9.5)])
  shape(pen, round(point(0, -19.5), 3.4, seed: who.seed), cream, edge: pencil, width: 1.1)
}

fn draw_belonging(pen: Pen, belonging: Belonging) {
  match belonging {
    :nothing => {}
    :hat => {
      shade(pen, [point(-2.8, -22), point(-2.4, -26.5), point(2.4, -26.5), point(2.8, -22)])
      sketch(pen, [point(-5.5, -21.8), point(5.5, -22.2)])
    }
    :umbrella => {
      sketch(pen, [point(5, -9), point(4, -27)])
      shade(pen, curve(point(-5.5, -25.5), point(3, -38), point(13, -27)))
    }
    :briefcase => shade(pen, [point(3, -8.5), point(9.5, -8.5), point(9.5, -3.5), point(3, -3.5)])
    :balloon => {
      sketch(pen, curve(point(5, -9.5), point(10, -18), point(8, -28)))
      shade(pen, round(point(8, -32), 4.2))
    }
    :coat => shade(pen, [point(0, -16), point(4.5, -5), point(-4.5, -5)])
    :dog => {
      sketch(pen, [point(5, -9.5), point(9, -7), point(14, -6)])
      sketch(pen, [
        point(6, -6), point(8, -3.5), point(7.5, 0), point(8, -3.5), point(13, -3.5),
        point(13.5, 0),
      ])
      shade(pen, [point(13, -3.5), point(13.5, -8), point(17.5, -5)])
    }
  }
}
