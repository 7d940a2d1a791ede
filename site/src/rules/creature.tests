import math { tau }
import ../geometry { angle_of, direction, distance, point, turn_between }
import ./helpers { count_boarding, laptop, lead_round, meadow }

fn hold_still(edit creature: Creature, seconds: Int) {
  for _ in 0..seconds * 60 { creature.tick() }
}

// Leads the creature round a wide circle, and returns how many seconds it took to bunch.
fn lead_until_together(edit creature: Creature) -> Int {
  for tick in 0..120 * 60 {
    if creature.route.convoy.is_together() { return tick / 60 }
    lead_round(edit creature, tick)
  }

  panic("the buses never found each other")
}

fn noses(creature: Creature) -> List<Point> {
  creature.route.convoy.noses.map(nose => creature.track.point_at(nose))
}

// How much of a full turn the creature makes round the sign, from its nose to its tail.
fn turns_round_sign(creature: Creature) -> F64 {
  buses = creature.route.convoy
  body = List.filled_by(41, i => creature.track.point_at(buses.rear() + buses.length() * i / 40))
  bearings = body.map(part => angle_of(part - creature.trail.sign))
  var total = 0.0
  for i in 1..bearings.size { total += turn_between(bearings[i - 1], bearings[i]) }
  total.abs() / tau
}

test "led about, the six soon find each other" {
  var creature = Creature(meadow, each(0..20))
  expect 8 <= lead_until_together(edit creature) <= 45
}

// Holds still for ten seconds, and returns how much ground each bus has lost by grazing.
fn ground_lost(edit creature: Creature) -> List<Int> {
  var lost = List.filled(6, 0)
  for _ in 0..10 * 60 {
    for bus in 0..6 {
      if creature.route.is_grazing(bus) { lost[bus] += creature.pace }
    }

    creature.tick()
  }

  lost
}

test "led in fits and starts, the leader still loses the most ground at each stop" {
  var creature = Creature(meadow, 1), meals = 0
  for nudge in 0..20 {
    creature.move_sign(meadow.center() + direction(F64(nudge) * 2.0) * 20.0)
    lost = ground_lost(edit creature)
    if lost.sum() == 0 { continue }
    expect (lost[1..].max() else 0) < lost[0]
    meals += 1
  }

  expect meals >= 5
}

test "all six go round a corner in the trail, and don't cut across to the sign" {
  var creature = Creature(meadow, 1), visitors = List<Int>()
  corner = point(836, 100)
  creature.move_sign(corner)
  creature.move_sign(point(200, 100))
  for _ in 0..20 * 60 {
    creature.tick()
    for bus, nose in noses(creature) {
      if distance(nose, corner) < 40.0 and not visitors.has(bus) { visitors.push(bus) }
    }
  }

  expect visitors == [0, 1, 2, 3, 4, 5]
}

// How far the sign goes to either side, from just over a tremble to a wide sweep.
type Swing = Int where 15 <= it <= 250

test "however the sign is waved, the creature keeps walking and meeting passengers" (
  across: u8,
  down: u8,
  swing: Swing,
  bearing: u8,
  seed: u8,
) {
  var creature = Creature(meadow, seed), meals = Set<Int>()
  middle = creature.range().inset(F64(swing)).at(F64(across) / 255.0, F64(down) / 255.0)
  for _ in 0..20 {
    front = creature.route.convoy.front()
    for tick in 0..2 * 60 {
      offset = F64(swing) * (tau * F64(tick) / 60.0).sin()
      creature.move_sign(middle + direction(F64(bearing)) * offset)
      creature.tick()
      if creature.route.is_grazing(0) { meals.add(creature.route.convoy.front()) }
    }

    expect creature.route.convoy.front() - front >= square
  }

  expect meals.size >= 3
}

test "a sign that's waved about and then carried steadily away is followed" {
  var creature = Creature(Area { ..meadow, right: 2400 }, 1)
  for tick in 0..20 * 60 + each(0, 100, 200, 300) {
    creature.move_sign(point(2000.0 + 40.0 * (F64(tick) / 10.0).sin(), 350))
    creature.tick()
  }

  stride = point(each(0.3, 0.6, 1.0, 1.5), 0)
  while creature.trail.sign.x > 200.0 {
    creature.move_sign(creature.trail.sign - stride)
    creature.tick()
    expect distance(noses(creature)[0], creature.trail.sign) < 350.0
  }
}

test "all six slow to a third of their best pace while any of them grazes" {
  var creature = Creature(meadow, 1), best = 0, best_grazing = 0
  for tick in 0..20 * 60 {
    lead_round(edit creature, tick, ticks_a_radian: 50.0)
    best = max(best, creature.pace)
    if creature.route.stops.any(stop => stop.ticks_boarding >= 6) {
      best_grazing = max(best_grazing, creature.pace)
    }
  }

  expect 0 < best_grazing <= best / 3
}

test "a page that shrinks brings the sign in with it" {
  var creature = Creature(meadow, 1)
  creature.move_sign(point(800, 600))
  creature.resize(Area { ..meadow, right: 500, bottom: 400 })
  expect creature.trail.sign == point(436, 336)
}

test "a bunched creature curls snugly round a still sign" {
  var creature = Creature(meadow, 1)
  _ = lead_until_together(edit creature)
  creature.move_sign(point(450, 350))
  hold_still(edit creature, 20)
  expect creature.activity is :resting(_)
  expect noses(creature).all(nose => 60.0 < distance(nose, point(450, 350)) < 85.0)
  expect 0.75 < turns_round_sign(creature) < 0.95
}

test "with nobody to pick up, the creature curls up with its gaps as they were" {
  var creature = Creature(meadow, 1)
  hold_still(edit creature, 10)
  expect creature.activity is :resting(_) and creature.route.convoy.is_neat()
}

test "moving the sign wakes the creature" {
  var creature = Creature(meadow, 1)
  hold_still(edit creature, 10)
  creature.move_sign(point(100, 100))
  hold_still(edit creature, 1)
  expect creature.activity is :following and creature.pace > 0
}

test "a twitch of the sign doesn't wake the creature" {
  var creature = Creature(meadow, 1)
  creature.move_sign(creature.trail.sign - point(371.5, 0))
  hold_still(edit creature, 20)
  creature.move_sign(creature.trail.sign - point(1, 0))
  hold_still(edit creature, 1)
  expect creature.ticks_resting() > 60
}

test "spacing out takes less than a second, and the leader stays put" {
  var creature = Creature(meadow, 1)
  _ = lead_until_together(edit creature)
  front = creature.route.convoy.front()
  creature.space_out()
  for _ in 0..48 { creature.tick() }
  expect creature.route.convoy.is_neat() and creature.route.convoy.front() == front
  expect creature.activity is :following
}

// Stop-and-go leading can stretch a gap to about nine squares.
test "spacing out takes less than a second even if a gap has grown very wide" {
  var route = Route(kept_behind)
  while route.convoy.gap(1) < 12 * square {
    if route.stops.is_empty() { route.open_stop(route.convoy.front() + square, 2) }
    route.tick(if route.is_grazing(0) { 0 } else { grazing_pace })
  }

  track = Track(meadow.center(), route.convoy.front())
  var creature = Creature { ..Creature(meadow, 1), route, track }
  creature.space_out()
  for _ in 0..59 {
    if creature.activity is :spreading(_) { creature.tick() }
  }

  expect creature.activity is :following and creature.route.convoy.is_neat()
}

type Gesture = move(u8, u8) | click | pause(u8) | resize(u8, u8)

fn perform(edit creature: Creature, gesture: Gesture) {
  match gesture {
    :move(x, y) => creature.move_sign(point(F64(x), F64(y)) * 5.0)
    :click => creature.space_out()
    :resize(x, y) => creature.resize(Area { ..meadow, right: F64(x) * 8.0, bottom: F64(y) * 8.0 })
    :pause(ticks) => for _ in 0..ticks {
      creature.tick()
      expect creature.track.start <= creature.route.convoy.rear()
      expect creature.route.convoy.front() <= creature.track.end()
    }
  }
}

test "after any handling, the creature stays on its track and curls round the sign" (
  gestures: List<Gesture>,
  seed: u8,
) {
  var creature = Creature(meadow, seed)
  for gesture in gestures { perform(edit creature, gesture) }
  hold_still(edit creature, 30)
  expect creature.activity is :resting(_)
  expect 0.6 < turns_round_sign(creature) < 1.0
}

test "in a corner, the creature curls round the sign without lying on it" {
  var creature = Creature(meadow, each(0..12))
  for x in [0.0, 300.0, 0.0] { creature.move_sign(point(x, 0)) }
  hold_still(edit creature, 30)
  expect noses(creature).filter(nose => distance(nose, creature.trail.sign) < 30.0) == []
  expect turns_round_sign(creature) > 0.6
}

test "if the page is resized while the creature curls, it doesn't end up on its own tail" {
  var creature = Creature(meadow, 0)
  hold_still(edit creature, 1)
  creature.resize(Area { ..meadow, right: 984, bottom: 520 })
  hold_still(edit creature, 30)
  expect 0.6 < turns_round_sign(creature) < 1.0
}

// Sweeps the sign from one spot to another, all over the field, for half a minute.
fn scribble(edit creature: Creature, seed: Int) {
  var rng = random.new(seed)
  for _ in 0..90 {
    (from, to) = (creature.trail.sign, creature.field.at(rng.float(), rng.float()))
    for tick in 1..=20 {
      creature.move_sign(from.mix(to, F64(tick) / 20.0))
      creature.tick()
    }
  }
}

fn seconds_to_rest(edit creature: Creature) -> F64 {
  for tick in 1..=60 * 60 {
    creature.tick()
    if creature.activity is :resting(_) { return F64(tick) / 60.0 }
  }

  panic("the creature never rested")
}

test "after a scribble, the creature typically rests within 8 seconds, and always within 12" {
  var times = List<F64>()
  for seed in 0..20 {
    var creature = Creature(laptop.field, seed)
    scribble(edit creature, seed)
    times.push(seconds_to_rest(edit creature))
    expect 0.6 < turns_round_sign(creature) < 1.0
  }

  expect times.filter(time => time > 12.0) == []
  expect times.count(time => time <= 8.0) >= 10
}

test "after ordinary leading, the creature typically rests within 8 seconds, and always within 12" {
  var times = List<F64>()
  for seconds in 1..=20 {
    var creature = Creature(laptop.field, seconds)
    for tick in 0..seconds * 60 {
      lead_round(edit creature, tick, ticks_a_radian: 60.0, radius: 240.0)
    }

    times.push(seconds_to_rest(edit creature))
  }

  expect times.filter(time => time > 12.0) == []
  expect times.count(time => time <= 8.0) >= 10
}

// The time is only promised for this size of window, so here there's no resizing.
test "after any leading, and wherever the sign is then put, the creature rests within 12 seconds" (
  gestures: List<Gesture>,
  across: u8,
  down: u8,
  seed: u8,
) {
  var creature = Creature(laptop.field, seed)
  for gesture in gestures.filter(gesture => gesture is not :resize(_, _)) {
    perform(edit creature, gesture)
  }

  creature.move_sign(laptop.field.at(F64(across) / 255.0, F64(down) / 255.0))
  expect seconds_to_rest(edit creature) <= 12.0
  expect 0.6 < turns_round_sign(creature) < 1.0
}

// The size of each queue that the leader finds, in two minutes of being led round a wide circle.
fn queues_found(day: Day) -> Set<Int> {
  var creature = Creature(meadow, 1, day: day), found = Map<Int, Int>()
  for tick in 0..120 * 60 {
    lead_round(edit creature, tick, ticks_a_radian: 50.0)
    for stop in creature.route.stops.filter(stop => stop.place == creature.route.convoy.front()) {
      found[stop.place] = max(found.get(stop.place) else 0, stop.waiting.size)
    }
  }

  Set.of(found.values())
}

test "given time, a Weekday's crowds are three to five, Market day's six to eight, and Sunday has none" {
  expect queues_found(:weekday) == Set.of([3, 4, 5])
  expect queues_found(:market) == Set.of([6, 7, 8])
  expect queues_found(:sunday).is_empty()
}

test "on an empty stretch all six stand for a fright's half second, and go on with the same gaps" {
  var creature = Creature(meadow, 1, day: :sunday)
  for tick in 0..60 { lead_round(edit creature, tick) }
  buses = copy creature.route.convoy
  creature.frighten(each(0..6))
  for tick in 60..90 { lead_round(edit creature, tick) }
  expect creature.route.convoy == buses
  lead_round(edit creature, 90)
  expect creature.route.convoy.front() > buses.front()
  for tick in 91..151 { lead_round(edit creature, tick) }
  expect creature.route.convoy.is_neat() and creature.route.convoy.front() > buses.front() + square
}

test "a fright in the middle of a caterpillar doesn't part it" {
  var creature = Creature(meadow, 1)
  _ = lead_until_together(edit creature)
  creature.frighten(each(0..6))
  for tick in 0..120 {
    lead_round(edit creature, tick)
    expect creature.route.convoy.is_together()
  }
}

// The leader has just pulled up at a queue of at least four.
fn at_a_long_queue() -> Creature {
  var creature = Creature(meadow, 1), tick = 0
  while count_boarding(creature, 0) < 4 {
    lead_round(edit creature, tick)
    tick += 1
  }

  creature
}

test "a leader that takes fright at a stop goes on boarding, and the rest gain just as much" {
  var calm = at_a_long_queue(), frightened = at_a_long_queue()
  frightened.frighten(0)
  for _ in 0..120 {
    calm.tick()
    frightened.tick()
    expect frightened.route == calm.route
  }
}

test "a follower's fright stops all six while the leader grazes, but not the boarding" {
  var creature = at_a_long_queue()
  (buses, queue) = (copy creature.route.convoy, count_boarding(creature, 0))
  creature.frighten(5)
  for _ in 0..30 { creature.tick() }
  expect creature.route.convoy == buses and count_boarding(creature, 0) == queue - 2
}

test "spacing out ends a fright, and the next still waits until ten seconds after its half second" {
  var creature = Creature(meadow, 1)
  creature.frighten(2)
  if each(false, true) {
    creature.space_out()
    expect creature.fright.bus is none
  }

  for _ in 0..630 {
    expect not creature.can_take_fright()
    creature.tick()
  }

  expect creature.can_take_fright()
  creature.space_out()
  expect not creature.can_take_fright()
}
