// The animal as a whole: where it goes, how fast, and when it curls up.
import random { Rng }
import ../geometry { Area, Point, direction }
import ./coil { Coil }
import ./convoy { Convoy, bus_length, is_four_squares_apart, is_nose_to_tail, square }
import ./day { Day }
import ./fright { Bus, Fright }
import ./route {
  Route, all_leave_by_bus, boards_as_foreseen, is_empty_stretch, nobody_is_passed,
  only_passengers_delay, waiting_at,
}
import ./track { Track }
import ./trail { Trail }

// These are lengths along the route, for each tick.
const hurrying_pace = 720
const walking_pace = 380
const grazing_pace = 120
const creeping_pace = 24
const braking = 60
const shuffle = 170

// How much track is laid ahead of the leader, and how much is kept behind the last bus. What's
// kept has to be enough for the buses to back into when they're spaced out.
const laid_ahead = 22 * square
const laid_ahead_circling = 6 * square
const laid_ahead_curling = 5 * square
const kept_behind = 70 * square

// With less track than this left, the creature has caught up with the sign.
const caught_up = square

// From the leader's nose to the last bus's tail, at neat intervals.
const neat_length = Convoy(0).length()

// A stop is about to open once there's only this much track left to lay before it.
const about_to_open = 5 * square

// The sign stays this far inside the field, to leave the creature room to turn.
const verge = 64.0

// A stop stays this far inside the field, to leave room for its queue. It's less than the verge, so
// that a creature which is led along the edge is still fed.
const curb_room = 56.0

type Pace = Int where 0 <= it <= hurrying_pace

// How briskly all six go. The pace is set to use up the track ahead in `ticks_to_arrive`.
table Gear | top_pace: Pace | speeding_up: Pace | ticks_to_arrive: Int {
  walking  | walking_pace   | 14                | 90
  settling | walking_pace   | 14                | 22
  hurrying | hurrying_pace  | 42                | 12
}

// However uneven the buses are, spacing them out takes no longer than this.
const spreading_ticks = 50

type Countdown = Int where 1 <= it <= spreading_ticks

pub type Activity =
  | following
  | circling(Coil)
  | curling(Coil)
  | resting(ticks: Int)
  | spreading(ticks_left: Countdown)

pub type Creature {
  pub readonly route: Route,
  pub readonly track: Track,
  pub readonly trail: Trail,
  pub readonly field: Area,
  pub readonly day: Day,
  pub readonly activity: Activity = :following,
  pub readonly pace: Pace = 0,
  pub readonly fright: Fright,
  next_stop: Int,
  rng: Rng,
}

// The creature is longer than most fields are wide, so it begins bent round the sides of a box.
fn first_track(field: Area) -> Track {
  nose = field.at(0.78, 0.78)
  headroom = 0.3 * min(field.width(), field.height())
  box = Area { left: field.left + verge, top: field.top + headroom, right: nose.x, bottom: nose.y }
  Track(nose, neat_length, corners: [box.at(0, 1), box.at(0, 0), box.at(1, 0), nose])
}

pub fn Creature.new(
  field: Area,
  seed: Int,
  day: Day = :weekday,
  last_fright: Fright = Fright(),
) -> Creature {
  line = first_track(field)
  Creature {
    route: Route(line.end()),
    next_stop: line.end() + 12 * square,
    track: line,
    trail: Trail(field.inset(verge).at(1.0, 0.5)),
    field,
    day,
    fright: last_fright.cut_short(),
    rng: random.new(seed),
  }
}

pub fn Creature.ticks_resting(self) -> Int {
  if @activity is :resting(ticks) { ticks } else { 0 }
}

// Whether a stop is about to open, or someone is yet to come to one that the buses haven't left.
pub fn Creature.expects_passengers(self) -> Bool {
  (@day != :sunday and @next_stop - @track.end() <= about_to_open)
    or @route.stops.any(stop => stop.expects_more() and stop.place > @route.convoy.noses[5])
}

// Whether a tick of grazing costs the leader a fixed length of road, and no other bus more than
// that. It's what makes a bus that finds fewer passengers gain ground. While a follower's fright
// has stopped all six, grazing costs none of them anything.
pub spec fn grazing_costs_leader_most(animal: Creature) -> Bool {
  noses = animal.route.convoy.noses
  is_stopped_by_follower = animal.fright.standing() is some(bus) and bus > 0 and animal.pace == 0
  is_stopped_by_follower or every stop in animal.route.stops {
    if stop.waiting.size > 0 and noses.has(stop.place) {
      if stop.place == noses[0] {
        0 < animal.pace == grazing_pace
      } else {
        animal.pace <= grazing_pace
      }
    }
  }
}

// Whether the leader is on its track, and either has room for its next stride or will be standing.
pub spec fn has_track_to_go_on(animal: Creature) -> Bool {
  nose = animal.route.convoy.noses[0]
  is_halted = any stop in animal.route.stops { stop.place == nose and stop.waiting.size > 0 }
  nose + (if is_halted { 0 } else { animal.pace }) <= animal.track.end()
}

// Whether a bus that's standing in a fright will still be where it is after the next stride.
pub spec fn holds_frightened_bus(animal: Creature) -> Bool {
  if animal.fright.standing() is some(bus) {
    animal.pace == 0 or any stop in animal.route.stops {
      stop.place == animal.route.convoy.noses[bus] and stop.waiting.size > 0
    }
  } else {
    true
  }
}

// Where the sign may be put.
pub fn Creature.range(self) -> Area { @field.inset(verge) }

pub fn Creature.move_sign(edit self, to: Point) {
  claim identical(@route, old @route)

  @trail.move_sign(@range().nearest(to))
}

pub fn Creature.resize(edit self, field: Area) {
  claim identical(@route, old @route)

  @field = field
  @trail.keep_within(@range())

  // A ring that was placed for the old field may not suit this one, so it curls up afresh.
  if @activity is not :spreading(_) { @activity = :following }
}

pub fn Creature.space_out(edit self) {
  @activity = :spreading(spreading_ticks)
  @pace = 0
  @fright = @fright.cut_short()
}

pub fn Creature.can_take_fright(self) -> Bool {
  @fright.has_worn_off() and @activity is not :spreading(_)
}

pub fn Creature.frighten(edit self, bus: Bus) {
  proved require @can_take_fright()

  @fright = Fright.of(bus)
  if @is_frozen() { @pace = 0 }
}

// If a frightened bus stood alone, the gap behind it would close with nobody to pick up. So all six
// stand, unless that one is at a stop and would be standing anyway.
pub fn Creature.is_frozen(self) -> Bool {
  @fright.standing() is some(bus) and not @route.is_grazing(bus)
}

// Whoever was waiting belonged to the old day. The track that's laid is then empty, so the next
// stop is due at once. If the creature is already being spaced out, that goes on.
pub fn Creature.change_day(edit self, day: Day) {
  @day = day
  @route.rub_out_stops()
  @next_stop = @track.end()
  if @activity is not :spreading(_) { @space_out() }
}

pub fn Creature.tick(edit self) {
  // Whatever the sign does, the gaps hold on an empty stretch unless they're being spaced out.
  claim if old @activity is not :spreading(_) and is_empty_stretch(old @route, old @pace) {
    every bus in 1..6 { @route.convoy.gap(bus) == old @route.convoy.gap(bus) }
  }

  // Laying track and opening stops undo nothing that the route has seen to.
  claim if old @activity is not :spreading(_) {
    only_passengers_delay(old @route, @route, old @pace)
      and nobody_is_passed(old @route, @route)
      and all_leave_by_bus(old @route, @route)
      and if is_nose_to_tail(old @route.convoy) { is_nose_to_tail(@route.convoy) }
  }

  claim if old @activity is not :spreading(_) { boards_as_foreseen(old @route, @route) }

  // The pace that it chooses for the next tick is both fair and safe.
  claim @activity is :spreading(_) or grazing_costs_leader_most(self)
  claim if has_track_to_go_on(old self) { has_track_to_go_on(self) }
  claim holds_frightened_bus(self)
  claim @fright.bus == old @fright.bus and @fright.age == old @fright.age + 1

  // It only stands to rest or in a fright, and only rests while the sign is still.
  claim if old @activity is not :spreading(_) {
    if @activity is :resting(_) { @trail.is_still() } else { @pace > 0 or @is_frozen() }
  }

  // The day never changes by itself, and on Sunday no stop opens.
  claim @day == old @day
  claim if @day == :sunday and old @route.stops.is_empty() { @route.stops.is_empty() }

  // The creature never starts to space itself out.
  claim if @activity is :spreading(_) { old @activity is :spreading(_) }

  // Spacing out doesn't end until every gap is four squares.
  claim if old @activity is :spreading(_) and @activity is not :spreading(_) {
    every bus in 1..6 { @route.convoy.gap(bus) == 4 * square }
  }

  @trail.tick()
  @fright.tick()
  if @activity is :spreading(ticks_left) {
    @route.spread(max(shuffle, @route.convoy.unevenness().ceil_div(ticks_left)))

    // The last tick finishes the job, so the countdown can't run out and panic.
    prove ticks_left > 1 or is_four_squares_apart(@route.convoy)
    @activity = if @route.convoy.is_neat() { :following } else { :spreading(ticks_left - 1) }
  } else {
    @route.tick(@pace)
    @plan()
    @track.forget_before(@route.convoy.rear() - kept_behind)
  }

  // The leader hasn't overshot, so the next pace can't be below zero and panic.
  prove if has_track_to_go_on(old self) { @route.convoy.noses[0] <= @track.end() }
  @pace = @next_pace()
}

fn Creature.track_ahead(self) -> Int { @track.end() - @route.convoy.front() }

// Whether the buses and the stops are as they were, apart from any stops that have been opened.
spec fn only_gains_stops(before: Route, after: Route) -> Bool {
  identical(after.convoy, before.convoy) and every stop in before.stops { after.stops.has(stop) }
}

fn Creature.plan(edit self) {
  claim only_gains_stops(old @route, @route)
  claim every place: Int {
    if place <= @route.convoy.noses[0] {
      waiting_at(@route.stops, place) == waiting_at(old @route.stops, place)
    }
  }

  claim identical(@fright, old @fright)
  claim @day == old @day and if @day == :sunday { identical(@route, old @route) }
  claim if @activity is :spreading(_) { old @activity is :spreading(_) }

  if @is_called_away() { @activity = :following }
  if @activity is :following { @follow() }
  match @activity {
    :circling(lap) => @circle(lap)
    :curling(curl) => @curl_up(curl)
    :resting(ticks) => @activity = :resting(ticks + 1)
    :following | :spreading(_) => {}
  }
}

// Circling lasts while the sign moves about near one spot, and a nap while it doesn't move at all.
fn Creature.is_called_away(self) -> Bool {
  match @activity {
    :circling(lap) => @trail.is_still() or not @trail.is_near_sign(lap.sign)
    else => not @trail.is_still()
  }
}

fn Creature.follow(edit self) {
  if @trail.is_cold() {
    @begin_curling()
    return
  }

  while @track_ahead() < laid_ahead {
    goal = @trail.next_goal(@track.tip()) else {
      if @trail.is_still() {
        @begin_curling()
      } else if @track_ahead() < caught_up {
        @activity = :circling(Coil(@trail.sign, @track))
      }

      return
    }

    @track.lay_toward(goal)
    @open_stop_if_due()
  }
}

// Too shy to go nearer a moving sign, it walks round it, on a ring that's wide even for a
// caterpillar. Crumbs inside the ring lead nowhere.
fn Creature.circle(edit self, take lap: Coil) {
  @trail.sweep()
  while @track_ahead() < laid_ahead_circling {
    lap.lay(edit @track, neat_length, @field)
    @open_stop_if_due()
  }

  @activity = :circling(lap)
}

// A queue begins beside the door, and runs straight ahead.
fn Creature.has_room_for_stop(self) -> Bool {
  room = @field.inset(curb_room)
  door = @track.point_at(@track.end() - bus_length / 2)
  room.has(door) and room.has(door + direction(@track.heading) * @day.queue_room())
}

// Now and then a long stretch is left empty, so that the gaps can be seen to hold.
fn Creature.open_stop_if_due(edit self) {
  if @track.end() < @next_stop or not @has_room_for_stop() { return }
  crowd = @day.crowd(edit @rng) else return
  @route.open_stop(@track.end(), crowd)
  squares = if @rng.chance(0.18) { 45 } else { 11 + @rng.below(7) }
  @next_stop = @track.end() + squares * square
}

fn Creature.begin_curling(edit self) {
  @trail.sweep()
  @activity = :curling(Coil(@trail.sign, @track))
}

fn Creature.curl_up(edit self, take curl: Coil) {
  length = @route.convoy.length()
  while @track_ahead() < laid_ahead_curling and not curl.is_complete(@track, length) {
    curl.lay(edit @track, length, @field)
  }

  @activity = if @track_ahead() == 0 { :resting(0) } else { :curling(curl) }
}

// Once the trail is cold they hurry, so as to be resting before the visitor moves again.
fn Creature.gear(self) -> Gear {
  if @activity is not :curling(_) { return :walking }
  if @trail.is_cold() { :hurrying } else { :settling }
}

// All six share one pace. It slackens while any of them grazes, and as the track runs out.
fn Creature.next_pace(self) -> Pace {
  if @activity is :spreading(_) or @is_frozen() { return 0 }

  // A leader that's standing needs no track, so the rest come on however little of it is left.
  if @route.is_grazing(0) { return grazing_pace }

  ahead = @track_ahead()
  gear = @gear()
  limit = if @route.is_any_grazing() { grazing_pace } else { gear.top_pace }
  wanted = creeping_pace + ahead / gear.ticks_to_arrive
  min(wanted.clamp(@pace - braking, @pace + gear.speeding_up), min(limit, ahead))
}
