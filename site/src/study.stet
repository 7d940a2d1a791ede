// Everything on the page that changes with time, as one plain value.
import ./gait { Gait, Pose }
import ./geometry { Area, Point }
import ./landing { Landing, bus_at }
import ./observer/journal { Journal }
import ./observer/notebook { Notebook }
import ./observer/remarks
import ./observer/results { Results, gains_one_row, is_row_of }
import ./observer/trial { Trial, has_just_ended, is_due_to_end }
import ./rules/convoy { are_gaps_of, is_four_squares_apart, is_nose_to_tail }
import ./rules/creature {
  Creature, grazing_costs_leader_most, has_track_to_go_on, holds_frightened_bus,
}
import ./rules/fright { Fright }
import ./rules/route {
  all_leave_by_bus, crowds_leave_by_bus, is_empty_stretch, nobody_is_passed, only_passengers_delay,
  taken_aboard,
}
import ./smudges { Smudge }

pub type Study {
  pub readonly creature: Creature,
  pub readonly trial: Trial,
  // The latest finished trial before this one.
  pub readonly previous: Trial? = none,
  pub readonly journal: Journal,
  pub readonly results: Results,
  // The observer carries the sign about until a visitor takes it.
  is_demonstrating: Bool,
  pub readonly ticks: Int = 0,
  pub readonly smudges: List<Smudge> = [],
  gait: Gait = Gait(),
  // The visitor's latest move of the sign.
  landing: Landing? = none,
}
  // The buses are never spaced out in the middle of a trial.
  claim if @creature.activity is :spreading(_) {
    @trial.readings.is_empty() and not @trial.is_over() and @trial.picked_up == [0, 0, 0, 0, 0, 0]
  }
  claim if @creature.activity is :spreading(_) { @creature.pace == 0 }
  // However it's led, a tick of grazing costs no bus more ground than it costs the leader.
  claim @creature.activity is :spreading(_) or grazing_costs_leader_most(@creature)
  // No bus is frightened while they're being spaced out.
  claim if @creature.activity is :spreading(_) { @creature.fright.bus is none }
  claim holds_frightened_bus(@creature)
  // The leader never runs off the end of its track.
  claim has_track_to_go_on(@creature)
  // Once they have found each other, they stay together until the next trial.
  claim if @trial.is_over() and @trial.day != :sunday { is_nose_to_tail(@creature.route.convoy) }
  // A trial is run on one day, from start to finish.
  claim @trial.day == @creature.day
  // On Sunday nobody comes, and once they have been spaced out, every gap stays at four squares.
  claim if @trial.day == :sunday {
    @creature.route.stops.is_empty()
      and (@creature.activity is :spreading(_) or is_four_squares_apart(@creature.route.convoy))
  }
  // The top row is this trial's as soon as it's over, and until then it has none.
  claim if @trial.is_over() {
    @results.rows.first() is some(top) and is_row_of(top, @trial)
  } else {
    @results.latest() < @trial.number
  }

pub fn Study.new(
  field: Area,
  seed: Int,
  is_demonstrating: Bool = true,
  kept: Notebook = Notebook(),
  last_fright: Fright = Fright(),
) -> Study {
  claim is_four_squares_apart(result.creature.route.convoy) and not is_spreading(result)

  // It goes on from what was kept, with a fresh margin, on the trial after the last finished one.
  claim identical(result.notebook(), kept) and result.journal.notes.is_empty()
  claim result.creature.fright.bus is none and result.creature.fright.age == last_fright.age
  claim result.trial.number == (kept.results.rows.first()?.number else 0) + 1

  Study {
    creature: Creature(field, seed, day: kept.day, last_fright: last_fright),
    trial: Trial(kept.results.latest() + 1, day: kept.day),
    journal: Journal(fondness: kept.fondness),
    results: kept.results,
    is_demonstrating,
  }
}

pub fn Study.notebook(self) -> Notebook {
  claim result.day == @trial.day and result.fondness == @journal.fondness
  claim identical(result.results, @results)

  Notebook { day: @trial.day, fondness: @journal.fondness, results: @results }
}

pub fn Study.seconds(self) -> F64 { F64(@ticks) / 60.0 }

pub fn Study.gaps(self) -> List<Int> {
  claim are_gaps_of(result, @creature.route.convoy)

  @creature.route.convoy.gaps()
}

pub fn Study.poses(self) -> List<Pose> { @gait.poses(@creature) }

spec fn is_spreading(study: Study) -> Bool { study.creature.activity is :spreading(_) }

// Whether the buses, the passengers and the observer's records have all been left alone.
spec fn is_undisturbed(before: Study, after: Study) -> Bool {
  identical(after.creature.route, before.creature.route)
    and is_spreading(after) == is_spreading(before)
    and identical(after.trial, before.trial)
    and identical(after.previous, before.previous)
    and identical(after.journal, before.journal)
    and identical(after.results, before.results)
}

// Whether they aren't being spaced out, and it's ten seconds since the last fright's half second.
spec fn is_ready_for_fright(study: Study) -> Bool {
  study.creature.fright.is_ten_seconds_past() and not is_spreading(study)
}

// Whether the sign has been moved, and its foot is now on this bus.
spec fn has_landed_on(bus: Int, before: Study, after: Study) -> Bool {
  foot = after.creature.trail.sign
  foot != before.creature.trail.sign and bus_at(before.poses(), foot) == bus
}

spec fn is_sign_off(bus: Int, study: Study) -> Bool {
  bus_at(study.poses(), study.creature.trail.sign) != bus
}

spec fn has_just_landed_off(bus: Int, study: Study) -> Bool {
  study.landing is some(last) and last.bus != bus and study.ticks - last.tick <= 2
}

pub fn Study.move_sign(edit self, to: Point) {
  claim is_undisturbed(old self, self)

  // A bus takes fright when the sign is moved onto it.
  claim every bus in 0..6 {
    if is_ready_for_fright(old self)
        and is_sign_off(bus, old self)
        and has_landed_on(bus, old self, self) {
      @creature.fright.bus == bus and @creature.fright.age == 0
    }
  }

  // No other move begins a fright, or makes one last longer.
  claim identical(@creature.fright, old @creature.fright)
    or (@creature.fright.bus is some(bus)
      and @creature.fright.age == 0
      and is_ready_for_fright(old self)
      and has_landed_on(bus, old self, self)
      and (is_sign_off(bus, old self) or has_just_landed_off(bus, old self)))

  (from, poses) = (@creature.trail.sign, @poses())
  @is_demonstrating = false
  @creature.move_sign(to)
  foot = @creature.trail.sign
  if foot == from { return }

  landed = Landing { from, bus: bus_at(poses, foot), tick: @ticks }
  if @creature.can_take_fright() and landed.bus_reached(poses, @landing) is some(bus) {
    @creature.frighten(bus)
  }

  @landing = landed
}

pub fn Study.resize(edit self, field: Area) {
  claim is_undisturbed(old self, self) and identical(@creature.fright, old @creature.fright)

  @creature.resize(field)
}

// Whether the trial has yet to get anywhere, so that there's nothing to give up or go on from.
spec fn is_fresh(study: Study) -> Bool {
  is_spreading(study)
    or (is_four_squares_apart(study.creature.route.convoy) and not study.trial.is_over())
}

// A trial that's given up doesn't take the place of one that was finished.
spec fn previous_after(study: Study) -> Trial? {
  if study.trial.is_over() { study.trial } else { study.previous }
}

fn Study.has_got_anywhere(self) -> Bool {
  @creature.activity is not :spreading(_)
    and (@trial.is_over() or not @creature.route.convoy.is_neat())
}

// Begins the next trial, unless this one hasn't yet got anywhere.
pub fn Study.space_out(edit self) {
  claim identical(@creature.route, old @creature.route) and @trial.day == old @trial.day
  claim @journal.fondness == old @journal.fondness and identical(@results, old @results)
  claim if is_fresh(old self) {
    is_undisturbed(old self, self)
  } else {
    is_spreading(self)
      and @trial.number == old @trial.number + 1
      and @journal.said_this_trial.is_empty()
  }

  claim identical(@previous, previous_after(old self))
  claim @creature.fright.age == old @creature.fright.age
  claim if is_fresh(old self) { identical(@creature.fright, old @creature.fright) }

  if not @has_got_anywhere() { return }
  @creature.space_out()
  if @trial.is_over() { @previous = @trial }
  @trial = Trial(@trial.number + 1, day: @trial.day)
  @journal.begin_trial()
}

// Does what a click would, and then starts that trial afresh on the next day.
pub fn Study.change_day(edit self) {
  claim @trial.day == old @trial.day.next()
  claim @trial.number == old @trial.number + (if is_fresh(old self) { 0 } else { 1 })
  claim is_spreading(self) and @trial.ticks == 0
  claim identical(@previous, previous_after(old self))
  claim @journal.fondness == old @journal.fondness and identical(@results, old @results)
  claim @creature.fright.age == old @creature.fright.age

  // Nobody is left over from the old day, and no bus has moved yet.
  claim @creature.route.stops.is_empty()
  claim identical(@creature.route.convoy, old @creature.route.convoy)

  @space_out()
  day = @trial.day.next()
  @creature.change_day(day)
  @trial = Trial(@trial.number, day: day)
}

pub fn Study.tick(edit self) {
  spec before = old @creature.route
  spec stride = old @creature.pace

  // Time alone never spaces the buses out, begins a trial or changes the day.
  claim if is_spreading(self) { is_spreading(old self) }
  claim @trial.number == old @trial.number and @trial.day == old @trial.day

  // Nor does it frighten a bus, whoever has the sign. Every tick brings a fright nearer its end.
  claim @creature.fright.bus == old @creature.fright.bus
  claim @creature.fright.age == old @creature.fright.age + 1

  // For half a second, the frightened bus goes nowhere.
  claim if old @creature.fright.bus is some(bus)
      and (old @creature.fright).is_in_first_half_second() {
    @creature.route.convoy.noses[bus] == before.convoy.noses[bus]
  }

  // On an empty stretch every bus goes the same distance, so the gaps hold steady.
  claim if not is_spreading(old self) and is_empty_stretch(before, stride) {
    every bus in 0..6 {
      @creature.route.convoy.noses[bus] == before.convoy.noses[bus] + stride
    }
  }

  // It never stands idle. Unless it's asleep by a still sign, or in the first half second of a
  // fright, it has a stride to take next.
  claim if not is_spreading(old self) {
    if @creature.activity is :resting(_) {
      @creature.trail.is_still()
    } else {
      @creature.pace > 0
        or (@creature.fright.bus is not none and @creature.fright.is_in_first_half_second())
    }
  }

  // The bunching comes from the time that's spent picking people up.
  claim if not is_spreading(old self) {
    only_passengers_delay(before, @creature.route, stride)
      and nobody_is_passed(before, @creature.route)
      and all_leave_by_bus(before, @creature.route)
  }

  // Spacing out rubs out nobody but latecomers, and keeps nobody else from getting on.
  claim if is_spreading(old self) { crowds_leave_by_bus(before, @creature.route) }

  // It counts down from less than a second, and doesn't end until every gap is four squares.
  claim if @creature.activity is :spreading(ticks_left) {
    old @creature.activity is :spreading(had) and 0 < ticks_left < had < 60
  }

  claim if is_spreading(old self) and not is_spreading(self) {
    is_four_squares_apart(@creature.route.convoy)
  }

  // While they drive, the observer reads the gaps at every tick, and sees the last one close.
  claim if @creature.activity is :following | :circling(_) | :curling(_)
      and not old @trial.is_over() {
    @trial.is_over() == is_due_to_end(old @trial, @creature.route.convoy)
      and @trial.readings.last() is some(latest)
      and are_gaps_of(latest.gaps, @creature.route.convoy)
  }

  // Each trial that ends has one finding, and nothing else has any.
  claim if old @trial.is_over() { @trial.is_over() }
  claim @journal.findings - old @journal.findings
    == if has_just_ended(old @trial, @trial) { 1 } else { 0 }

  // The observer grows fonder each time that they find each other, and so never on Sunday.
  claim @journal.fondness - old @journal.fondness
    == if @trial.day == :sunday { 0 } else { @journal.findings - old @journal.findings }

  // The finding has that trial's number, even if some before it were given up.
  claim if has_just_ended(old @trial, @trial) {
    any note in @journal.notes {
      note.is_finding and note.text == remarks.finding(@trial.number, @trial.day)
    }
  }

  // It has one row too, and no other row changes.
  claim if has_just_ended(old @trial, @trial) {
    gains_one_row(old @results, @results)
  } else {
    identical(@results, old @results)
  }

  // From the end of spacing out to the finding, a bus's count goes up by just as many as leave the
  // queue at its door. At any other time it stays as it is.
  claim every bus in 0..6 {
    @trial.picked_up[bus] - old @trial.picked_up[bus]
      == if is_spreading(old self) or old @trial.is_over() {
        0
      } else {
        taken_aboard(before, @creature.route, bus)
      }
  }

  @ticks += 1
  if @is_demonstrating {
    @creature.move_sign(figure_of_eight(@creature.range(), @seconds()))
  }

  if @creature.activity is not :spreading(_) { @trial.count(@creature.route.nearly_aboard()) }
  @creature.tick()
  @gait.tick(@creature)
  smudges.tick(edit @smudges, @creature)
  @observe()
}

fn Study.observe(edit self) {
  was_over = @trial.is_over()

  // The stopwatch only runs while the creature is on its way somewhere.
  if @creature.activity is :following | :circling(_) | :curling(_) {
    @trial.record(@creature.route.convoy)
  }

  if @trial.is_over() and not was_over {
    @journal.conclude(@trial.number, @trial.day)
    @results.add(@trial)
  }

  @journal.observe(@creature, @poses(), @trial.number)
  @journal.tick()
}

fn figure_of_eight(area: Area, seconds: F64) -> Point {
  angle = seconds * 0.4
  area.at(0.5 + 0.47 * angle.cos(), 0.55 - 0.32 * (2.0 * angle).sin())
}
