// Everything on the page that changes with time, as one plain value.
import ./gait { Gait, Pose }
import ./geometry { Area, Point }
import ./landing { Landing, bus_at }
import ./observer/journal { Journal }
import ./observer/notebook { Notebook }
import ./observer/remarks
import ./observer/results { Results, gains_one_row, is_row_of }
import ./observer/trial { Trial, has_just_ended, is_due_to_end }
import ./rules/convoy { are_gaps_of, is_four_squares_apart, is_nose_to_tail }
import ./rules/creature {
  Creature, grazing_costs_leader_most, has_track_to_go_on, holds_frightened_bus,
}
import ./rules/fright { Fright }
import ./rules/route {
  all_leave_by_bus, crowds_leave_by_bus, is_empty_stretch, nobody_is_passed, only_passengers_delay,
  taken_aboard,
}
import ./smudges { Smudge }

// The spec functions that the claims below are written in.
part study_specs

pub type Study {
  pub readonly creature: Creature,
  pub readonly trial: Trial,
  // The latest finished trial before this one.
  pub readonly previous: Trial? = none,
  pub readonly journal: Journal,
  pub readonly results: Results,
  // The observer carries the sign about until a visitor takes it.
  is_demonstrating: Bool,
  pub readonly ticks: Int = 0,
  pub readonly smudges: List<Smudge> = [],
  gait: Gait = Gait(),
  // The visitor's latest move of the sign.
  landing: Landing? = none,
}
  // Frights. None goes on while they're being spaced out, and a frightened bus keeps its place.
  claim if @creature.activity is :spreading(_) { @creature.fright.bus is none }
  claim holds_frightened_bus(@creature)

  // Gaps. The leader never runs off the end of its track, and nobody drives during spacing out.
  claim has_track_to_go_on(@creature)
  claim if @creature.activity is :spreading(_) { @creature.pace == 0 }
  // However it's led, a tick of grazing costs no bus more ground than it costs the leader.
  claim @creature.activity is :spreading(_) or grazing_costs_leader_most(@creature)
  // On Sunday nobody comes, and once they have been spaced out, every gap stays at four squares.
  claim if @trial.day == :sunday {
    @creature.route.stops.is_empty()
      and (@creature.activity is :spreading(_) or is_four_squares_apart(@creature.route.convoy))
  }

  // Trials and findings. A trial is run on one day, and they're never spaced out in its middle.
  claim @trial.day == @creature.day
  claim if @creature.activity is :spreading(_) {
    @trial.readings.is_empty() and not @trial.is_over() and @trial.picked_up == [0, 0, 0, 0, 0, 0]
  }
  // Once they have found each other, they stay together until the next trial.
  claim if @trial.is_over() and @trial.day != :sunday { is_nose_to_tail(@creature.route.convoy) }

  // Rows. The top one is this trial's as soon as it's over, and until then it has none.
  claim if @trial.is_over() {
    @results.rows.first() is some(top) and is_row_of(top, @trial)
  } else {
    @results.latest() < @trial.number
  }

pub fn Study.new(
  field: Area,
  seed: Int,
  is_demonstrating: Bool = true,
  kept: Notebook = Notebook(),
  last_fright: Fright = Fright(),
) -> Study {
  claim is_four_squares_apart(result.creature.route.convoy) and not is_spreading(result)

  // It goes on from what was kept, with a fresh margin, on the trial after the last finished one.
  claim identical(result.notebook(), kept) and result.journal.notes.is_empty()
  claim result.creature.fright.bus is none and result.creature.fright.age == last_fright.age
  claim result.trial.number == (kept.results.rows.first()?.number else 0) + 1

  Study {
    creature: Creature(field, seed, day: kept.day, last_fright: last_fright),
    trial: Trial(kept.results.latest() + 1, day: kept.day),
    journal: Journal(fondness: kept.fondness),
    results: kept.results,
    is_demonstrating,
  }
}

pub fn Study.notebook(self) -> Notebook {
  claim result.day == @trial.day and result.fondness == @journal.fondness
  claim identical(result.results, @results)

  Notebook { day: @trial.day, fondness: @journal.fondness, results: @results }
}

pub fn Study.seconds(self) -> F64 { F64(@ticks) / 60.0 }

pub fn Study.gaps(self) -> List<Int> {
  claim are_gaps_of(result, @creature.route.convoy)

  @creature.route.convoy.gaps()
}

pub fn Study.poses(self) -> List<Pose> { @gait.poses(@creature) }

pub fn Study.move_sign(edit self, to: Point) {
  claim is_undisturbed(old self, self)

  // A bus takes fright when the sign is moved onto it.
  claim every bus in 0..6 {
    if is_ready_for_fright(old self)
        and is_sign_off(bus, old self)
        and has_landed_on(bus, old self, self) {
      @creature.fright.bus == bus and @creature.fright.age == 0
    }
  }

  // No other move begins a fright, or makes one last longer.
  claim identical(@creature.fright, old @creature.fright)
    or (@creature.fright.bus is some(bus)
      and @creature.fright.age == 0
      and is_ready_for_fright(old self)
      and has_landed_on(bus, old self, self)
      and (is_sign_off(bus, old self) or has_just_landed_off(bus, old self)))

  (from, poses) = (@creature.trail.sign, @poses())
  @is_demonstrating = false
  @creature.move_sign(to)
  foot = @creature.trail.sign
  if foot == from { return }

  landed = Landing { from, bus: bus_at(poses, foot), tick: @ticks }
  if @creature.can_take_fright() and landed.bus_reached(poses, @landing) is some(bus) {
    @creature.frighten(bus)
  }

  @landing = landed
}

pub fn Study.resize(edit self, field: Area) {
  claim is_undisturbed(old self, self) and identical(@creature.fright, old @creature.fright)

  @creature.resize(field)
}

fn Study.has_got_anywhere(self) -> Bool {
  @creature.activity is not :spreading(_)
    and (@trial.is_over() or not @creature.route.convoy.is_neat())
}

// Begins the next trial, unless this one hasn't yet got anywhere.
pub fn Study.space_out(edit self) {
  claim identical(@creature.route, old @creature.route) and @trial.day == old @trial.day
  claim @journal.fondness == old @journal.fondness and identical(@results, old @results)
  claim if is_fresh(old self) {
    is_undisturbed(old self, self)
  } else {
    is_spreading(self)
      and @trial.number == old @trial.number + 1
      and @journal.said_this_trial.is_empty()
  }

  claim identical(@previous, previous_after(old self))
  claim @creature.fright.age == old @creature.fright.age
  claim if is_fresh(old self) { identical(@creature.fright, old @creature.fright) }

  if not @has_got_anywhere() { return }
  @creature.space_out()
  if @trial.is_over() { @previous = @trial }
  @trial = Trial(@trial.number + 1, day: @trial.day)
  @journal.begin_trial()
}

// Does what a click would, and then starts that trial afresh on the next day.
pub fn Study.change_day(edit self) {
  claim @trial.day == old @trial.day.next()
  claim @trial.number == old @trial.number + (if is_fresh(old self) { 0 } else { 1 })
  claim is_spreading(self) and @trial.ticks == 0
  claim identical(@previous, previous_after(old self))
  claim @journal.fondness == old @journal.fondness and identical(@results, old @results)
  claim @creature.fright.age == old @creature.fright.age

  // Nobody is left over from the old day, and no bus has moved yet.
  claim @creature.route.stops.is_empty()
  claim identical(@creature.route.convoy, old @creature.route.convoy)

  @space_out()
  day = @trial.day.next()
  @creature.change_day(day)
  @trial = Trial(@trial.number, day: day)
}

pub fn Study.tick(edit self) {
  // Frights. Time alone never begins one, whoever has the sign, and brings each nearer its end.
  claim @creature.fright.bus == old @creature.fright.bus
  claim @creature.fright.age == old @creature.fright.age + 1
  claim frightened_bus_stands(old self, self)

  // Gaps. The bunching comes from the time that's spent picking people up.
  claim gaps_hold_on_empty_stretch(old self, self)
  claim only_boarding_delays(old self, self)
  claim is_never_idle(old self, self)

  // Spacing out. Time alone never begins it.
  claim if is_spreading(self) { is_spreading(old self) }
  claim spacing_out_spares_crowds(old self, self)
  claim spacing_out_counts_down(old self, self)
  claim spacing_out_ends_neat(old self, self)

  // Trials and findings. Time alone never begins a trial, reopens one or changes the day.
  claim @trial.number == old @trial.number and @trial.day == old @trial.day
  claim if old @trial.is_over() { @trial.is_over() }
  claim observer_reads_gaps(old self, self)
  claim ending_has_one_finding(old self, self)
  claim finding_names_its_trial(old self, self)
  claim finding_adds_fondness(old self, self)

  // Rows.
  claim ending_has_one_row(old self, self)
  claim counts_match_queues(old self, self)

  @ticks += 1
  if @is_demonstrating {
    @creature.move_sign(figure_of_eight(@creature.range(), @seconds()))
  }

  if @creature.activity is not :spreading(_) { @trial.count(@creature.route.nearly_aboard()) }
  @creature.tick()
  @gait.tick(@creature)
  smudges.tick(edit @smudges, @creature)
  @observe()
}

fn Study.observe(edit self) {
  was_over = @trial.is_over()

  // The stopwatch only runs while the creature is on its way somewhere.
  if @creature.activity is :following | :circling(_) | :curling(_) {
    @trial.record(@creature.route.convoy)
  }

  if @trial.is_over() and not was_over {
    @journal.conclude(@trial.number, @trial.day)
    @results.add(@trial)
  }

  @journal.observe(@creature, @poses(), @trial.number)
  @journal.tick()
}

fn figure_of_eight(area: Area, seconds: F64) -> Point {
  angle = seconds * 0.4
  area.at(0.5 + 0.47 * angle.cos(), 0.55 - 0.32 * (2.0 * angle).sin())
}
