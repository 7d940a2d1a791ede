// What the claims in study.stet mean, by subject. A rule about a tick is given the study before it
// and after it. None of this runs, and its figures are its own, so that it checks the code's.
part of study

// Whether the buses, the passengers and the observer's records have all been left alone.
spec fn is_undisturbed(before: Study, after: Study) -> Bool {
  identical(after.creature.route, before.creature.route)
    and is_spreading(after) == is_spreading(before)
    and identical(after.trial, before.trial)
    and identical(after.previous, before.previous)
    and identical(after.journal, before.journal)
    and identical(after.results, before.results)
}

// Frights

// Whether they aren't being spaced out, and it's ten seconds since the last fright's half second.
spec fn is_ready_for_fright(study: Study) -> Bool {
  study.creature.fright.is_ten_seconds_past() and not is_spreading(study)
}

// Whether the sign has been moved, and its foot is now on this bus.
spec fn has_landed_on(bus: Int, before: Study, after: Study) -> Bool {
  foot = after.creature.trail.sign
  foot != before.creature.trail.sign and bus_at(before.poses(), foot) == bus
}

spec fn is_sign_off(bus: Int, study: Study) -> Bool {
  bus_at(study.poses(), study.creature.trail.sign) != bus
}

spec fn has_just_landed_off(bus: Int, study: Study) -> Bool {
  study.landing is some(last) and last.bus != bus and study.ticks - last.tick <= 2
}

// For half a second, the frightened bus goes nowhere.
spec fn frightened_bus_stands(before: Study, after: Study) -> Bool {
  fright = before.creature.fright
  if fright.bus is some(bus) and fright.is_in_first_half_second() {
    after.creature.route.convoy.noses[bus] == before.creature.route.convoy.noses[bus]
  }
}

// Gaps

// On an empty stretch every bus goes the same distance, so the gaps hold steady.
spec fn gaps_hold_on_empty_stretch(before: Study, after: Study) -> Bool {
  (from, to, stride) = (before.creature.route, after.creature.route, before.creature.pace)
  if not is_spreading(before) and is_empty_stretch(from, stride) {
    every bus in 0..6 { to.convoy.noses[bus] == from.convoy.noses[bus] + stride }
  }
}

// A bus only loses ground to passengers, and they're all picked up.
spec fn only_boarding_delays(before: Study, after: Study) -> Bool {
  (from, to, stride) = (before.creature.route, after.creature.route, before.creature.pace)
  if not is_spreading(before) {
    only_passengers_delay(from, to, stride)
      and nobody_is_passed(from, to)
      and all_leave_by_bus(from, to)
  }
}

// Unless it's asleep by a still sign, or in the first half second of a fright, the creature has a
// stride to take next.
spec fn is_never_idle(before: Study, after: Study) -> Bool {
  animal = after.creature
  if not is_spreading(before) {
    if animal.activity is :resting(_) {
      animal.trail.is_still()
    } else {
      animal.pace > 0 or (animal.fright.bus is not none and animal.fright.is_in_first_half_second())
    }
  }
}

// Spacing out

spec fn is_spreading(study: Study) -> Bool { study.creature.activity is :spreading(_) }

// It rubs out nobody but latecomers, and keeps nobody else from getting on.
spec fn spacing_out_spares_crowds(before: Study, after: Study) -> Bool {
  if is_spreading(before) {
    crowds_leave_by_bus(before.creature.route, after.creature.route)
  }
}

// It counts down from less than a second.
spec fn spacing_out_counts_down(before: Study, after: Study) -> Bool {
  if after.creature.activity is :spreading(ticks_left) {
    before.creature.activity is :spreading(had) and 0 < ticks_left < had < 60
  }
}

// It doesn't end until every gap is four squares.
spec fn spacing_out_ends_neat(before: Study, after: Study) -> Bool {
  if is_spreading(before) and not is_spreading(after) {
    is_four_squares_apart(after.creature.route.convoy)
  }
}

// Trials and findings

// Whether the trial has yet to get anywhere, so that there's nothing to give up or go on from.
spec fn is_fresh(study: Study) -> Bool {
  is_spreading(study)
    or (is_four_squares_apart(study.creature.route.convoy) and not study.trial.is_over())
}

// A trial that's given up doesn't take the place of one that was finished.
spec fn previous_after(study: Study) -> Trial? {
  if study.trial.is_over() { study.trial } else { study.previous }
}

// While they drive, the observer reads the gaps at every tick, and sees the last one close.
spec fn observer_reads_gaps(before: Study, after: Study) -> Bool {
  buses = after.creature.route.convoy
  is_driving = after.creature.activity is :following | :circling(_) | :curling(_)
  if is_driving and not before.trial.is_over() {
    after.trial.is_over() == is_due_to_end(before.trial, buses)
      and after.trial.readings.last() is some(latest)
      and are_gaps_of(latest.gaps, buses)
  }
}

// Each trial that ends has one finding, and nothing else has any.
spec fn ending_has_one_finding(before: Study, after: Study) -> Bool {
  after.journal.findings - before.journal.findings
    == if has_just_ended(before.trial, after.trial) { 1 } else { 0 }
}

// The finding has that trial's number, even if some before it were given up.
spec fn finding_names_its_trial(before: Study, after: Study) -> Bool {
  if has_just_ended(before.trial, after.trial) {
    any note in after.journal.notes {
      note.is_finding and note.text == remarks.finding(after.trial.number, after.trial.day)
    }
  }
}

// The observer grows fonder each time that they find each other, and so never on Sunday.
spec fn finding_adds_fondness(before: Study, after: Study) -> Bool {
  after.journal.fondness - before.journal.fondness
    == if after.trial.day == :sunday { 0 } else { after.journal.findings - before.journal.findings }
}

// Rows

// Each trial that ends has one row, and no other row changes.
spec fn ending_has_one_row(before: Study, after: Study) -> Bool {
  if has_just_ended(before.trial, after.trial) {
    gains_one_row(before.results, after.results)
  } else {
    identical(after.results, before.results)
  }
}

// From the end of spacing out to the finding, a bus's count goes up by just as many as leave the
// queue at its door. At any other time it stays as it is.
spec fn counts_match_queues(before: Study, after: Study) -> Bool {
  every bus in 0..6 {
    after.trial.picked_up[bus] - before.trial.picked_up[bus]
      == if is_spreading(before) or before.trial.is_over() {
        0
      } else {
        taken_aboard(before.creature.route, after.creature.route, bus)
      }
  }
}
