import ./geometry { distance, point }
import ./layout { Layout }
import ./observer/journal { reaching_ticks }
import ./observer/results { Row }
import ./rules/day { Day }
import ./rules/helpers { count_boarding, laptop }
import ./visitor { Deed, Visitor, middle_of, new_visitor, small_field }

fn pass(edit study: Study, seconds: Int) {
  for _ in 0..seconds * 60 { study.tick() }
}

test "until someone takes the sign, the observer leads a whole trial" {
  var study = Study(small_field, each(0..5))
  pass(edit study, 45)
  expect study.trial.is_over()
}

test "a click begins the next trial, whose graph starts from neat intervals" {
  var study = Study(small_field, 1)
  pass(edit study, 10)
  study.space_out()
  pass(edit study, 1)
  expect study.trial.number == 2
  expect study.trial.readings[0].gaps == List.filled(5, 8000)
}

test "a click counts for nothing if the buses are neat, or are already being spaced out" {
  var study = Study(small_field, 1)
  study.space_out()
  expect study.trial.number == 1
  pass(edit study, 10)
  for _ in 0..3 {
    study.space_out()
    study.tick()
  }

  expect study.trial.number == 2
}

test "nine trials have nine findings, and then the creature has a name" {
  var study = Study(small_field, 2)
  for _ in 0..9 {
    study.space_out()
    pass(edit study, 50)
  }

  written = study.journal.begun().map(note => note.text)
  expect written.count(text => text == "Trial nine. They have found each other.") == 1
  expect study.journal.findings == 9 and written.has("I have named her Mabel.")
}

test "a trial that's given up has no finding, and the next keeps its own number" {
  var study = Study(small_field, 1)
  pass(edit study, 5)
  study.space_out()
  pass(edit study, 50)
  expect study.journal.begun().filter(note => note.is_finding).map(note => note.text)
    == ["Trial two. They have found each other."]
}

test "each trial is remarked on afresh" {
  var study = Study(small_field, 1)
  pass(edit study, 50)
  study.space_out()
  pass(edit study, 1)
  expect study.journal.notes.last()?.text == "Spaced them out again, with a ruler."
}

fn count_waiting(study: Study) -> Int { study.creature.route.stops.sum(stop => stop.waiting.size) }

test "a click doesn't leave a passenger hanging in mid-hop" {
  var study = Study(small_field, 1)
  while study.gaps()[0] > 6000 { study.tick() }
  while study.creature.route.stops.first()?.ticks_boarding != 6 { study.tick() }
  queue = count_boarding(study.creature, 0)
  study.space_out()
  for _ in 0..6 { study.tick() }
  expect study.creature.activity is :spreading(_) and count_boarding(study.creature, 0) == queue - 1
}

// How the notes that state a fact begin, each with whether it's so at this moment.
fn facts(study: Study) -> List<(Text, Bool)> {
  gaps = study.gaps()
  is_asleep = study.creature.activity is :resting(_)
  is_driving = study.creature.activity is :following | :circling(_) | :curling(_)
  [
    ("Released at neat intervals.", gaps == List.filled(5, 8000)),
    ("It has curled round the sign.", is_asleep),
    ("Rest does not close the gaps.", is_asleep and gaps.sum() > 0),
    (
      "Those behind find only latecomers.",
      [1, 2, 3, 4, 5].any(bus => count_boarding(study.creature, bus) == 1),
    ),
    (
      "No. 1 stops to graze. The rest gain on it.",
      is_driving and count_boarding(study.creature, 0) > 0 and gaps.sum() > 0,
    ),
    ("No. 2 has nudged No. 1.", gaps[0] == 0),
    ("Nobody was waiting.", is_driving and count_waiting(study) == 0),
    ("That was an empty stretch.", is_driving and count_waiting(study) == 0),
    ("It ripples.", is_driving and gaps.sum() == 0),
  ]
}

// Checks any note that's begun in this tick, and adds it to those that have been `checked`.
fn tick_and_read(edit study: Study, edit checked: Set<Text>) {
  latest = study.journal.notes.last()?.id
  study.tick()
  note = study.journal.notes.last() else return
  if note.id == latest { return }
  stated = facts(study).filter(((opening, _)) => note.text.starts_with(opening))
  expect stated.filter(((_, is_so)) => not is_so) == []
  for (opening, _) in stated { checked.add(opening) }
}

test "each note is true when it's begun, even if the click comes while No. 1 is grazing" {
  var study = Study(small_field, 1), checked = Set<Text>()
  for _ in 0..12 {
    for _ in 0..30 * 60 { tick_and_read(edit study, edit checked) }
    while count_boarding(study.creature, 0) == 0 { tick_and_read(edit study, edit checked) }
    study.space_out()
  }

  study.move_sign(study.creature.trail.sign)
  for _ in 0..30 * 60 { tick_and_read(edit study, edit checked) }
  expect facts(study).filter(((opening, _)) => not checked.has(opening)) == []
}

fn is_on_empty_stretch(text: Str) -> Bool {
  text.starts_with("Nobody") or text.contains("empty stretch")
}

test "a lull between two passengers isn't written up as an empty stretch" {
  var study = Study(small_field, each(0..4)), times_written = 0
  for _ in 0..10 {
    for _ in 0..20 * 60 {
      study.tick()
      note = study.journal.notes.last() else continue

      // This is when the nib meets the paper.
      if is_on_empty_stretch(note.text) and note.ticks == reaching_ticks {
        expect count_waiting(study) == 0
        times_written += 1
      }
    }

    study.space_out()
  }

  expect times_written > 0
}

test "the remark on an empty stretch is still true at its last letter, though a crowd has come" {
  var study = Study(small_field, 1), overtaken = Set<Text>()
  for _ in 0..12 {
    for _ in 0..30 * 60 {
      study.tick()
      note = study.journal.notes.last() else continue
      if is_on_empty_stretch(note.text) and note.ticks_since_written() == 0 {
        if count_waiting(study) > 0 { overtaken.add(note.text) }
      }
    }

    study.space_out()
  }

  expect overtaken.size == 2
  expect overtaken.has("Nobody was waiting. The gaps held.")
  expect overtaken.has("That was an empty stretch. Not an inch was gained.")
}

test "neither a long nap nor a resize disturbs a caterpillar" {
  var study = Study(small_field, 1)
  pass(edit study, 45)
  study.move_sign(small_field.center())
  pass(edit study, 120)
  expect study.creature.ticks_resting() > 90 * 60
  study.resize(Area { ..small_field, right: 580 })
  pass(edit study, 2)
  expect study.gaps() == [0, 0, 0, 0, 0] and study.trial.number == 1
}

test "a nap adds nothing to the graph" {
  var study = Study(small_field, 1, is_demonstrating: false)
  pass(edit study, 10)
  readings = study.trial.readings
  pass(edit study, 10)
  expect study.trial.readings == readings
}

type SimpleDeed = Deed where it is :move(_, _) | :click | :hold_still(_)

// The claims about readings leave out the ticks in which the creature is asleep, or falls asleep.
test "no bus moves in its sleep, and the six never meet unobserved" (
  deeds: List<SimpleDeed>,
  seed: u8,
) {
  var study = Study(small_field, seed), visitor = new_visitor(seed)
  for deed in deeds {
    for _ in 0..4 * visitor.begin(edit study, deed) {
      buses = copy study.creature.route.convoy
      visitor.tick(edit study)
      if study.creature.ticks_resting() > 0 { expect study.creature.route.convoy == buses }
      expect study.trial.is_over() == (study.gaps().sum() == 0)
    }
  }
}

test "led gently to and fro, the creature keeps walking, and the six find each other" {
  var study = Study(laptop.field, each(0..5)), ticks_idle = 0
  for tick in 0..90 * 60 {
    pixels = 100.0 * F64((tick % 60 - 30).abs()) / 30.0 - 50.0
    study.move_sign(laptop.field.center() + laptop.from_screen(pixels, 0))
    buses = copy study.creature.route.convoy
    study.tick()
    ticks_idle = if study.creature.route.convoy == buses { ticks_idle + 1 } else { 0 }
    expect ticks_idle <= 2 * 60
    expect study.creature.activity is not :curling(_) | :resting(_)
  }

  expect study.gaps() == [0, 0, 0, 0, 0]
  expect study.journal.begun().any(note => note.text == "Trial one. They have found each other.")
}

// Whether the notes since that one only mention latecomers after they have mentioned grazing.
fn has_grazing_first(study: Study, since: Int) -> Bool {
  texts = study.journal.begun().filter(note => note.id > since).map(note => note.text)
  latecomer = texts.find(remarks.Remark.latecomer.wording(study.trial.number)) else return true
  texts[..latecomer].has(remarks.Remark.grazing.wording(study.trial.number))
}

test "after a start in the corner, no trial's notes mention latecomers before grazing" {
  plan = each(laptop, Layout(390, 800))
  var has_mentioned_latecomers = false
  for seed in 0..4 {
    var study = Study(plan.field, seed), since = 0
    for _ in 0..15 { study.tick() }
    study.move_sign(point(0, 0))
    pass(edit study, 20)
    for _ in 0..3 {
      while not study.trial.is_over() {
        study.move_sign(figure_of_eight(plan.field, study.seconds()))
        study.tick()
      }

      expect has_grazing_first(study, since)
      latecomer = remarks.Remark.latecomer.wording(study.trial.number)
      if study.journal.notes.any(note => note.text == latecomer) { has_mentioned_latecomers = true }
      since = study.journal.notes.last()?.id else 0
      study.space_out()
    }
  }

  expect has_mentioned_latecomers
}

const neat_gaps = List.filled(5, 8000)

fn findings(study: Study) -> List<Text> {
  study.journal.notes.filter(note => note.is_finding).map(note => note.text)
}

test "the days come round in order, and changing one before anything has happened keeps the number" {
  var study = Study(laptop.field, 1), days = List<Day>()
  for _ in 0..3 {
    for _ in 0..30 { study.tick() }
    expect study.trial.ticks >= 29
    study.change_day()
    expect study.trial.number == 1 and study.trial.ticks == 0 and count_waiting(study) == 0
    days.push(study.trial.day)
  }

  expect days == [:market, :sunday, :weekday]
}

test "on Sunday nobody comes, and the trial ends at 20 seconds, not counting a nap" {
  var study = Study(laptop.field, each(0..4)), visitor = new_visitor(1)
  visitor.finish_trial(edit study)
  while count_waiting(study) < 2 { visitor.tick(edit study) }
  study.change_day()
  for _ in 0..15 { study.tick() }
  study.change_day()
  expect study.trial.day == :sunday and study.trial.number == 2 and count_waiting(study) == 0
  for _ in 0..45 { study.tick() }
  expect study.gaps() == neat_gaps

  for _ in 0..3 * 60 { visitor.tick(edit study) }
  while study.creature.ticks_resting() < 10 * 60 { study.tick() }
  study.space_out()
  expect study.trial.number == 2 and study.creature.activity is :resting(_)

  visitor.finish_trial(edit study)
  expect study.trial.found_at == 20 * 60 and study.journal.fondness == 1
  expect study.trial.readings.all(reading => reading.gaps == neat_gaps)
  expect findings(study).last() == "Trial two. Nobody came. They have not found each other."
  study.space_out()
  expect study.trial.number == 3 and study.trial.day == :sunday and not study.trial.is_over()
}

// Runs twenty trials, and returns their median time in ticks, and the longest queue.
fn run_twenty(edit study: Study, edit visitor: Visitor) -> (Int, Int) {
  var times = List<Int>(), longest = 0
  for _ in 0..20 {
    study.space_out()
    while not study.trial.is_over() {
      visitor.tick(edit study)
      for stop in study.creature.route.stops { longest = max(longest, stop.waiting.size) }
    }

    times.push(study.trial.found_at else panic("the trial is over"))
  }

  (times.sorted()[9..11].sum() / 2, longest)
}

test "led alike, they find each other on Market day in at most four fifths of a Weekday's time" {
  set_time_limit(120s)
  seed = each(0..3)
  var study = Study(laptop.field, seed), visitor = new_visitor(seed)
  (weekday_time, weekday_queue) = run_twenty(edit study, edit visitor)
  study.change_day()
  (market_time, market_queue) = run_twenty(edit study, edit visitor)
  expect 5 * market_time <= 4 * weekday_time
  expect weekday_queue == 5 and market_queue == 8
}

test "the pencil line is the previous finished trial's, however many are given up" {
  var study = Study(laptop.field, 1), visitor = new_visitor(1)
  visitor.finish_trial(edit study)
  first = copy study.trial
  expect study.previous is none
  study.change_day()
  while study.gaps() != neat_gaps { visitor.tick(edit study) }
  while study.gaps() == neat_gaps { visitor.tick(edit study) }
  study.space_out()
  visitor.finish_trial(edit study)
  expect study.trial.number == 3 and study.previous == first
  study.space_out()
  expect study.previous?.number == 3 and study.previous?.day == :market
}

// Everyone who's waiting, by their stop's place and their number there.
fn roll_call(study: Study) -> List<(Int, Int)> {
  study.creature.route.stops.flat_map(stop => stop.waiting.map(who => (stop.place, who.number)))
}

// A second observer, who knows each passenger by name, and credits whoever vanishes to the bus that
// stood there. It keeps its own stopwatch.
data Clerk { counts: List<Int> = List.filled(6, 0), ticks: Int = 0, rows: List<Row> = [] }

fn Clerk.watch_tick(edit self, edit study: Study, edit visitor: Visitor) {
  (waiting, noses) = (roll_call(study), copy study.creature.route.convoy.noses)
  was_spreading = study.creature.activity is :spreading(_)
  visitor.tick(edit study)
  if @rows.first()?.number == study.trial.number { return }
  if was_spreading { (@counts, @ticks) = (List.filled(6, 0), 0) }
  for (place, _) in waiting.filter(who => not was_spreading and not roll_call(study).has(who)) {
    @counts[noses.find(place) else panic("someone left without a bus")] += 1
  }

  if study.creature.activity is :resting(_) | :spreading(_) { return }
  day = study.trial.day
  if (day == :sunday and @ticks == 1200) or study.gaps().sum() == 0 {
    tenths = if day == :sunday { none } else { (F64(@ticks) / 6.0).round().to_int() }
    @rows.insert(0, Row { number: study.trial.number, day, tenths, picked_up: @counts })
  }

  @ticks += 1
}

test "a row counts all who got on before the finding, and later stops don't change it" {
  var study = Study(laptop.field, each(0..10)), visitor = new_visitor(1), clerk = Clerk {}
  while not study.trial.is_over() {
    expect study.results.rows.is_empty()
    clerk.watch_tick(edit study, edit visitor)
  }

  [row] = copy study.results.rows else panic("there should be one row")
  expect [row] == clerk.rows and row.number == 1 and row.day == :weekday
  expect row.picked_up[0] >= 20 and row.picked_up[1..].all(count => count < row.picked_up[0])
  var meals = Set<Int>()
  while meals.size < 4 {
    visitor.tick(edit study)
    if count_boarding(study.creature, 0) > 0 { meals.add(study.creature.route.convoy.front()) }
  }

  expect study.results.rows == [row]
}

test "a trial that's given up has no row, and nobody counts who got on during spacing out" {
  var study = Study(laptop.field, each(0..5)), visitor = new_visitor(1), clerk = Clerk {}
  study.change_day()
  while study.gaps() == neat_gaps or count_boarding(study.creature, 0) < 6 {
    clerk.watch_tick(edit study, edit visitor)
  }

  for _ in 0..20 { clerk.watch_tick(edit study, edit visitor) }
  queue = count_boarding(study.creature, 0)
  study.space_out()
  while study.creature.activity is :spreading(_) { clerk.watch_tick(edit study, edit visitor) }
  expect count_boarding(study.creature, 0) < queue and study.trial.picked_up.sum() == 0
  while not study.trial.is_over() { clerk.watch_tick(edit study, edit visitor) }
  expect study.results.rows == clerk.rows
  expect clerk.rows.map(row => (row.number, row.day)) == [(2, Day.market)]
}

type UnaimedDeed = Deed where it is not :move(_, _) | :poke(_)

test "whatever a visitor does, the rows are the second observer's, and queues suit the day" (
  deeds: List<UnaimedDeed>,
  seed: u8,
) {
  set_time_limit(120s)
  var study = Study(laptop.field, seed), visitor = new_visitor(seed), clerk = Clerk {}
  for deed in deeds {
    for _ in 0..8 * visitor.begin(edit study, deed) {
      clerk.watch_tick(edit study, edit visitor)
      longest = match study.trial.day {
        :weekday => 5
        :market => 8
        :sunday => 0
      }

      expect study.creature.route.stops.all(stop => stop.waiting.size <= longest)
    }

    expect study.results.rows == clerk.rows[..min(50, clerk.rows.size)]
    expect Notebook.read(study.notebook().write()) == study.notebook()
  }
}

test "a study goes on from its notebook, on the trial after the last finished one" {
  var study = Study(laptop.field, 1), visitor = new_visitor(1)
  for _ in 0..2 {
    visitor.finish_trial(edit study)
    study.space_out()
  }

  for _ in 0..10 * 60 { visitor.tick(edit study) }
  study.change_day()
  expect study.trial.number == 4
  var reopened = Study(laptop.field, 2, kept: study.notebook())
  expect reopened.trial.number == 3 and reopened.trial.day == :market
  expect reopened.gaps() == neat_gaps and reopened.results == study.results
  visitor.finish_trial(edit reopened)
  expect reopened.journal.notes.last()?.text
    == "Nothing pulls them together. I have checked. They just stop for people."
}

fn frightened(study: Study) -> Int? { study.creature.fright.standing() }

// Carries the sign on along the observer's path, but never lands it on a bus.
fn lead_gently(edit study: Study, ticks: Int = 1) {
  for _ in 0..ticks {
    spot = figure_of_eight(study.creature.range(), study.seconds())
    if study.poses().all(pose => distance(pose.center, spot) > 70.0) { study.move_sign(spot) }
    study.tick()
  }
}

// It's walking well inside the field, nobody is waiting, and the pen is free.
fn walking_caterpillar() -> Study {
  var study = Study(laptop.field, 1)
  while not study.trial.is_over()
      or study.creature.pace < 200
      or count_waiting(study) > 0
      or not is_pen_free(study)
      or not study.poses().all(pose => study.creature.range().inset(20).has(pose.center)) {
    lead_gently(edit study)
  }

  expect study.creature.fright.bus is none
  study
}

test "the sign frightens the bus that it lands on, and none that it passes over" {
  var study = walking_caterpillar()
  bus = each(0..6)
  for side in [1.0, -1.0] {
    study.move_sign(
      middle_of(study, bus) + study.poses()[bus].forward.perpendicular() * 50.0 * side
    )
  }

  expect frightened(study) is none
  study.move_sign(middle_of(study, bus))
  expect frightened(study) == bus
}

test "a second fright doesn't come at five seconds, but does at eleven" {
  var study = walking_caterpillar()
  study.move_sign(middle_of(study, 0))
  lead_gently(edit study, ticks: 5 * 60)
  study.move_sign(middle_of(study, 0))
  expect frightened(study) is none and study.creature.fright.age == 5 * 60
  lead_gently(edit study, ticks: 6 * 60)
  study.move_sign(middle_of(study, 0))
  expect frightened(study) == 0
}

test "the graph's clock runs on through a fright" {
  var study = Study(laptop.field, 1)
  lead_gently(edit study, ticks: 60)
  study.move_sign(middle_of(study, 1))
  (buses, ticks) = (copy study.creature.route.convoy, study.trial.ticks)
  lead_gently(edit study, ticks: 30)
  expect study.creature.route.convoy == buses and study.trial.ticks == ticks + 30
}

test "four who are waiting when No. 1 takes fright all get on, and each counts once" {
  var study = Study(laptop.field, 1), visitor = new_visitor(1), clerk = Clerk {}
  visitor.is_holding_still = true
  while count_boarding(study.creature, 0) != 4 { clerk.watch_tick(edit study, edit visitor) }
  visitor.is_holding_still = false
  counts = copy study.trial.picked_up
  study.move_sign(middle_of(study, 0))
  expect frightened(study) == 0
  while count_boarding(study.creature, 0) > 0 { clerk.watch_tick(edit study, edit visitor) }
  expect study.trial.picked_up[0] == counts[0] + 4
  while not study.trial.is_over() { clerk.watch_tick(edit study, edit visitor) }
  expect study.results.rows == clerk.rows
}

test "the observer's sign frightens nobody, even where it crosses a bus" {
  var study = Study(laptop.field, 1), crossings = 0
  for _ in 0..60 * 60 {
    study.tick()
    if bus_at(study.poses(), study.creature.trail.sign) is not none { crossings += 1 }
  }

  expect crossings > 0 and study.creature.fright.bus is none
}

test "a bus that drives under the sign isn't frightened, even if the sign then stirs" {
  var study = walking_caterpillar()
  ahead = study.creature.route.convoy.front() + 3000
  spot = study.creature.track.point_at(ahead) - point(0, 12)
  study.move_sign(spot)
  while distance(middle_of(study, 0), spot) > 15.0 { study.tick() }
  study.move_sign(middle_of(study, 0))
  expect study.creature.fright.bus is none
}

// Carries the sign so far in each tick, back along the track from a little way ahead of No. 1,
// until it's well inside that bus.
fn meet_head_on(edit study: Study, ahead: Int, step: Int) {
  var place = study.creature.route.convoy.front() + ahead
  while place > study.creature.route.convoy.front() - 2000 and frightened(study) is none {
    study.move_sign(study.creature.track.point_at(place) - point(0, 12))
    study.tick()
    place -= step
  }
}

test "a sign that meets a bus head on at an arrow key's pace always frightens it" {
  walking = walking_caterpillar()
  for ahead in 4000..5000 by 50 {
    var study = copy walking
    meet_head_on(edit study, ahead, 400)
    expect frightened(study) == 0
  }
}

test "a bus that overtakes a creeping sign isn't frightened" {
  walking = walking_caterpillar()
  for ahead in 2000..3000 by 50 {
    var study = copy walking
    meet_head_on(edit study, ahead, -30)
    expect study.creature.fright.bus is none
  }
}

test "there's no fright while they're being spaced out, and spacing them out ends one" {
  var study = walking_caterpillar()
  if each(false, true) {
    study.move_sign(middle_of(study, 0))
    lead_gently(edit study, ticks: 6)
    expect frightened(study) == 0
  }

  study.space_out()
  lead_gently(edit study, ticks: 6)
  study.move_sign(middle_of(study, 0))
  expect study.creature.fright.bus is none and study.trial.number == 2
  lead_gently(edit study, ticks: 44)
  expect study.gaps() == neat_gaps
}

test "a window that shrinks the sign onto a bus frightens nobody" {
  var study = walking_caterpillar()
  spot = middle_of(study, 0)
  study.move_sign(laptop.field.at(1, 1))
  study.resize(Area { ..laptop.field, right: spot.x + 64.0, bottom: spot.y + 64.0 })
  expect distance(study.creature.trail.sign, spot) < 1.0 and study.creature.fright.bus is none
}

fn notes_on_frights(study: Study) -> List<Text> {
  study.journal.notes.map(note => note.text).filter(text => text.contains("fright"))
}

fn is_pen_free(study: Study) -> Bool {
  study.journal.notes.all(note => note.ticks_since_written() >= 50)
}

// Waits until there can be a fright and the pen is free, and then puts the sign on a bus.
fn frighten(edit study: Study, bus: Int) {
  while frightened(study) != bus {
    lead_gently(edit study)
    spot = middle_of(study, bus)
    if is_pen_free(study) and bus_at(study.poses(), spot) == bus { study.move_sign(spot) }
  }

  lead_gently(edit study, ticks: 60)
}

test "the observer notes the first fright of each trial, with the bus's number" {
  var study = walking_caterpillar()
  for bus in [3, 0] { frighten(edit study, bus) }
  expect notes_on_frights(study) == ["No. 4 took fright. I must not crowd them."]
  study.space_out()
  frighten(edit study, 5)
  expect notes_on_frights(study)[1..] == ["No. 6 took fright. I must not crowd them."]
}

test "a fright goes unnoted if the pen is busy, and then a later one in that trial is noted" {
  var study = Study(laptop.field, 1)
  lead_gently(edit study, ticks: 10)
  study.move_sign(middle_of(study, 2))
  expect frightened(study) == 2
  frighten(edit study, 1)
  expect notes_on_frights(study) == ["No. 2 took fright. I must not crowd them."]
}

type TeasingDeed = Deed where it is not :move(_, _) | :resize(_)

test "after any teasing the creature rests by the sign, and frights are brief and ten seconds apart" (
  deeds: List<TeasingDeed>,
  seed: u8,
) {
  set_time_limit(120s)
  var study = Study(laptop.field, seed), visitor = new_visitor(seed), ticks_frightened = List<Int>()
  visitor.tick(edit study)
  for deed in deeds {
    for _ in 0..2 * visitor.begin(edit study, deed) {
      (bus, noses) = (frightened(study), copy study.creature.route.convoy.noses)
      visitor.tick(edit study)
      standing = bus else continue
      expect study.creature.route.convoy.noses[standing] == noses[standing]
      expect ticks_frightened.all(tick => not (30 <= study.ticks - tick < 600))
      ticks_frightened.push(study.ticks)
    }
  }

  pass(edit study, 13)
  expect study.creature.activity is :resting(_)
  expect study.poses().all(pose => distance(pose.center, study.creature.trail.sign) < 400.0)
}
