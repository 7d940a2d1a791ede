// One trial, from neat intervals to a caterpillar, and the readings that its graph is drawn from.
import ../rules/convoy { Convoy, are_gaps_of, bus_count, is_nose_to_tail, square }
import ../rules/day { Day }

const most_readings = 160

// The graph runs on for this many ticks once the buses have found each other.
const afterglow = 180

// On Sunday, the observer waits for 20 seconds.
const sunday_ticks = 20 * 60

pub data Reading { ticks: Int, gaps: List<Int> }

pub type Trial {
  pub readonly number: Int,
  pub readonly day: Day,
  pub readonly readings: List<Reading> = [],
  pub readonly ticks: Int = 0,
  // The tick of the finding, at which all six first touched or a Sunday's time ran out.
  pub readonly found_at: Int? = none,
  // How many passengers each bus has picked up, beginning with the leader.
  pub readonly picked_up: List<Int> = List.filled(bus_count, 0),
  ticks_per_reading: Int = 6,
}
  claim @picked_up.size == 6

pub fn Trial.new(number: Int, day: Day = :weekday) -> Trial { Trial { number, day } }

pub fn Trial.is_over(self) -> Bool { @found_at is not none }

// Whoever gets on after the finding is too late to count.
pub fn Trial.count(edit self, boarded: [Int]) {
  require boarded.size == bus_count

  if @is_over() { return }
  @picked_up = List.filled_by(bus_count, bus => @picked_up[bus] + boarded[bus])
}

// Whether all six are nose to tail, or a Sunday's 20 seconds are up. It has a figure of its own, so
// as not to share a slip in `sunday_ticks`.
pub spec fn is_due_to_end(run: Trial, buses: Convoy) -> Bool {
  if run.day == :sunday { run.ticks >= 20 * 60 } else { is_nose_to_tail(buses) }
}

pub spec fn has_just_ended(before: Trial, after: Trial) -> Bool {
  after.is_over() and not before.is_over()
}

pub fn Trial.record(edit self, buses: Convoy) {
  // A trial ends as soon as it's due to, and never sooner.
  claim @is_over() == (old @is_over() or is_due_to_end(old self, buses))

  // The finding's time is the one on the graph's clock.
  claim if has_just_ended(old self, self) { @found_at == old @ticks }

  // Until it's over, the latest reading is of the gaps as they are now.
  claim if not old @is_over() {
    @ticks == old @ticks + 1
      and @readings.last() is some(latest)
      and latest.ticks == old @ticks
      and are_gaps_of(latest.gaps, buses)
  }

  if @found_at is some(tick) and (@day == :sunday or @ticks > tick + afterglow) { return }
  has_finding = if @day == :sunday { @ticks >= sunday_ticks } else { buses.is_together() }
  if not @is_over() and has_finding { @found_at = @ticks }

  // The last reading is always the latest. It's only kept if it falls on the beat.
  if @readings.last() is some(last) and last.ticks % @ticks_per_reading != 0 { @readings.pop() }
  if @readings.size >= most_readings { @thin_out() }
  @readings.push(Reading { ticks: @ticks, gaps: buses.gaps() })
  @ticks += 1
}

// A long trial keeps every other reading, so that its graph still goes back to the start.
fn Trial.thin_out(edit self) {
  beat = @ticks_per_reading * 2
  @readings.retain(reading => reading.ticks % beat == 0)
  @ticks_per_reading = beat
}

// A gap in squares. It's rounded up, so that only buses which touch are said to be 0 apart.
pub fn in_squares(gap: Int) -> Text {
  tenths = (gap * 10).ceil_div(square)
  if tenths % 10 == 0 { "{tenths / 10}" } else { "{tenths / 10}.{tenths % 10}" }
}
