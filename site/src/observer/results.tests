import ../rules/convoy { Convoy }

// A trial whose finding comes at this tick, unless it's on a Sunday.
pub fn finished_trial(number: Int, day: Day, ticks: Int) -> Trial {
  var run = Trial(number, day: day), buses = Convoy(0)
  for _ in 0..ticks { run.record(buses) }
  if day != :sunday { run.count([100 + number, 5, 4, 3, 2, 1]) }
  buses.drive(100_000, [0])
  while not run.is_over() { run.record(buses) }
  run
}

test "a row has its trial's time to the nearest tenth, and a Sunday's has none" {
  var results = Results()
  results.add(finished_trial(1, :weekday, 62))
  results.add(finished_trial(3, :market, 63))
  results.add(finished_trial(4, :sunday, 0))
  expect results.rows == [
    Row { number: 4, day: :sunday, tenths: none, picked_up: [0, 0, 0, 0, 0, 0] },
    Row { number: 3, day: :market, tenths: 11, picked_up: [103, 5, 4, 3, 2, 1] },
    Row { number: 1, day: :weekday, tenths: 10, picked_up: [101, 5, 4, 3, 2, 1] },
  ]
}

test "after 51 trials, the rows go from 51 down to 2" {
  var results = Results()
  for number in 1..=51 { results.add(finished_trial(number, :weekday, 1)) }
  expect results.rows.map(row => row.number) == List.filled_by(50, i => 51 - i)
}

fn after_trials(last: Int, day: Day = :weekday) -> Results {
  var results = Results()
  for number in 1..=last { results.add(finished_trial(number, day, 1)) }
  results
}

test "results keep earlier ones only if they have each row as it was, or fifty newer ones" {
  for (earlier, later) in [(0, 0), (3, 3), (3, 4), (50, 51), (3, 60)] {
    expect after_trials(later).keeps(after_trials(earlier))
  }

  for (earlier, later) in [(1, 0), (6, 4), (51, 50)] {
    expect not after_trials(later).keeps(after_trials(earlier))
  }

  expect not after_trials(50, day: :market).keeps(after_trials(1))
}

test "each day's summary counts and averages only its own listed trials" {
  var results = Results()
  results.add(finished_trial(1, :market, 6000))
  for number in 2..=48 { results.add(finished_trial(number, :sunday, 0)) }
  expect results.summary(:market) == "Market day: 1 trial, mean 100.0 s."
  for i, ticks in [1200, 1206, 1260] { results.add(finished_trial(49 + i, :weekday, ticks)) }
  expect Day.all.map(day => results.summary(day))
    == ["Weekday: 3 trials, mean 20.4 s.", "Market day: 0 trials.", "Sunday: 47 trials."]
  expect results.rows[..4].map(row => row.time()) == ["21.0 s", "20.1 s", "20.0 s", "stayed apart"]
}
