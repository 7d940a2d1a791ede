expect [8000, 4400, 1, 0].map(in_squares) == ["4", "2.2", "0.1", "0"]

test "a trial reads the gaps, and ends when the last of them closes" {
  var trial = Trial(1), buses = Convoy(0)
  for _ in 0..1000 {
    trial.record(buses)
    buses.drive(100, [0])
  }

  expect trial.readings[15] == Reading { ticks: 90, gaps: [0, 7000, 8000, 8000, 8000] }
  expect trial.found_at == 400
  expect trial.readings.last() == Reading { ticks: 580, gaps: [0, 0, 0, 0, 0] }
}

test "a long trial keeps its first reading and its latest, in little room" {
  var trial = Trial(1)
  for _ in 0..20_000 { trial.record(Convoy(0)) }
  expect not trial.is_over() and 80 <= trial.readings.size <= 160
  expect trial.readings[0].ticks == 0 and trial.readings.last()?.ticks == 19_999
}

test "a Sunday's trial ends at 20 seconds, and its graph stops there" {
  var trial = Trial(1, day: :sunday)
  for _ in 0..1200 { trial.record(Convoy(0)) }
  expect not trial.is_over()
  for _ in 0..100 { trial.record(Convoy(0)) }
  expect trial.found_at == 1200 and trial.readings.last()?.ticks == 1200
}
