import ../rules/convoy { Convoy }

test "the bands are stacked to scale, with time across and squares up" {
  var run = Trial(1), buses = Convoy(0)
  for _ in 0..=150 {
    run.record(buses)
    buses.drive(80, [0])
  }

  // After 2.5 of the 20 seconds, the gaps are 0, 2, 4, 4 and 4 squares.
  plot = Plot(Area { left: 0, top: 0, right: 400, bottom: 200 }, run)
  ends = [1, 2, 5].filter_map(count => plot.edge(run, count).last())
  expect ends.map(end => (end.x.round(), end.y.round()))
    == [(50.0, 200.0), (50.0, 180.0), (50.0, 60.0)]
  expect plot.edge(run, 5)[0] == point(0, 0)
}

test "the time axis grows to hold a long trial" {
  var run = Trial(1)
  for _ in 0..31 * 60 { run.record(Convoy(0)) }
  expect Plot(Area { left: 0, top: 0, right: 400, bottom: 200 }, run).seconds == 40
}

test "the axes hold the pencil line too" {
  var earlier = Trial(1), buses = Convoy(0)
  buses.drive(3 * square, [buses.noses[5]])
  for _ in 0..31 * 60 { earlier.record(buses) }
  plot = Plot(Area { left: 0, top: 0, right: 400, bottom: 200 }, Trial(2), previous: earlier)
  expect plot.seconds == 40 and plot.squares == 23
}
