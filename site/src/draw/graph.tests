import ../layout { Layout }
import ../rules/convoy { Convoy }
import ../rules/day { Day }

test "the bands are stacked to scale, with time across and squares up" {
  var run = Trial(1), buses = Convoy(0)
  for _ in 0..=150 {
    run.record(buses)
    buses.drive(80, [0])
  }

  // After 2.5 of the 20 seconds, the gaps are 0, 2, 4, 4 and 4 squares.
  plot = Plot(Area { left: 0, top: 0, right: 400, bottom: 200 }, run)
  ends = [1, 2, 5].filter_map(count => plot.edge(run, count).last())
  expect ends.map(end => (end.x.round(), end.y.round()))
    == [(50.0, 200.0), (50.0, 180.0), (50.0, 60.0)]
  expect plot.edge(run, 5)[0] == point(0, 0)
}

test "the time axis grows to hold a long trial" {
  var run = Trial(1)
  for _ in 0..31 * 60 { run.record(Convoy(0)) }
  expect Plot(Area { left: 0, top: 0, right: 400, bottom: 200 }, run).seconds == 40
}

test "the axes grow to hold the pencil line" {
  var earlier = Trial(1), buses = Convoy(0)
  buses.drive(3 * square, [buses.noses[5]])
  for _ in 0..31 * 60 { earlier.record(buses) }
  plot = Plot(Area { left: 0, top: 0, right: 400, bottom: 200 }, Trial(2), previous: earlier)
  expect plot.seconds == 40 and plot.squares == 23
}

// Only a window that's under 320 by 230 may go without one.
fn expect_readable_graph(width: Int, height: Int) {
  plan = Layout(F64(width), F64(height))
  area = plan.graph else {
    expect width < 320 or height < 230
    return
  }

  plot = Plot(axes_in(area, plan.lettering), Trial(1))
  (closed, neat) = (plot.at(0, 0), plot.at(0, 20 * square))
  expect (closed.y - neat.y) * plan.lettering * plan.scale >= 24.0
  expect plan.page.has(area.at(0, 0)) and plan.page.has(area.at(1, 1))
  expect area.bottom < plan.notes.top or area.right < plan.notes.left

  // The buttons take 104 pixels in two rows, or 54 in one.
  buttons_top = F64(height) - (if plan.is_wide() { 104.0 } else { 54.0 })
  expect max(area.bottom, plan.notes.bottom) * plan.scale < buttons_top
}

test "in every small window, the graph is 24 pixels tall or more, the right way up, and in the clear" {
  for width in 0..=900 by 4 {
    for height in 0..=420 { expect_readable_graph(width, height) }
  }
}

test "the title's lowest stroke is above the axis, its top figure and a Sunday's ring" {
  axes = axes_in(Area { left: 0, top: 0, right: 266, bottom: 115 }, 1.0)
  strokes = handwriting.strokes(title(Trial(1, day: each(Day.all))))
  expect strokes.all(stroke => stroke.all(spot => 17.0 + 0.82 * spot.y < axes.top - 8.0))
}

type Pixels = Int where 0 <= it <= 8000

test "in a window of any size, the graph is tall enough, the right way up, and in the clear" (
  width: Pixels,
  height: Pixels,
) {
  expect_readable_graph(width, height)
}
