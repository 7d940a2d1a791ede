// How the buses are drawn, and the marks along their track.
import test_tabs
import ../draw/passengers
import ../geometry { Point, direction, distance, point }
import ../luck { Luck }
import ../study { Study }
import ./helpers/markup { gaps, neat }
import ./helpers/opening { Device, OpenPage, laptop, open_page, unscaled }
import ./helpers/pixels { bus_painted_at, color_at, is_painted, mirror_glass, opacity_at }
import ./helpers/twin { KnownLuck, new_twin, pass_a_frame, put_sign }

with test_tabs

test "six buses are drawn in order, seven squares from nose to nose" {
  set_time_limit(120s)
  tab = open_page(Device(1400, 660)).tab
  expect List.filled_by(6, i => bus_painted_at(tab, 811.0 - 140.0 * F64(i), 515.0))
    == [1, 2, 3, 4, 5, 6]
}

test "the first picture has all six buses in the field, on a laptop, a tablet or a phone" {
  set_time_limit(120s)
  (width, height) = each((1366, 768), (1024, 768), (820, 1180), (390, 800), (800, 360))
  page = open_page(Device(width, height))
  seen = Study(page.device.field, 0)
    .poses()
    .filter(pose => page.device.field.inset(40).has(pose.center) and is_painted(page, pose))
  expect seen.map(pose => pose.bus + 1) == [1, 2, 3, 4, 5, 6]
  expect gaps(page.tab) == neat
}

test "when the gaps have closed, the six are drawn nose to tail with the leader's feelers out"
    with Luck = KnownLuck {} {
  set_time_limit(120s)
  page = open_page(unscaled)
  var twin = new_twin(page)
  while not twin.trial.is_over() { pass_a_frame(edit twin) }

  // Each bus is looked at as it comes side on, between its door and its rear wheel.
  var seen = Set<Int>()
  while seen.size < 6 {
    pass_a_frame(edit twin)
    for pose in twin.poses().filter(pose => pose.forward.x.abs() > 0.8) {
      flank = pose.at(-8.5, 10.0 * pose.forward.x.sign(), 9)
      expect bus_painted_at(page.tab, flank.x, flank.y) == pose.bus + 1
      seen.add(pose.bus)
    }
  }

  // After a second a feeler is 24 units long, and it sways.
  for _ in 0..4 { pass_a_frame(edit twin) }
  tips = List
    .filled_by(11, i => point(26, 8.5) + direction(0.3 + 0.05 * F64(i)) * 24.0)
    .map(tip => twin.poses()[0].at(tip.x, tip.y, 33))
  expect tips.any(tip => color_at(page, tip) == mirror_glass)
}

// Whether no bus, person or sign is near enough to be drawn over this spot.
fn is_bare(twin: Study, spot: Point) -> Bool {
  twin.poses().all(pose => distance(pose.center, spot) > 70.0)
    and passengers.people(twin.creature).all(who => distance(who.feet, spot) > 50.0)
    and distance(twin.creature.trail.sign, spot) > 70.0
}

test "a dotted trail is drawn ahead of the buses, and smudges behind them"
    with Luck = KnownLuck {} {
  set_time_limit(120s)
  page = open_page(unscaled)
  var twin = new_twin(page)
  for _ in 0..40 { pass_a_frame(edit twin) }

  // There's a red dot at every 1,200 along the track.
  first = twin.creature.route.convoy.front() / 1200
  dots = List
    .filled_by(
      twin.creature.track.end() / 1200 - first,
      i => twin.creature.track.point_at((first + i) * 1200),
    )
    .filter(dot => is_bare(twin, dot))
  expect dots.size >= 3 and dots.all(dot => color_at(page, dot).r > 150)

  smudges = twin.smudges.filter(smudge => is_bare(twin, smudge.center))
  expect smudges.size >= 1 and smudges.all(smudge => opacity_at(page, smudge.center) > 20)
}

fn is_unsmudged(twin: Study, spot: Point) -> Bool {
  is_bare(twin, spot) and twin.smudges.all(smudge => distance(smudge.center, spot) > 65.0)
}

// The opacity at each unit of four squares of track, so far to one side of it.
fn ink_along(page: OpenPage, twin: Study, from: Int, aside: F64) -> List<Int> {
  List.filled_by(80, i => {
    spot = twin.creature.track.point_at(from + i * 100) + point(0, aside)
    expect is_unsmudged(twin, spot)
    color_at(page, spot).a
  })
}

fn count_dashes(ink: [Int]) -> Int {
  List.filled_by(ink.size - 1, i => ink[i] < 15 <= ink[i + 1]).count(begins => begins)
}

test "two rows of faint dashes lie behind the last bus, and there are none off its track"
    with Luck = KnownLuck {} {
  set_time_limit(120s)
  page = open_page(laptop)
  var twin = new_twin(page)
  for frame in 0..48 {
    put_sign(page, edit twin, point(930.0 - 17.0 * F64(frame), 384))
    pass_a_frame(edit twin)
  }

  while twin.poses()[5].center.x > 360.0 { pass_a_frame(edit twin) }

  // This begins between two dashes, and there are two to a square.
  from = twin.creature.route.convoy.rear() / 1000 * 1000 - 11_300
  for aside in [-7.0, 7.0] {
    ink = ink_along(page, twin, from, aside)
    expect count_dashes(ink) == 8 and ink.all(opacity => opacity < 100)
  }

  for aside in [-12.0, 0.0, 12.0] { expect ink_along(page, twin, from, aside).sum() == 0 }

  line = twin.creature.track
  laid = List.filled_by((line.end() - line.start) / 400, i => line.point_at(line.start + i * 400))
  elsewhere = List
    .filled_by(400, i => laptop.field.at(F64(i) / 400.0, F64(i % 23) / 23.0))
    .filter(spot => is_unsmudged(twin, spot) and laid.all(near => distance(near, spot) > 12.0))
  expect elsewhere.size > 200 and elsewhere.all(spot => color_at(page, spot).a == 0)
}
