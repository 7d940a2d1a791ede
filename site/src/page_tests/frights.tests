// What the page shows when the sign is put on a bus.
import test_tabs { BrowserTab, TestColor, becomes_true, wait }
import ../gait { Pose }
import ../geometry { Point, direction, distance, point }
import ../luck { Luck }
import ../observer/notebook { Notebook }
import ../study { Study }
import ./helpers/markup { field, gaps, is_on_trial, neat, notes }
import ./helpers/opening { OpenPage, laptop, open_page, touch_laptop }
import ./helpers/pixels { color_at, is_painted, mirror_glass }
import ./helpers/steps { erase_notebook }
import ./helpers/twin { KnownLuck, new_twin, pass_a_frame, put_sign }

with test_tabs

const blush_pink = TestColor { r: 255, g: 158, b: 196, a: 255 }
const far_corner = point(900, 100)
const fright_note = "No. 1 took fright. I must not crowd them."

// Whether a bus is full pink, on its roof or on a face below the windows.
fn is_blushing(page: OpenPage, pose: Pose) -> Bool {
  [pose.at(-26, 0, 24), pose.at(-8.5, 10, 10), pose.at(-8.5, -10, 10)].any(
    spot => color_at(page, spot) == blush_pink
  )
}

// Whether the leader has a mirror at the end of a feeler, which sways. They're 24 units long in a
// caterpillar, and otherwise 10.
fn has_feelers_out(page: OpenPage, pose: Pose) -> Bool {
  [10.0, 24.0].any(reach => {
    [0.35, 0.55, 0.75]
      .map(angle => point(26, 8.5) + direction(angle) * reach)
      .any(tip => color_at(page, pose.at(tip.x, tip.y, 21.0 + reach / 2.0)) == mirror_glass)
  })
}

// In screen pixels.
fn middle_of(twin: Study, bus: Int) -> Point {
  spot = twin.poses()[bus].at(0, 0, 12) * laptop.scale
  point(spot.x.round(), spot.y.round())
}

test "each of the six blushes by itself when the sign is put on it, and is its own color again"
    with Luck = KnownLuck {} {
  set_time_limit(120s)
  page = open_page(laptop)
  var twin = new_twin(page)
  bus = each(0..6)
  pass_a_frame(edit twin)
  put_sign(page, edit twin, middle_of(twin, bus))
  put_sign(page, edit twin, far_corner)
  pass_a_frame(edit twin)
  expect twin.poses().filter(pose => is_blushing(page, pose)).map(pose => pose.bus) == [bus]
  expect twin.poses().all(pose => is_painted(page, pose) == (pose.bus != bus))
  expect has_feelers_out(page, twin.poses()[0]) == (bus != 0)
  for _ in 0..7 { pass_a_frame(edit twin) }
  expect is_painted(page, twin.poses()[bus])
}

test "a new notebook ends a fright, and doesn't bring the next one sooner"
    with Luck = KnownLuck {} {
  set_time_limit(120s)
  page = open_page(laptop)
  var twin = new_twin(page)
  put_sign(page, edit twin, middle_of(twin, 0))
  pass_a_frame(edit twin)
  expect is_blushing(page, twin.poses()[0])
  erase_notebook(page.tab)
  page.tab.click("Close")

  // This twin is never frightened.
  twin = new_twin(page)
  spot = middle_of(twin, 0)
  page.tab.point_at(field, spot.x, spot.y)
  put_sign(page, edit twin, far_corner)
  pass_a_frame(edit twin)
  expect twin.poses().all(pose => is_painted(page, pose))
}

// Carries the sign round a wide oval for a frame, but never lands it on a bus.
fn lead_gently(page: OpenPage, edit twin: Study) {
  angle = twin.seconds() * -0.5
  spot = point((500.0 + 360.0 * angle.cos()).round(), (400.0 + 230.0 * angle.sin()).round())
  if twin.poses().all(pose => distance(pose.center, spot / page.device.scale) > 70.0) {
    put_sign(page, edit twin, spot)
  }

  pass_a_frame(edit twin)
}

// Leads them until they're a caterpillar that's walking, with nobody waiting.
fn lead_to_a_caterpillar(page: OpenPage, needs_pen: Bool = false) -> Study {
  var twin = new_twin(page)
  while not twin.trial.is_over()
      or twin.creature.pace < 200
      or twin.creature.route.stops.any(stop => not stop.is_empty())
      or (needs_pen and twin.journal.notes.any(note => note.ticks_since_written() < 50)) {
    lead_gently(page, edit twin)
  }

  expect gaps(page.tab) == "0, 0, 0, 0, 0" and twin.creature.fright.bus is none
  twin
}

type Carrier = mouse | finger | arrows

// Puts the sign on No. 1 from bare paper beside it, and takes it back there. The twin is only shown
// where it stops.
fn poke_the_leader(page: OpenPage, edit twin: Study, carrier: Carrier) {
  (pose, bus) = (twin.poses()[0], middle_of(twin, 0))
  way = if pose.forward.x.abs() > 0.7 { point(0, 1) } else { point(1, 0) }
  beside = bus + way * 70.0
  put_sign(page, edit twin, beside)
  match carrier {
    :mouse => for spot in [bus, beside] { page.tab.point_at(field, spot.x, spot.y) }
    :finger => {
      page.tab.finger_down(field, beside.x, beside.y)
      for spot in [bus, beside] { page.tab.finger_move(field, spot.x, spot.y) }
      page.tab.finger_up()
    }
    :arrows => for key in if way.x == 0.0 { ["up", "down"] } else { ["left", "right"] } {
      for _ in 0..3 { page.tab.press(key) }
    }
  }

  for spot in [bus, beside] { twin.move_sign(spot / page.device.scale) }
}

test "by mouse, finger or arrows, No. 1 takes fright, not again at five seconds, but at eleven"
    with Luck = KnownLuck {} {
  set_time_limit(480s)
  page = open_page(touch_laptop, saved: Notebook())
  carrier = each(Carrier.all)
  var twin = lead_to_a_caterpillar(page, needs_pen: true)
  expect has_feelers_out(page, twin.poses()[0])
  poke_the_leader(page, edit twin, carrier)
  stood = twin.poses()[0]
  for _ in 0..2 {
    pass_a_frame(edit twin)
    expect is_blushing(page, stood) and not has_feelers_out(page, stood)
  }

  expect notes(page.tab).last() == fright_note
  for _ in 2..8 { lead_gently(page, edit twin) }
  expect distance(twin.poses()[0].center, stood.center) > 30.0
  expect is_painted(page, twin.poses()[0])

  for (frames, takes_fright) in [(12, false), (23, true)] {
    for _ in 0..frames { lead_gently(page, edit twin) }
    poke_the_leader(page, edit twin, carrier)
    pass_a_frame(edit twin)
    expect is_blushing(page, twin.poses()[0]) == takes_fright
    expect is_painted(page, twin.poses()[0]) != takes_fright
  }

  wait(2s)
  expect notes(page.tab).count(note => note == fright_note) == 1 and is_on_trial(page.tab, 1)
}

// From here on, there's a frame in each tenth of a second.
fn pass_tenths(tab: BrowserTab, edit twin: Study, tenths: Int) {
  tab.set_frame_rate(10)
  wait(100ms * tenths)
  for _ in 0..6 * tenths { twin.tick() }
}

test "Space ends a fright, and the gaps are neat within a second" with Luck = KnownLuck {} {
  set_time_limit(240s)
  page = open_page(laptop)
  var twin = lead_to_a_caterpillar(page)
  poke_the_leader(page, edit twin, :mouse)
  pass_tenths(page.tab, edit twin, 1)
  expect is_blushing(page, twin.poses()[0])
  page.tab.press("space")
  twin.space_out()
  pass_tenths(page.tab, edit twin, 1)
  expect is_on_trial(page.tab, 2) and is_painted(page, twin.poses()[0])
  expect becomes_true(900ms, () => gaps(page.tab) == neat)
}

test "the sheet pauses a fright, and the ten seconds after it" with Luck = KnownLuck {} {
  set_time_limit(240s)
  page = open_page(laptop)
  var twin = lead_to_a_caterpillar(page)
  poke_the_leader(page, edit twin, :mouse)
  stood = twin.poses()[0]
  pass_tenths(page.tab, edit twin, 1)
  page.tab.click("Results")
  wait(12s)
  page.tab.press("escape")
  for _ in 0..4 {
    pass_tenths(page.tab, edit twin, 1)
    expect is_blushing(page, stood) and not has_feelers_out(page, stood)
  }

  pass_tenths(page.tab, edit twin, 20)
  expect distance(twin.poses()[0].center, stood.center) > 30.0
  poke_the_leader(page, edit twin, :mouse)
  pass_tenths(page.tab, edit twin, 1)
  expect is_painted(page, twin.poses()[0])
}
