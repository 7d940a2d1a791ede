// How the creature curls up, opens its doors and sighs.
import test_tabs { BrowserTab, TestColor, becomes_true, wait }
import ../gait { Pose }
import ../geometry { distance, point }
import ../luck { Luck }
import ../observer/notebook { Notebook }
import ../study { Study }
import ./helpers/markup { field, gaps, is_on_trial, neat, notes }
import ./helpers/opening { Device, OpenPage, laptop, open_page, unscaled }
import ./helpers/pixels { color_at, has_pole_at, is_painted, opacity_at }
import ./helpers/twin { KnownLuck, known_seed, new_twin, pass_a_frame, put_sign }

with test_tabs

const lamplight = TestColor { r: 242, g: 201, b: 76, a: 255 }

fn count_sighs_noted(tab: BrowserTab) -> Int {
  notes(tab).count(note => note.ends_with("One long sigh."))
}

// The buses whose doors face the reader.
fn side_on(twin: Study) -> List<Pose> {
  poses = twin.poses().filter(pose => pose.forward.x.abs() > 0.8)
  expect poses.size >= 2
  poses
}

fn is_near_door_open(page: OpenPage, pose: Pose) -> Bool {
  color_at(page, pose.at(0, 10.0 * pose.forward.x.sign(), 13)) == lamplight
}

test "held still, the creature curls up and sighs, and the observer writes it down" {
  set_time_limit(120s)
  tab = open_page(unscaled).tab
  tab.click("Sound: off")
  tab.point_at(field, 600.0, 300.0)
  expect becomes_true(20s, () => count_sighs_noted(tab) > 0)
  expect tab.browser_messages().is_empty()
}

// Nothing can be heard here, so this relies on `play_sigh` to panic if the sound is off.
test "with the sound turned on and then off, the creature sighs in silence" {
  set_time_limit(120s)
  tab = open_page(unscaled).tab
  tab.click("Sound: off")
  tab.click("Sound: on")
  tab.point_at(field, 600.0, 300.0)
  expect becomes_true(20s, () => count_sighs_noted(tab) > 0)
  expect tab.browser_messages().is_empty()
}

test "for someone who prefers less motion, the creature settles down to wait, with its doors open" {
  set_time_limit(120s)
  page = open_page(unscaled, prefers_calm: true)
  expect becomes_true(10s, () => count_sighs_noted(page.tab) > 0)
  expect gaps(page.tab) == neat

  // With no passengers there's no chance in it, so another study shows where the buses lie.
  wait(2s)
  var twin = Study(unscaled.field, 0, is_demonstrating: false)
  for _ in 0..600 { twin.tick() }
  expect side_on(twin).all(pose => is_near_door_open(page, pose))
}

// Whether there's anything darker than a tire print alongside a bus, so far to its right.
fn has_marks_beside(page: OpenPage, pose: Pose, across: F64) -> Bool {
  List
    .filled_by(31, i => pose.at(F64(i - 15), across, 12))
    .any(spot => opacity_at(page, spot) > 100)
}

test "as the creature sighs, each bus puffs away from the sign, and then the air clears" {
  set_time_limit(120s)
  page = open_page(unscaled, prefers_calm: true)
  var twin = Study(unscaled.field, 0, is_demonstrating: false)
  for (ticks, is_sighing) in [(110, true), (240, false)] {
    while twin.creature.ticks_resting() < ticks { pass_a_frame(edit twin) }

    // It lies clockwise, with the sign on its right.
    expect twin.poses().map(pose => has_marks_beside(page, pose, -42.0))
      == List.filled(6, is_sighing)
  }
}

// Whether anything shows over the roof at the tip of one far leaf, between the two, and at the
// other.
fn far_leaves(page: OpenPage, pose: Pose) -> List<Bool> {
  across = -15.8 * pose.forward.x.sign()
  [-9.0, 0.0, 9.0].map(along => color_at(page, pose.at(along, across, 20.3)).a > 180)
}

test "as the creature sighs, the far doors open as well as the near ones" with Luck = KnownLuck {} {
  set_time_limit(120s)
  page = open_page(laptop)
  var twin = new_twin(page)
  put_sign(page, edit twin, point(503, 384))
  for (ticks, is_open) in [(1, false), (100, true)] {
    while twin.creature.ticks_resting() < ticks { pass_a_frame(edit twin) }
    for pose in side_on(twin) {
      expect is_near_door_open(page, pose) == is_open
      expect far_leaves(page, pose) == [is_open, false, is_open]
    }
  }
}

test "a resize of one pixel wakes the creature, which curls up again in the same trial"
    with Luck = KnownLuck {} {
  set_time_limit(120s)
  sunday = Notebook { ..Notebook(), day: :sunday }
  page = open_page(laptop, saved: sunday)
  var twin = Study(laptop.field, known_seed, kept: sunday)
  put_sign(page, edit twin, point(500, 400))
  for _ in 0..14 * 4 { pass_a_frame(edit twin) }
  expect twin.creature.activity is :resting(_)
  expect side_on(twin).all(pose => is_near_door_open(page, pose))
  slept_at = twin.poses()[0].center

  narrower = OpenPage { ..page, device: Device(1365, 768) }
  page.tab.resize(1365, 768)
  twin.resize(narrower.device.field)
  for _ in 0..4 { pass_a_frame(edit twin) }
  expect twin.creature.pace > 0 and distance(twin.poses()[0].center, slept_at) > 20.0
  expect twin.poses().all(pose => is_painted(narrower, pose))
  expect not side_on(twin).any(pose => is_near_door_open(narrower, pose))

  for _ in 0..12 * 4 { pass_a_frame(edit twin) }
  expect twin.creature.activity is :resting(_) and has_pole_at(page.tab, point(500, 400))
  expect twin.poses().all(pose => distance(pose.center, twin.creature.trail.sign) < 200.0)
  expect side_on(twin).all(pose => is_near_door_open(narrower, pose))
  expect is_on_trial(page.tab, 1, day: "Sunday") and gaps(page.tab) == neat
  expect count_sighs_noted(page.tab) == 1
}
