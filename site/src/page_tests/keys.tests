// How the arrow keys carry the sign, and Space spaces the buses out.
import test_tabs { BrowserTab, wait }
import ../geometry { Point, distance, point }
import ../luck { Luck }
import ./helpers/markup { field, gaps, is_on_trial, neat }
import ./helpers/opening { laptop, open_page, unscaled }
import ./helpers/pixels { has_pole_at, is_sign_at, sign_red }
import ./helpers/steps { open_and_let_graze }
import ./helpers/twin { KnownLuck }

with test_tabs

test "an arrow key carries the sign until it's let go" {
  set_time_limit(120s)
  tab = open_page(unscaled).tab
  tab.point_at(field, 100.0, 200.0)
  wait(500ms)
  tab.key_down("right")
  wait(1s)
  tab.key_up("right")
  wait(500ms)
  expect is_sign_at(tab, 340.0, 200.0)
}

test "an arrow key that's tapped between two frames moves the sign one square" {
  set_time_limit(120s)
  tab = open_page(laptop).tab
  tab.point_at(field, 500.0, 384.0)
  wait(12s)
  expect has_pole_at(tab, point(500, 384)) and gaps(tab) != neat
  tab.key_down("right")
  tab.key_up("right")

  // Here a square is 23.3 pixels.
  for _ in 0..4 {
    wait(500ms)
    expect has_pole_at(tab, point(523.3, 384)) and is_on_trial(tab, 1)
  }
}

test "the down, left and up arrows go their own ways, and leaving the page lets go of them" {
  set_time_limit(120s)
  tab = open_page(unscaled).tab
  tab.point_at(field, 300.0, 200.0)
  wait(500ms)
  for (key, x, y) in [("down", 300.0, 320.0), ("left", 180.0, 320.0), ("up", 180.0, 200.0)] {
    tab.key_down(key)
    wait(500ms)
    tab.hide()
    tab.show()
    wait(500ms)
    expect is_sign_at(tab, x, y)
  }
}

test "holding Space down begins only one trial" {
  set_time_limit(120s)
  tab = open_and_let_graze()
  tab.key_down("space")
  wait(5s)
  expect gaps(tab) != neat
  tab.key_repeat("space")
  expect is_on_trial(tab, 2)
}

test "Enter, Escape, an arrow, Ctrl+Space, a resize and being hidden leave the trial running" {
  set_time_limit(120s)
  tab = open_and_let_graze()
  tab.press("space")
  wait(5s)
  expect gaps(tab) != neat and is_on_trial(tab, 2)
  for key in ["enter", "escape", "left", "ctrl+space"] { tab.press(key) }
  tab.resize(700, 900)
  wait(500ms)
  tab.hide()
  wait(10m)
  tab.show()
  wait(500ms)

  // Had those minutes counted, the buses would have found each other.
  expect is_on_trial(tab, 2) and gaps(tab) != "0, 0, 0, 0, 0"
  tab.reload()
  expect is_on_trial(tab, 1)
}

// The middle of the sign's red disc, in the unscaled window, if its foot is about here.
fn disc_above(tab: BrowserTab, foot: Point) -> Point {
  var total = point(0, 0), count = 0
  for x in -18..=18 {
    for y in -64..=-28 {
      spot = foot + point(F64(x), F64(y))
      if tab.color_at(field, spot.x, spot.y) != sign_red { continue }
      total += spot
      count += 1
    }
  }

  expect count > 50
  total / F64(count)
}

test "two arrows carry the sign no faster than one, and with Ctrl, Alt or Meta an arrow does nothing"
    with Luck = KnownLuck {} {
  set_time_limit(240s)
  tab = open_page(unscaled).tab
  (start, end) = (point(200, 200), point(370, 370))
  tab.point_at(field, start.x, start.y)
  wait(250ms)
  disc_to_foot = start - disc_above(tab, start)
  for key in ["right", "down"] { tab.key_down(key) }
  wait(1s)
  for key in ["right", "down"] { tab.key_up(key) }
  wait(250ms)
  expect distance(disc_above(tab, end) + disc_to_foot, end) <= 1.0

  // Down and up would undo each other, so the sign is looked for after each.
  for keys in ["ctrl+right", "alt+down", "meta+up"] {
    tab.press(keys)
    wait(250ms)
    expect distance(disc_above(tab, end) + disc_to_foot, end) <= 1.0
  }
}
