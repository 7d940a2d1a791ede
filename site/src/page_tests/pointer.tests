// How a mouse or a finger leads the buses, and what counts as a click.
import test_tabs { becomes_true, css, wait }
import ../geometry { point }
import ./helpers/markup { field, gaps, is_on_trial, neat }
import ./helpers/opening { open_page, unscaled }
import ./helpers/pixels { is_sign_at, sign_red }
import ./helpers/steps { open_and_let_graze }

with test_tabs

test "the sign is drawn at the pointer, and stays put while the pointer is in the margin" {
  set_time_limit(120s)
  tab = open_page(unscaled).tab
  tab.point_at(field, 300.0, 200.0)
  wait(750ms)
  expect is_sign_at(tab, 300.0, 200.0) and tab.count(css(".holding-sign")) == 1
  tab.point_at(field, 1000.0, 400.0)
  wait(500ms)
  expect is_sign_at(tab, 300.0, 200.0) and tab.count(css(".holding-sign")) == 0
}

test "on a sharp screen, the sign is drawn at the pointer" {
  set_time_limit(120s)
  tab = open_page(unscaled).tab
  tab.resize(1120, 660, pixel_ratio: each(1.5, 3.0))
  tab.point_at(field, 300.0, 200.0)
  wait(750ms)
  expect is_sign_at(tab, 300.0, 200.0)
}

test "on a phone, the buttons fit and the sign is drawn at the finger" {
  set_time_limit(120s)
  tab = open_page(unscaled).tab
  tab.resize(348, 700)
  wait(500ms)
  expect tab.bounding_box("Space them out").x >= 0.0
  tab.finger_down(field, 150.0, 200.0)
  wait(500ms)

  // Here a page unit is 0.6 of a pixel.
  expect tab.color_at(field, 150.0, 165.0) == sign_red
  tab.finger_move(field, 346.0, 200.0)
  wait(500ms)
  expect tab.color_at(field, 348.0 - 64.0 * 0.6, 165.0) == sign_red
}

type Way = click | double_click | tap | button | space

test "each way of spacing the buses out begins one new trial" {
  set_time_limit(120s)
  tab = open_and_let_graze()
  match each(Way.all) {
    :click => tab.click(field)
    :double_click => tab.double_click(field)
    :tap => tab.tap(field)
    :button => tab.click("Space them out")
    :space => tab.press("space")
  }

  expect is_on_trial(tab, 2)
  expect becomes_true(1s, () => gaps(tab) == neat)
}

test "lifting a finger that was leading, holding still or interrupted isn't a click" {
  set_time_limit(120s)
  tab = open_and_let_graze()
  tab.finger_down(field, 300.0, 300.0)
  tab.finger_move(field, 400.0, 300.0)
  tab.finger_move(field, 300.0, 300.0)
  tab.finger_up()

  tab.finger_down(field, 300.0, 300.0)
  tab.finger_down(field, 500.0, 300.0, finger: 2)
  tab.finger_up(finger: 2)
  wait(1s)
  tab.finger_up()

  tab.finger_down(field, 300.0, 300.0)
  tab.cancel_touch()
  expect is_on_trial(tab, 1)
  tab.tap(field)
  expect is_on_trial(tab, 2)
}

test "two fingers never space the buses out, wherever they land and however little they move" {
  set_time_limit(480s)
  tab = open_and_let_graze()

  // These are in the field, in the margin, and on "Space them out".
  spots = [point(700, 560), point(900, 400), point(900, 620)]
  for first in spots {
    for second in spots.map(spot => spot + point(40, 10)) {
      for (mover, last) in [(0, 1), (0, 2), (1, 1), (1, 2), (2, 1), (2, 2)] {
        tab.finger_down(css("main"), first.x, first.y)
        tab.finger_down(css("main"), second.x, second.y, finger: 2)
        if mover == 1 { tab.finger_move(css("main"), first.x - 60.0, first.y) }
        if mover == 2 {
          tab.finger_move(css("main"), second.x + 60.0, second.y, finger: 2)
        }

        for finger in [3 - last, last] { tab.finger_up(finger: finger) }
        expect is_on_trial(tab, 1)
      }
    }
  }

  tab.tap(field)
  expect is_on_trial(tab, 2)
}

test "a mouse can be clicked on the move, but a long drag or a right click isn't a click" {
  set_time_limit(120s)
  tab = open_and_let_graze()
  tab.right_click(field)
  tab.pointer_down()
  tab.point_at(field, 200.0, 200.0)
  wait(1s)
  tab.pointer_up()
  expect is_on_trial(tab, 1)
  tab.pointer_down()
  tab.point_at(field, 260.0, 200.0)
  tab.pointer_up()
  expect is_on_trial(tab, 2)
}

test "a click that begins on the field still counts if the mouse is let go over a button" {
  set_time_limit(120s)
  tab = open_and_let_graze()
  tab.point_at(field, 780.0, 620.0)
  tab.pointer_down()
  tab.hover("Sound: off")
  tab.pointer_up()
  expect is_on_trial(tab, 2) and tab.is_visible("Sound: off")
}

test "a mouse can be clicked slowly, but a click in the margin is only reading" {
  set_time_limit(120s)
  tab = open_and_let_graze()
  tab.point_at(field, 1000.0, 400.0)
  tab.pointer_down()
  tab.pointer_up()
  expect is_on_trial(tab, 1)
  tab.point_at(field, 300.0, 300.0)
  tab.pointer_down()
  wait(1s)
  tab.pointer_up()
  expect is_on_trial(tab, 2)
}
