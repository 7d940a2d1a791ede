import test_tabs { BrowserTab, TestColor, becomes_true, css, open_blank_tab, wait }

with test_tabs

const field = css("#field")
const neat = "4, 4, 4, 4, 4"
const sign_red = TestColor { r: 191, g: 59, b: 47, a: 255 }

// In a window of this size, a page unit is one pixel.
fn open_notebook() -> BrowserTab {
  tab = open_blank_tab()
  tab.add_touch_screen()
  tab.resize(1120, 660)
  tab.set_frame_rate(4)
  tab.visit("/")
  tab
}

fn gaps(tab: BrowserTab) -> Text { tab.texts(css("#gaps")).join("") }

fn notes(tab: BrowserTab) -> List<Text> { tab.texts(css("[role=log] p")) }

fn is_on_trial(tab: BrowserTab, number: Int) -> Bool {
  tab.texts(css("h2")) == ["Trial {number}: gaps, in squares"]
}

fn open_and_let_graze() -> BrowserTab {
  tab = open_notebook()
  wait(4s)
  expect gaps(tab) != neat
  tab
}

fn is_sign_at(tab: BrowserTab, x: F64, y: F64) -> Bool {
  tab.color_at(field, x, y - 58.0) == sign_red
}

test "the sign is drawn at the pointer, and stays put while the pointer is in the margin" {
  set_time_limit(120s)
  tab = open_notebook()
  tab.point_at(field, 300.0, 200.0)
  wait(750ms)
  expect is_sign_at(tab, 300.0, 200.0) and tab.count(css(".holding-sign")) == 1
  tab.point_at(field, 1000.0, 400.0)
  wait(500ms)
  expect is_sign_at(tab, 300.0, 200.0) and tab.count(css(".holding-sign")) == 0
}

type Way = click | double_click | tap | button | space

test "each way of spacing the buses out begins one new trial" {
  set_time_limit(120s)
  tab = open_and_let_graze()
  match each(Way.all) {
    :click => tab.click(field)
    :double_click => tab.double_click(field)
    :tap => tab.tap(field)
    :button => tab.click("Space them out")
    :space => tab.press("space")
  }

  expect is_on_trial(tab, 2)
  expect becomes_true(1s, () => gaps(tab) == neat)
}

test "lifting a finger that was leading, holding still or interrupted isn't a click" {
  set_time_limit(120s)
  tab = open_and_let_graze()
  tab.finger_down(field, 300.0, 300.0)
  tab.finger_move(field, 400.0, 300.0)
  tab.finger_move(field, 300.0, 300.0)
  tab.finger_up()

  tab.finger_down(field, 300.0, 300.0)
  tab.finger_down(field, 500.0, 300.0, finger: 2)
  tab.finger_up(finger: 2)
  wait(1s)
  tab.finger_up()

  tab.finger_down(field, 300.0, 300.0)
  tab.cancel_touch()
  expect is_on_trial(tab, 1)
  tab.tap(field)
  expect is_on_trial(tab, 2)
}

test "a mouse can be clicked on the move, but a long drag or a right click isn't a click" {
  set_time_limit(120s)
  tab = open_and_let_graze()
  tab.right_click(field)
  tab.pointer_down()
  tab.point_at(field, 200.0, 200.0)
  wait(1s)
  tab.pointer_up()
  expect is_on_trial(tab, 1)
  tab.pointer_down()
  tab.point_at(field, 260.0, 200.0)
  tab.pointer_up()
  expect is_on_trial(tab, 2)
}

test "an arrow key carries the sign until it's let go" {
  set_time_limit(120s)
  tab = open_notebook()
  tab.point_at(field, 100.0, 200.0)
  wait(500ms)
  tab.key_down("right")
  wait(1s)
  tab.key_up("right")
  wait(500ms)
  expect is_sign_at(tab, 340.0, 200.0)
}

test "Space on the sound button turns the sound on, and leaves the buses alone" {
  set_time_limit(120s)
  tab = open_and_let_graze()
  tab.press_in("Sound: off", "space")
  expect tab.is_visible("Sound: on") and is_on_trial(tab, 1)
}

test "held still, the creature curls up and sighs, and the observer writes it down" {
  set_time_limit(120s)
  tab = open_notebook()
  tab.click("Sound: off")
  tab.point_at(field, 600.0, 300.0)
  expect becomes_true(20s, () => notes(tab).any(note => note.ends_with("One long sigh.")))
  expect tab.browser_messages().is_empty()
}
