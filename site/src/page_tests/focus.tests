// Where a press leaves the focus, and so what Space and Enter do next.
import test_tabs { BoundingBox, BrowserTab, css, role, wait }
import ../observer/notebook { Notebook }
import ./helpers/markup { is_on_trial, no_trials, rows, sheet }
import ./helpers/notebooks { notebook_after, saved_trials }
import ./helpers/opening { laptop, open_page, touch_laptop, unscaled }
import ./helpers/steps { Hand, open_and_let_graze, press_button, wait_for_a_gap_to_change }

with test_tabs

test "Space on the sound button turns the sound on, and leaves the buses alone" {
  set_time_limit(120s)
  tab = open_and_let_graze()
  tab.press_in("Sound: off", "space")
  expect tab.is_visible("Sound: on") and is_on_trial(tab, 1)
}

test "the sheet opens and closes by mouse, finger or keyboard, and says if there are no trials" {
  set_time_limit(120s)
  tab = open_page(unscaled).tab
  hand = each(Hand.all)
  press_button(tab, "Results", hand)
  expect tab.is_visible(role(:dialog, "Results")) and tab.has_text(sheet, no_trials)
  press_button(tab, "Close", hand)
  expect tab.count(sheet) == 0
  expect tab.is_focused(if hand is :mouse | :finger { css("main") } else { "Results" })
}

test "after a mouse or a finger has used a button Space spaces them out, and after Tab it presses" {
  set_time_limit(120s)
  tab = open_page(touch_laptop, saved: Notebook()).tab
  hand = each(Hand.mouse, Hand.finger)
  press_button(tab, "Weekday", hand)
  expect is_on_trial(tab, 1, day: "Market day")
  for i, labels in [[], ["Results", "Close"], ["Sound: off"]] {
    for label in labels { press_button(tab, label, hand) }
    wait_for_a_gap_to_change(tab)
    tab.press("space")
    expect is_on_trial(tab, i + 2, day: "Market day") and tab.count(sheet) == 0
  }

  expect tab.is_visible("Sound: on")
  for key in ["tab", "space"] { tab.press(key) }
  expect is_on_trial(tab, 4, day: "Sunday")
}

test "Space spaces them out if a pointer opened the sheet or closed it, and a key did the other" {
  set_time_limit(120s)
  tab = open_and_let_graze()
  hand = each(Hand.mouse, Hand.finger)
  press_button(tab, "Results", hand)
  for key in ["escape", "space"] { tab.press(key) }
  expect is_on_trial(tab, 2) and tab.count(sheet) == 0

  wait_for_a_gap_to_change(tab)
  tab.press_in("Results", "space")
  press_button(tab, "Close", hand)
  tab.press("space")
  expect is_on_trial(tab, 3) and tab.count(sheet) == 0
}

test "Space doesn't bring back a question that a pointer asked for and declined" {
  set_time_limit(120s)
  tab = open_page(unscaled).tab
  hand = each(Hand.mouse, Hand.finger)
  for label in ["Results", "New notebook", "Keep this one"] { press_button(tab, label, hand) }
  tab.press("space")
  expect tab.count(css("dialog")) == 1
  for key in ["tab", "space"] { tab.press(key) }
  expect tab.is_visible("Keep this one")
}

// Presses the mouse or a finger on a button, slides off it, and lets go.
fn abandon_press(tab: BrowserTab, label: Str, hand: Hand = :mouse) {
  if hand == :finger {
    tab.finger_down(label, 20.0, 20.0)
    tab.finger_move(label, 20.0, -40.0)
    tab.finger_up()
  } else {
    tab.hover(label)
    tab.pointer_down()
    tab.point_at(label, 20.0, -12.0)
    tab.pointer_up()
  }
}

test "after an abandoned press on Erase, Space or Enter keeps the notebook, but Tab reaches it" {
  set_time_limit(120s)
  tab = open_page(touch_laptop, saved: notebook_after(3)).tab
  for label in ["Results", "New notebook"] { tab.click(label) }
  abandon_press(tab, "Erase and begin again")
  tab.press(each("space", "enter"))
  expect tab.count(css(".question")) == 0 and rows(tab).size == 3 and saved_trials(tab) == [3, 2, 1]

  tab.click("New notebook")
  for key in ["tab", "space"] { tab.press(key) }
  expect tab.has_text(sheet, no_trials) and saved_trials(tab).is_empty()
}

test "after an abandoned press on New notebook, Space asks nothing and leaves the sheet open" {
  set_time_limit(120s)
  tab = open_page(touch_laptop, saved: notebook_after(each(0, 3))).tab
  tab.click("Results")
  abandon_press(tab, "New notebook")
  tab.press("space")
  expect tab.count(css(".question")) == 0 and tab.is_visible(sheet)
}

// Each set of buttons, with the trials that are saved and the presses that lead to it.
table Screen  | buttons: Str          | trials: Int | way_in: Str {
  page        | ".controls button"    | 0           | ""
  blank_sheet | ".loose-sheet button" | 0           | "Results"
  full_sheet  | ".loose-sheet button" | 1           | "Results"
  question    | ".question button"    | 1           | "Results,New notebook"
}

// Space and Enter go to whatever has the focus, in whichever dialog is on top.
fn keyboard_target(tab: BrowserTab) -> (List<BoundingBox>, Int) {
  (tab.bounding_boxes(css(":focus")), tab.count(css("dialog")))
}

test "wherever the focus is, an abandoned press on any button leaves it there" {
  set_time_limit(240s)
  (screen, opener) = (each(Screen.all), each(Hand.mouse, Hand.enter))
  tab = open_page(touch_laptop, saved: notebook_after(screen.trials)).tab
  for label in screen.way_in.split(',') {
    if not label.is_empty() { press_button(tab, label, opener) }
  }

  if screen == :page { press_button(tab, "Sound: off", opener) }
  wait(500ms)
  labels = tab.texts(css(screen.buttons))
  expect labels.size >= 2
  for focused in [none] + labels.map(label => some(label)) {
    if focused is some(label) { tab.focus(label) }
    before = keyboard_target(tab)
    for label in labels {
      for hand in [Hand.mouse, Hand.finger] {
        abandon_press(tab, label, hand: hand)
        expect keyboard_target(tab) == before
      }
    }
  }
}

test "Space opens an empty sheet with the focus on Close, and shuts it without beginning a trial" {
  set_time_limit(120s)
  tab = open_page(laptop).tab
  wait_for_a_gap_to_change(tab)
  tab.press_in("Results", "space")
  expect tab.has_text(sheet, no_trials) and tab.is_focused("Close")
  tab.press("space")
  expect tab.count(sheet) == 0 and tab.is_focused("Results") and is_on_trial(tab, 1)
}

test "an empty sheet that a pointer opened ignores Space and Enter" {
  set_time_limit(120s)
  tab = open_page(touch_laptop).tab
  press_button(tab, "Results", each(Hand.mouse, Hand.finger))
  for key in ["space", "enter"] {
    tab.press(key)
    expect tab.has_text(sheet, no_trials) and tab.count(css("dialog")) == 1
  }
}
