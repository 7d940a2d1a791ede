// The question before a new notebook, and what a yes erases.
import test_tabs { css, role, wait }
import ../handwriting
import ./helpers/markup { is_on_trial, lies_within, no_trials, rows, sheet }
import ./helpers/notebooks { notebook_after }
import ./helpers/opening { Device, open_page, touch_laptop, unscaled }
import ./helpers/pixels { says_creature }
import ./helpers/steps { Hand, erase_notebook, listed, press_button }

with test_tabs

test "a new notebook is only begun if the visitor agrees, and then it lasts" {
  set_time_limit(240s)
  page = open_page(touch_laptop, saved: notebook_after(2, trials_a_day: 1))
  hand = each(Hand.all)
  wait(250ms)
  press_button(page.tab, "Results", hand)
  (before, saved) = (rows(page.tab), page.tab.stored(:local, "notebook"))
  press_button(page.tab, "New notebook", hand)
  press_button(page.tab, "Keep this one", hand)
  press_button(page.tab, "New notebook", hand)
  page.tab.press("escape")
  wait(250ms)
  expect before.size == 2
    and rows(page.tab) == before
    and page.tab.stored(:local, "notebook") == saved
  expect is_on_trial(page.tab, 3, day: "Sunday") and says_creature(page)

  press_button(page.tab, "New notebook", hand)
  press_button(page.tab, "Erase and begin again", hand)
  wait(250ms)
  expect page.tab.has_text(sheet, no_trials)
    and is_on_trial(page.tab, 1)
    and not says_creature(page)
  page.tab.reload()
  wait(250ms)
  expect is_on_trial(page.tab, 1) and listed(page.tab).is_empty() and not says_creature(page)
}

test "the question and its answers are handwritten and whole, and a screen reader is given them" {
  set_time_limit(120s)
  (width, height) = each((1366, 768), (390, 800), (800, 360), (320, 568))
  tab = open_page(Device(width, height)).tab
  for label in ["Results", "New notebook"] { tab.click(label) }
  wait(500ms)
  asked = css(".question")
  wording: List<Text> = [
    "Begin a new notebook?",
    "This erases the results, the day and the observer's fondness.",
    "Keep this one",
    "Erase and begin again",
  ]

  // All of its type is hidden from sight, and each word or label is there in strokes.
  expect tab.texts(css(".question .sr-only")) == wording
  expect tab.texts(asked) == [wording.join(" ")] and wording.all(handwriting.can_write)
  expect tab.name_of(asked) == wording[0] and tab.is_focused(role(:button, wording[2]))
  expect tab.attribute(asked, "aria-describedby") == tab.attribute(css(".question p"), "id")
  (frame, writing) = (tab.bounding_box(asked), tab.bounding_boxes(css(".question svg")))
  expect writing.size == 4 + 10 + 2 and lies_within(frame, tab.bounding_box(css("main")))
  expect writing.all(box => lies_within(box, frame) and box.height >= 20.0)
  for i, answer in wording[2..] {
    box = writing[14 + i]
    expect lies_within(box, tab.bounding_box(role(:button, answer)))

    // It hasn't been shrunk to fit.
    expect (box.width / box.height).is_near((handwriting.width(answer) + 5.0) / 30.0, 0.01)
  }
}

test "a click beside the question doesn't answer it, and an earlier yes isn't taken for a new one" {
  set_time_limit(120s)
  tab = open_page(unscaled).tab
  erase_notebook(tab)
  for label in ["Close", "Weekday", "Results", "New notebook"] { tab.click(label) }
  tab.point_at(css(".question"), -100.0, -100.0)
  tab.pointer_down()
  tab.pointer_up()
  expect tab.is_visible("Keep this one")
  tab.press("escape")
  expect tab.count(css("dialog")) == 1 and is_on_trial(tab, 1, day: "Market day")
}

test "the old notebook is erased even if the new one can't be saved" {
  set_time_limit(120s)
  tab = open_page(touch_laptop, saved: notebook_after(2, trials_a_day: 1)).tab
  tab.set_storage_full(true)
  erase_notebook(tab)
  tab.reload()
  expect is_on_trial(tab, 1) and listed(tab).is_empty()
}
