// What's kept over a reload, and what happens if it can't be saved or read.
import test_tabs { css, wait }
import ../geometry { point }
import ./helpers/markup { gaps, is_on_trial, neat, notes, rows, sheet }
import ./helpers/notebooks { notebook_after }
import ./helpers/opening { Device, laptop, open_page, touch_laptop }
import ./helpers/pixels { is_written, says_creature }
import ./helpers/steps { erase_notebook, finish_trial, listed }

with test_tabs

test "the results, the day and the observer's fondness survive a reload" {
  set_time_limit(240s)
  page = open_page(laptop)
  finish_trial(page.tab)
  page.tab.click("Space them out")
  wait(1s)
  expect not says_creature(page)
  finish_trial(page.tab)
  page.tab.click("Weekday")
  wait(5s)
  before = listed(page.tab)
  expect before.size == 2 and says_creature(page)

  page.tab.reload()
  expect is_on_trial(page.tab, 3, day: "Market day") and page.tab.is_visible("Market day")
  expect gaps(page.tab) == neat and listed(page.tab) == before
  wait(500ms)
  expect says_creature(page) and notes(page.tab) == ["Spaced out. No. 4 gave me a look."]
  expect page.tab.stored_keys(:local) == ["notebook"]
}

test "if what's saved is nonsense, a new notebook is begun" {
  set_time_limit(120s)
  tab = open_page(touch_laptop, saved: notebook_after(1, trials_a_day: 1)).tab
  expect is_on_trial(tab, 2, day: "Market day")
  tab.store(:local, "notebook", "nonsense")
  tab.reload()
  expect is_on_trial(tab, 1) and listed(tab).is_empty()
}

test "in a browser that refuses to save, a trial still gets its row, and the sheet says so" {
  set_time_limit(240s)
  warning = "the notebook isn't being kept"
  tab = open_page(Device(1280, 800), is_storage_full: true).tab
  tab.click("Results")
  expect tab.has_text(sheet, warning)
  tab.click("Close")
  finish_trial(tab)
  tab.click("Results")
  expect rows(tab).size == 1 and tab.has_text(sheet, warning)
  tab.click("Close")

  tab.set_storage_full(false)
  tab.click("Weekday")
  tab.click("Results")
  expect not tab.has_text(sheet, warning)
  tab.reload()
  expect listed(tab).size == 1
}

test "a reload forgets the pencil line and turns the sound off, but a new notebook leaves it on" {
  set_time_limit(240s)
  page = open_page(laptop, saved: notebook_after(1))
  (tab, label_start) = (page.tab, point(928.9, 221))
  tab.click("Sound: off")
  finish_trial(tab)
  tab.press("space")
  wait(250ms)
  expect tab.texts(css("#pencil")) == ["In pencil: Trial 2, Weekday"]
    and tab.is_visible("Sound: on")
  expect is_written(page, "Trial 2, Weekday", label_start, 0.62)

  tab.reload()
  wait(250ms)
  expect is_on_trial(tab, 3) and tab.count(css("#pencil")) == 0 and tab.is_visible("Sound: off")
  expect not is_written(page, "Trial 2, Weekday", label_start, 0.62)

  tab.click("Sound: off")
  erase_notebook(tab)
  tab.click("Close")
  expect is_on_trial(tab, 1) and tab.is_visible("Sound: on")
}
