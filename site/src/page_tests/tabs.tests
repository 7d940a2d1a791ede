// What happens to the saved notebook when the page is open in more than one tab.
import test_tabs { BrowserTab, becomes_true, css }
import ../handwriting
import ../observer/notebook { Notebook }
import ../rules/day { Day }
import ./helpers/markup { is_on_trial, sheet }
import ./helpers/notebooks { notebook_after, saved_notebook, saved_trials }
import ./helpers/opening { laptop, open_page, touch_laptop }
import ./helpers/steps { erase_notebook, finish_next_trial, finish_trial, listed }

with test_tabs

const other_tab_notice = "Another tab has the notebook. Reload to take it up."

fn mentions_another_tab(tab: BrowserTab) -> Bool {
  tab.click("Results")
  is_mentioned = tab.has_text(sheet, other_tab_notice)
  tab.click("Close")
  is_mentioned
}

fn listed_trials(tab: BrowserTab) -> List<Int> {
  listed(tab).filter_map(row => row.cut(' ').0.to_int())
}

test "with two tabs open, each keeps its own results, and the first to change the notebook has it" {
  set_time_limit(120s)
  first = open_page(touch_laptop, saved: notebook_after(1, trials_a_day: 1)).tab
  second = open_page(laptop).tab
  first.click("Market day")
  expect is_on_trial(second, 2, day: "Market day")
  second.click("Market day")
  second.click("Sunday")
  expect is_on_trial(first, 2, day: "Sunday")
  first.reload()
  expect is_on_trial(first, 2, day: "Sunday") and listed(first).size == 1
}

// Two tabs open on trials 1 to 3. The first is hidden while the second finishes trials 4 to 6.
fn open_old_and_new_tabs() -> (BrowserTab, BrowserTab) {
  older = open_page(touch_laptop, saved: notebook_after(3)).tab
  older.hide()
  newer = open_page(laptop).tab
  older.show()
  expect not mentions_another_tab(older) and not mentions_another_tab(newer)
  older.hide()
  finish_trial(newer)
  for _ in 5..=6 { finish_next_trial(newer) }
  newer.hide()
  older.show()
  (older, newer)
}

test "an old tab goes on with its own copy, saves nothing over a newer one's, and says so" {
  set_time_limit(480s)
  (older, newer) = open_old_and_new_tabs()
  saved = saved_notebook(newer)
  expect saved_trials(newer) == [6, 5, 4, 3, 2, 1] and saved.day == :weekday and saved.fondness == 6
  was_mentioned = mentions_another_tab(older)
  finish_trial(older)
  older.click("Weekday")
  expect listed_trials(older) == [4, 3, 2, 1] and is_on_trial(older, 5, day: "Market day")
  expect saved_trials(older) == [6, 5, 4, 3, 2, 1] and saved_notebook(older) == saved
  expect was_mentioned and mentions_another_tab(older)

  older.reload()
  expect is_on_trial(older, 7) and listed_trials(older) == [6, 5, 4, 3, 2, 1]
  expect not mentions_another_tab(older)
  newer.show()
  expect not mentions_another_tab(newer)
}

test "an old tab can still erase the notebook, and is then the one that saves" {
  set_time_limit(480s)
  (older, newer) = open_old_and_new_tabs()
  erase_notebook(older)
  expect saved_trials(older).is_empty() and not older.has_text(sheet, other_tab_notice)

  newer.show()
  finish_next_trial(newer)
  expect listed_trials(newer) == [7, 6, 5, 4, 3, 2, 1]
  expect saved_trials(newer).is_empty() and mentions_another_tab(newer)

  newer.hide()
  older.click("Close")
  finish_trial(older)
  expect saved_trials(older) == [1]
}

test "an open sheet says when another tab takes the notebook, and putting it back doesn't undo that" {
  set_time_limit(120s)
  first = open_page(touch_laptop, saved: notebook_after(1)).tab
  first.click("Results")
  second = open_page(laptop).tab
  expect not first.has_text(sheet, other_tab_notice)
  for day in Day.all {
    second.click(day.title)
    expect becomes_true(1s, () => first.has_text(sheet, other_tab_notice))
  }

  for label in ["Close", "Weekday"] { first.click(label) }
  expect saved_notebook(first) == notebook_after(1) and handwriting.can_write(other_tab_notice)
}

test "a tab that wasn't told of another's save still finds it, before saving or showing the sheet" {
  set_time_limit(120s)
  tab = open_page(touch_laptop, saved: notebook_after(1)).tab
  tab.store(:local, "notebook", notebook_after(2).write(), is_heard: false)
  if each(false, true) { tab.click("Weekday") }
  expect mentions_another_tab(tab) and saved_notebook(tab) == notebook_after(2)
}

test "a notebook that goes missing or turns to nonsense is replaced, even if another tab had it" {
  set_time_limit(120s)
  tab = open_page(touch_laptop, saved: notebook_after(1)).tab
  if each(false, true) { tab.store(:local, "notebook", notebook_after(2).write()) }
  tab.store(:local, "notebook", each(none, some("nonsense")))
  tab.click("Weekday")
  expect saved_notebook(tab) == Notebook { ..notebook_after(1), day: :market }
  expect not mentions_another_tab(tab)
}

test "opening a tab isn't a change, though it writes the notebook out in its own way" {
  set_time_limit(120s)
  first = open_page(touch_laptop, saved: notebook_after(1)).tab
  first.store(:local, "notebook", notebook_after(1).write().replace(",", ", "))
  expect not mentions_another_tab(first) and not mentions_another_tab(open_page(laptop).tab)
  first.click("Weekday")
  expect saved_notebook(first).day == :market
}

test "an erasure lasts even if it's made in a tab whose own notebook was blank" {
  set_time_limit(120s)
  blank = open_page(laptop).tab
  blank.store(:local, "notebook", notebook_after(1).write())
  other = open_page(laptop).tab
  erase_notebook(blank)
  other.click("Weekday")
  expect saved_notebook(other) == Notebook() and mentions_another_tab(other)
}

test "on an open sheet, word of another tab takes the place of a refusal to save" {
  set_time_limit(120s)
  tab = open_page(laptop, saved: notebook_after(1)).tab
  tab.set_storage_full(true)
  for label in ["Weekday", "Results"] { tab.click(label) }
  notices = css(".unkept")
  expect tab.texts(notices) == ["This browser won't save, so the notebook isn't being kept."]
  tab.store(:local, "notebook", notebook_after(2).write())
  expect becomes_true(1s, () => tab.texts(notices) == [other_tab_notice])
}
