// What a visitor does on the page, and waits for.
import test_tabs { BrowserTab, becomes_true, wait }
import ./markup { gaps, neat, rows }
import ./opening { open_page, unscaled }

pub fn open_and_let_graze() -> BrowserTab {
  tab = open_page(unscaled).tab
  wait(4s)
  expect gaps(tab) != neat
  tab
}

pub type Hand = mouse | finger | enter | space

pub fn press_button(tab: BrowserTab, label: Str, hand: Hand) {
  match hand {
    :mouse => tab.click(label)
    :finger => tab.tap(label)
    :enter | :space => tab.press_in(label, hand.name)
  }
}

// This begins with the sheet closed, and leaves it open.
pub fn erase_notebook(tab: BrowserTab) {
  for label in ["Results", "New notebook", "Erase and begin again"] { tab.click(label) }
}

// Opens the sheet to read its rows, and closes it again.
pub fn listed(tab: BrowserTab) -> List<Text> {
  tab.click("Results")
  found = rows(tab)
  tab.click("Close")
  found
}

pub fn finish_trial(tab: BrowserTab) {
  for _ in 0..90 {
    if gaps(tab) == "0, 0, 0, 0, 0" { return }
    wait(1s)
  }

  panic("the buses never found each other")
}

pub fn finish_next_trial(tab: BrowserTab) {
  tab.click("Space them out")
  wait(1s)
  finish_trial(tab)
}

pub fn wait_for_a_gap_to_change(tab: BrowserTab) {
  wait(1s)
  expect becomes_true(20s, () => gaps(tab) != neat)
}
