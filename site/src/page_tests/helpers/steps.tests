// What a visitor does on the page, and waits for.
import test_tabs { BrowserTab, wait }
import ./markup { gaps, neat }
import ./opening { open_page, unscaled }

pub fn open_and_let_graze() -> BrowserTab {
  tab = open_page(unscaled).tab
  wait(4s)
  expect gaps(tab) != neat
  tab
}
