// Notebooks to open the page on, and the one that it has saved.
import test_tabs { BrowserTab }
import ../../observer/notebook { Notebook }
import ../../study { Study }
import ./opening { laptop }

// The notebook after so many trials. They're all on a Weekday, unless the day is to be changed
// after every `trials_a_day`.
pub fn notebook_after(trials: Int, trials_a_day: Int? = none) -> Notebook {
  var study = Study(laptop.field, 1)
  for trial in 1..=trials {
    while not study.trial.is_over() { study.tick() }
    is_day_over = trials_a_day is some(count) and trial % count == 0
    if is_day_over { study.change_day() } else { study.space_out() }
  }

  study.notebook()
}

pub fn saved_notebook(tab: BrowserTab) -> Notebook {
  text = tab.stored(:local, "notebook") else panic("nothing is saved")
  Notebook.read(text) else panic("what's saved can't be read")
}

pub fn saved_trials(tab: BrowserTab) -> List<Int> {
  saved_notebook(tab).results.rows.map(row => row.number)
}
