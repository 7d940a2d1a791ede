// The study that the page shows, the layout that it's shown in, and whether it's paused.
import ./geometry { Point }
import ./layout { Layout }
import ./luck { Luck }
import ./observer/notebook { Notebook }
import ./rules/fright { Fright }
import ./saving
import ./study { Study }

pub var plan = window_layout()
pub var study = new_study(saving.shelf.known)

// A new notebook's ticks start again from 0, so this tells its drawings from the old one's.
pub var notebooks_begun = 0

// While the sheet of results is open, the study is paused. Nothing leads the buses then.
pub var is_sheet_open = false

fn window_layout() -> Layout {
  (width, height) = Window.size()
  Layout(F64(width), F64(height))
}

fn new_study(kept: Notebook, last_fright: Fright = Fright()) -> Study {
  prefers_calm = Window.matches_media("(prefers-reduced-motion: reduce)")
  Study(
    window_layout().field,
    Luck.seed(),
    is_demonstrating: not prefers_calm,
    kept: kept,
    last_fright: last_fright,
  )
}

live notebook = @study.notebook()

// This runs as the page opens too, so the sheet can say from the start if nothing can be saved.
task keep_notebook {
  restart on @notebook

  saving.save(@notebook)
}

task follow_window {
  loop {
    await Window.wait_for(["resize"])
    @plan = window_layout()
    @study.resize(@plan.field)
  }
}

pub fn tick() { @study.tick() }

pub fn move_sign(to: Point) { @study.move_sign(to) }

pub fn space_out() { @study.space_out() }

pub fn change_day() { @study.change_day() }

pub fn open_sheet() { @is_sheet_open = true }

pub fn close_sheet() { @is_sheet_open = false }

pub fn begin_new_notebook() {
  saving.erase()

  // Even a new notebook doesn't allow two frights within ten seconds.
  @study = new_study(Notebook(), last_fright: @study.creature.fright)
  @notebooks_begun += 1
}
