// This tab's shelf, and the watch that it keeps for other tabs.
import ./observer/notebook { Notebook }
import ./shelf { Shelf }

pub var shelf = Shelf()

pub fn save(notebook: Notebook) { @shelf.put_back(notebook) }

pub fn erase() { @shelf.throw_away() }

pub fn look_for_other_tabs() { @shelf.look() }

// A tab that's frozen in the background isn't told what the others save.
task watch_other_tabs {
  loop {
    await Window.wait_for(["storage", "visibilitychange"])
    look_for_other_tabs()
  }
}
