// Where the notebook is kept between visits. Nothing else uses the browser's storage.
import ./observer/notebook { Notebook }

const storage_key = "notebook"

// If there's none, or it can't be read, this is a new one.
pub fn take_down() -> Notebook {
  text = Storage.get(:local, storage_key) else return Notebook()
  Notebook.read(text) else Notebook()
}

// Whether a notebook has the results that can be read from this text, if there are any.
spec fn has_results_of(notebook: Notebook, saved: Text?) -> Bool {
  if saved is some(text) and Notebook.read(text) is some(earlier) {
    notebook.results.keeps(earlier.results)
  } else {
    true
  }
}

// Returns false if the browser refuses it.
pub fn put_back(notebook: Notebook) -> Bool {
  // Whoever saved them, no results are lost by saving.
  claim before Storage.set(area, key, text) {
    text == notebook.write()
      and last Storage.get(area, key) returned saved
      and has_results_of(notebook, saved)
  }

  Storage.set(:local, storage_key, notebook.write())
}

// Storage that's too full to take a new notebook will still let the old one go.
pub fn throw_away() { _ = Storage.set(:local, storage_key, none) }
