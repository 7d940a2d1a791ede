// Where the notebook is kept between visits. Nothing else uses the browser's storage.
import ./observer/notebook { Notebook }

const storage_key = "notebook"

// If there's none, or it can't be read, this is a new one.
pub fn take_down() -> Notebook {
  text = Storage.get(:local, storage_key) else return Notebook()
  Notebook.read(text) else Notebook()
}

// Returns false if the browser refuses it.
pub fn put_back(notebook: Notebook) -> Bool { Storage.set(:local, storage_key, notebook.write()) }

// Storage that's too full to take a new notebook will still let the old one go.
pub fn throw_away() { _ = Storage.set(:local, storage_key, none) }
