// Where the notebook is kept between visits. Nothing else uses the browser's storage.
import ./observer/notebook { Notebook }

const storage_key = "notebook"

// The shelf as one tab knows it. Every tab of the browser has the same storage.
pub type Shelf {
  // The notebook as this tab last took it down or put it back.
  pub readonly known: Notebook,
  // Whether another tab has changed it since.
  pub readonly is_taken: Bool = false,
  // Whether the browser refused it, the last time that it was offered.
  pub readonly is_refusing: Bool = false,
}

// It's none if there's no notebook, or it can't be read.
fn notebook_in(saved: Text?) -> Notebook? { Notebook.read(try saved) }

fn take_down() -> Notebook? { notebook_in(Storage.get(:local, storage_key)) }

pub fn Shelf.new() -> Shelf { Shelf { known: take_down() else Notebook() } }

// Sees whether another tab has the notebook. Nobody has one that's missing or can't be read.
pub fn Shelf.look(edit self) {
  @is_taken = take_down() is some(found) and (@is_taken or found != @known)
}

// Saves this tab's notebook, unless another tab has changed the one that's there.
pub fn Shelf.put_back(edit self, notebook: Notebook) {
  require notebook.results.keeps(@known.results)

  // Whoever saved them, no results are lost by saving.
  claim before Storage.set(area, key, text) {
    text == notebook.write()
      and last Storage.get(area, key) returned saved
      and (if notebook_in(saved) is some(earlier) { notebook.results.keeps(earlier.results) })
  }

  // It's offered to the browser unless what's there is, or has been, another tab's.
  claim last Storage.get returned saved
    and @is_taken == (notebook_in(saved) is some(found) and (old @is_taken or found != old @known))
  claim Storage.set.calls.size == (if @is_taken { 0 } else { 1 })
  claim @known == (if Storage.set returned true { notebook } else { old @known })

  @look()
  if @is_taken { return }
  @is_refusing = not Storage.set(:local, storage_key, notebook.write())
  if not @is_refusing { @known = notebook }
}

// Storage that's too full to take a new notebook will still let the old one go. The new one is put
// there at once, or another tab would find the shelf bare and put the old one back.
pub fn Shelf.throw_away(edit self) {
  _ = Storage.set(:local, storage_key, none)
  @known = Notebook()
  @put_back(Notebook())
}
