import page { FakeStorage }
import ./observer/results { Row, finished_trial }

type Deed = finish_trial | change_day | reload | erase | spoil | remove

type TabIndex = Int where 0 <= it < 3

data Tab { shelf: Shelf, notebook: Notebook }

fn open_tab() -> Tab {
  var shelf = Shelf()
  notebook = copy shelf.known
  shelf.put_back(notebook)
  Tab { shelf, notebook }
}

fn saved_rows() -> List<Row> { take_down()?.results.rows else [] }

test "whatever three tabs do by turns, every saved row stays until it's erased or spoiled" (
  steps: List<(TabIndex, Deed)>,
) with Storage = FakeStorage() {
  var tabs = List.filled_by(3, _ => open_tab())
  for i, (index, deed) in steps {
    before = saved_rows()
    edit tab = tabs[index]
    match deed {
      :finish_trial => {
        // No two trials take the same time, so one tab's row is never taken for another's.
        tab.notebook.results.add(finished_trial(tab.notebook.results.latest() + 1, :weekday, 6 * i))
        tab.shelf.put_back(tab.notebook)
      }
      :change_day => {
        tab.notebook.day = tab.notebook.day.next()
        tab.shelf.put_back(tab.notebook)
      }
      :reload => tab = open_tab()
      :erase => {
        tab.shelf.throw_away()
        tab.notebook = Notebook()
      }
      :spoil => _ = Storage.set(:local, storage_key, "nonsense")
      :remove => _ = Storage.set(:local, storage_key, none)
    }

    if deed is :erase | :spoil | :remove {
      expect saved_rows().is_empty()
    } else {
      expect saved_rows().size == 50 or before.all(row => saved_rows().has(row))
    }

    if deed is :reload | :erase { expect not tab.shelf.is_taken }

    // A tab that doesn't say otherwise has saved what it did.
    if deed is not :spoil | :remove and not tab.shelf.is_taken {
      expect take_down() == tab.notebook
    }
  }
}
