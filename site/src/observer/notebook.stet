// What's kept from one visit to the next, and how it's written down.
import json { Json }
import ../rules/convoy { bus_count }
import ../rules/day { Day }
import ./results { Results, Row }

// No study gets near this, and a figure that did could overflow as the page went on from it.
const absurd = 1_000_000_000_000

pub data Notebook { day: Day, fondness: Int, results: Results }
pub Notebook is Json { is_saved = true }

pub fn Notebook.new() -> Notebook { Notebook { day: :weekday, fondness: 0, results: Results() } }

pub fn Notebook.write(self) -> Text { json.encode(self) }

// It's none for nonsense, even if that's in the right shape.
pub fn Notebook.read(text: Str) -> Notebook? {
  found = try json.try_decode<Notebook>(text)
  is_sound = 0 <= found.fondness <= found.results.latest() and found.results.rows.all(makes_sense)
  if is_sound { found } else { none }
}

fn makes_sense(row: Row) -> Bool {
  row.number >= 1
    and (row.tenths is none) == (row.day == :sunday)
    and row.picked_up.size == bus_count
    and (row.picked_up + [row.number, row.tenths else 0]).all(figure => 0 <= figure < absurd)
}
