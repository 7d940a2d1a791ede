// The table of finished trials.
import fields
import json { Json }
import ../rules/day { Day }
import ./trial { Trial }

const most_rows = 50

// `tenths` is the time of the finding, in tenths of a second. It's none if they stayed apart.
pub data Row { key number: Int, day: Day, tenths: Int?, picked_up: List<Int> }
pub Row is fields.Fields
pub Row is Json

pub type Results { pub readonly rows: List<Row> }
  claim @rows.size <= 50
  // The newest comes first, and no trial is listed twice.
  claim every i in 1..@rows.size { @rows[i].number < @rows[i - 1].number }

pub Results is Json

pub fn Results.new() -> Results { Results { rows: [] } }

// The number of the last finished trial, or 0 if there's none.
pub fn Results.latest(self) -> Int { @rows.first()?.number else 0 }

// Whether a row says what happened in a finished trial. A tenth of a second is six ticks.
pub spec fn is_row_of(row: Row, run: Trial) -> Bool {
  row.number == run.number
    and row.day == run.day
    and row.picked_up == run.picked_up
    and run.found_at is some(tick)
    and if run.day == :sunday {
      row.tenths is none
    } else {
      row.tenths is some(tenths) and (6 * tenths - tick).abs() <= 3
    }
}

// Whether there's one new row on top, and the others are as they were, up to fifty in all.
pub spec fn gains_one_row(before: Results, after: Results) -> Bool {
  after.rows.size == min(before.rows.size + 1, 50)
    and every i in 1..after.rows.size { after.rows[i] == before.rows[i - 1] }
}

// Whether every one of the earlier rows is still here, unless there are fifty newer ones.
pub fn Results.keeps(self, earlier: Results) -> Bool {
  earlier.rows.all(row => @rows.has(row) or (@rows.size == 50 and row.number < @rows[49].number))
}

pub fn Results.add(edit self, run: Trial) {
  proved require run.is_over() and run.number > @latest()
  claim gains_one_row(old self, self) and is_row_of(@rows[0], run)

  tick = run.found_at else panic("only a finished trial has a row")
  tenths = if run.day == :sunday { none } else { some((tick + 3).floor_div(6)) }
  @rows.insert(0, Row { number: run.number, day: run.day, tenths, picked_up: run.picked_up })
  @rows.truncate(most_rows)
}

// The mean of the times that are listed for a day, to the nearest tenth.
fn Results.mean_tenths(self, day: Day) -> Int? {
  times = @rows.filter(row => row.day == day).filter_map(row => row.tenths)
  if times.is_empty() { return none }
  (2 * times.sum() + times.size).floor_div(2 * times.size)
}

fn in_seconds(tenths: Int) -> Text { "{tenths / 10}.{tenths % 10} s" }

pub fn Row.time(self) -> Text { @tenths.map(in_seconds) else "stayed apart" }

pub fn Results.summary(self, day: Day) -> Text {
  listed = "{day.title}: {@rows.count(row => row.day == day).with_noun("trial", "trials")}"
  if @mean_tenths(day) is some(mean) { "{listed}, mean {in_seconds(mean)}." } else { "{listed}." }
}
