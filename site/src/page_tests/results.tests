// The sheet of results, and how it pauses the page.
import test_tabs { BrowserTab, css, wait }
import ../geometry { point }
import ../luck { Luck }
import ../observer/notebook { Notebook }
import ../observer/results { Results, finished_trial }
import ../rules/day { Day }
import ../study { Study }
import ./helpers/markup { field, gaps, is_on_trial, notes, rows, sheet }
import ./helpers/notebooks { notebook_after }
import ./helpers/opening { Device, laptop, open_page, touch_laptop }
import ./helpers/pixels { has_pole_at }
import ./helpers/steps { open_and_let_graze }
import ./helpers/twin { KnownLuck, new_twin, pass_a_frame }

with test_tabs

// How a finished trial should be listed, going by the tick of its graph's red ring.
fn listing(twin: Study) -> Text {
  run = twin.trial
  tick = run.found_at else panic("the trial isn't over")
  seconds = (F64(tick) / 6.0).round() / 10.0
  counts = run.picked_up.map(count => "{count}").join(" ")
  "{run.number} {run.day.title} {seconds.to_fixed(1)} s {counts}"
}

test "the sheet pauses everything, even a passenger in mid-hop, who then counts once"
    with Luck = KnownLuck {} {
  set_time_limit(240s)
  page = open_page(laptop)
  var twin = new_twin(page)
  while not twin.trial.is_over() { pass_a_frame(edit twin) }
  first_row = listing(twin)
  page.tab.click("Weekday")
  twin.change_day()
  while not twin.creature.route.stops.any(stop => 5 <= stop.ticks_boarding <= 7) {
    pass_a_frame(edit twin)
  }

  (gaps_before, notes_before) = (gaps(page.tab), notes(page.tab))
  page.tab.click("Results")
  expect rows(page.tab) == [first_row]
  wait(10s)
  for key in ["left", "up", "right", "right", "down", "space"] { page.tab.press(key) }
  page.tab.click(css("tbody tr"))
  for key in ["left", "space"] { page.tab.press(key) }
  page.tab.point_at(sheet, -200.0, -100.0)
  page.tab.pointer_down()
  page.tab.pointer_up()
  wait(500ms)
  expect page.tab.is_visible(sheet)
  page.tab.press("escape")
  expect page.tab.count(sheet) == 0 and is_on_trial(page.tab, 2, day: "Market day")
  expect gaps(page.tab) == gaps_before and notes(page.tab) == notes_before
  expect has_pole_at(page.tab, twin.creature.trail.sign * page.device.scale)

  // The twin was never paused, so any tick or move that got through would show in the row.
  while not twin.trial.is_over() { pass_a_frame(edit twin) }
  page.tab.click("Results")
  expect rows(page.tab) == [listing(twin), first_row]
  expect page.tab.texts(css("dialog li")) == Day.all.map(day => twin.results.summary(day))
}

test "a key or a finger that's down when the sheet opens does nothing when it's lifted" {
  set_time_limit(120s)
  tab = open_and_let_graze()
  tab.finger_down(field, 300.0, 300.0)
  tab.key_down("right")
  tab.press_in("Results", "enter")
  tab.key_up("right")
  box = tab.bounding_box(sheet)
  tab.finger_move(sheet, 308.0 - box.x, 300.0 - box.y)
  tab.finger_up()
  wait(500ms)
  tab.press("escape")
  wait(500ms)
  expect has_pole_at(tab, point(300, 300)) and is_on_trial(tab, 1)
}

// Whether an element is wholly in the table's box, below its headings, and inside the window.
fn is_readable(tab: BrowserTab, target: Str, width: Int, height: Int) -> Bool {
  (box, frame) = (tab.bounding_box(target), tab.bounding_box(css(".trials")))
  heading = tab.bounding_box(css("th:first-child"))
  max(frame.x, 0.0) <= box.x
    and box.x + box.width <= min(frame.x + frame.width, F64(width))
    and 0.0 <= heading.y
    and heading.y + heading.height <= box.y + 1.0
    and box.y + box.height <= min(frame.y + frame.height, F64(height)) + 1.0
}

type Scroll = wheel | finger | keys

test "of 51 trials, the sheet lists 51 down to 2, and every row can be reached and read" {
  set_time_limit(480s)
  (width, height) = each((1366, 768), (390, 800), (800, 360), (320, 568))
  device = Device(width, height, has_touch: true)
  tab = open_page(device, saved: notebook_after(51, trials_a_day: 1)).tab
  trials = css(".trials")
  for way in Scroll.all {
    tab.click("Results")
    expect rows(tab).map(row => row.cut(' ').0.to_int()) == List.filled_by(50, i => some(51 - i))
    expect rows(tab)[0] == "51 Sunday stayed apart 0 0 0 0 0 0"
    expect not tab.overflows_horizontally(css("dialog, .trials, td, th"))
    expect is_readable(tab, css("tbody tr:first-child"), width, height)
    for _ in 0..30 {
      if is_readable(tab, css("tbody tr:last-child"), width, height) { break }
      match way {
        :wheel => tab.scroll_by(trials, 0.0, 300.0)
        :keys => tab.press("pagedown")
        :finger => {
          tab.finger_down(trials, 100.0, tab.bounding_box(trials).height - 10.0)
          tab.finger_move(trials, 100.0, 10.0)
          tab.finger_up()
        }
      }

      wait(250ms)
    }

    expect is_readable(tab, css("tbody tr:last-child"), width, height)
    tab.click("Close")
  }
}

fn seconds_after(text: Str, opening: Str) -> F64? {
  rest = try text.cut_text(opening).1
  rest.cut(' ').0.to_float()
}

test "after twenty Weekdays and twenty Market days, the sheet's means are those of its rows" {
  set_time_limit(240s)
  tab = open_page(touch_laptop, saved: notebook_after(40, trials_a_day: 20)).tab
  tab.click("Results")
  (all_rows, summaries) = (rows(tab), tab.texts(css("dialog li")))
  for i, day in ["Weekday", "Market day"] {
    times = all_rows.filter_map(row => seconds_after(row, "{day} "))
    mean = seconds_after(summaries[i], "{day}: 20 trials, mean ") else panic("there's no mean")
    expect times.size == 20 and mean.is_near(times.sum() / 20.0, 0.051)
  }

  expect summaries[2] == "Sunday: 0 trials."
}

test "a mean that's halfway between two tenths is rounded up" {
  set_time_limit(120s)
  var results = Results()
  for i, ticks in [1200, 1206] { results.add(finished_trial(i + 1, :weekday, ticks)) }
  expect results.rows.map(row => row.time()) == ["20.1 s", "20.0 s"]
  tab = open_page(laptop, saved: Notebook { day: :weekday, fondness: 2, results }).tab
  tab.click("Results")
  expect tab.texts(css("dialog li")).first() == "Weekday: 2 trials, mean 20.1 s."
}
