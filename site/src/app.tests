import test_tabs {
  BoundingBox, BrowserTab, TestColor, becomes_true, css, open_blank_tab, role, wait,
}
import ./geometry { Area, Point, direction, distance, point }
import ./handwriting
import ./layout { Layout }
import ./luck { Luck }
import ./observer/notebook { Notebook }
import ./rules/day { Day }
import ./study { Study }

with test_tabs

const field = css("#field")
const neat = "4, 4, 4, 4, 4"

// In a window of this size, a page unit is one pixel.
fn open_notebook() -> BrowserTab {
  tab = open_blank_tab()
  tab.add_touch_screen()
  tab.resize(1120, 660)
  tab.set_frame_rate(4)
  tab.visit("/")
  tab
}

fn gaps(tab: BrowserTab) -> Text { tab.texts(css("#gaps")).join("") }

fn notes(tab: BrowserTab) -> List<Text> { tab.texts(css("[role=log] p")) }

fn is_on_trial(tab: BrowserTab, number: Int, day: Str = "Weekday") -> Bool {
  tab.texts(css("section h2")) == ["Trial {number}, {day}: gaps, in squares"]
}

fn open_and_let_graze() -> BrowserTab {
  tab = open_notebook()
  wait(4s)
  expect gaps(tab) != neat
  tab
}

// The pole is only a few pixels wide, so this is more exact than `is_sign_at`.
fn has_pole_at(tab: BrowserTab, foot: Point) -> Bool { opacity_at(tab, foot - point(0, 10)) == 255 }

fn open_window(width: Int, height: Int) -> BrowserTab {
  tab = open_blank_tab()
  tab.resize(width, height)
  tab.set_frame_rate(4)
  tab.visit("/")
  tab
}

const known_seed = 1

data KnownLuck {}

KnownLuck is Luck {
  fn seed(self) -> Int { known_seed }
}

fn pass_a_frame(edit twin: Study) {
  wait(250ms)
  for _ in 0..15 { twin.tick() }
}

fn opacity_at(tab: BrowserTab, spot: Point) -> Int { tab.color_at(field, spot.x, spot.y).a }

const laptop = Layout(1366, 768)

type Hand = mouse | finger | enter | space

fn press_button(tab: BrowserTab, label: Str, hand: Hand) {
  match hand {
    :mouse => tab.click(label)
    :finger => tab.tap(label)
    :enter | :space => tab.press_in(label, hand.name)
  }
}

const sheet = css("dialog.loose-sheet")
const no_trials = "No trials yet. Each goes here when it has a finding."

fn rows(tab: BrowserTab) -> List<Text> { tab.texts(css("tbody tr")) }

// How a finished trial should be listed, going by the tick of its graph's red ring.
fn listing(twin: Study) -> Text {
  run = twin.trial
  tick = run.found_at else panic("the trial isn't over")
  seconds = (F64(tick) / 6.0).round() / 10.0
  counts = run.picked_up.map(count => "{count}").join(" ")
  "{run.number} {run.day.title} {seconds.to_fixed(1)} s {counts}"
}

test "the sheet pauses everything, even a passenger in mid-hop, who then counts once"
    with Luck = KnownLuck {} {
  set_time_limit(240s)
  tab = open_window(1366, 768)
  var twin = Study(laptop.field, known_seed)
  while not twin.trial.is_over() { pass_a_frame(edit twin) }
  first_row = listing(twin)
  tab.click("Weekday")
  twin.change_day()
  while not twin.creature.route.stops.any(stop => 5 <= stop.ticks_boarding <= 7) {
    pass_a_frame(edit twin)
  }

  (gaps_before, notes_before) = (gaps(tab), notes(tab))
  tab.click("Results")
  expect rows(tab) == [first_row]
  wait(10s)
  for key in ["left", "up", "right", "right", "down", "space"] { tab.press(key) }
  tab.click(css("tbody tr"))
  for key in ["left", "space"] { tab.press(key) }
  tab.point_at(sheet, -200.0, -100.0)
  tab.pointer_down()
  tab.pointer_up()
  wait(500ms)
  expect tab.is_visible(sheet)
  tab.press("escape")
  expect tab.count(sheet) == 0 and is_on_trial(tab, 2, day: "Market day")
  expect gaps(tab) == gaps_before and notes(tab) == notes_before
  expect has_pole_at(tab, twin.creature.trail.sign * laptop.scale)

  // The twin was never paused, so any tick or move that got through would show in the row.
  while not twin.trial.is_over() { pass_a_frame(edit twin) }
  tab.click("Results")
  expect rows(tab) == [listing(twin), first_row]
  expect tab.texts(css("dialog li")) == Day.all.map(day => twin.results.summary(day))
}

test "a key or a finger that's down when the sheet opens does nothing when it's lifted" {
  set_time_limit(120s)
  tab = open_and_let_graze()
  tab.finger_down(field, 300.0, 300.0)
  tab.key_down("right")
  tab.press_in("Results", "enter")
  tab.key_up("right")
  box = tab.bounding_box(sheet)
  tab.finger_move(sheet, 308.0 - box.x, 300.0 - box.y)
  tab.finger_up()
  wait(500ms)
  tab.press("escape")
  wait(500ms)
  expect has_pole_at(tab, point(300, 300)) and is_on_trial(tab, 1)
}

// "Creature" is written in red, under the word that it replaces.
fn says_creature(tab: BrowserTab) -> Bool {
  handwriting.strokes("Creature").all(stroke => {
    spot = (point(42, 122) + stroke[1] * 0.78) * laptop.scale
    tab.color_at(css("#notes"), spot.x, spot.y).r > 150
  })
}

fn finish_trial(tab: BrowserTab) {
  for _ in 0..90 {
    if gaps(tab) == "0, 0, 0, 0, 0" { return }
    wait(1s)
  }

  panic("the buses never found each other")
}

fn listed(tab: BrowserTab) -> List<Text> {
  tab.click("Results")
  found = rows(tab)
  tab.click("Close")
  found
}

// A page of this size, which is opened on whatever is saved.
fn open_saved(text: Str, width: Int = 1366, height: Int = 768) -> BrowserTab {
  tab = open_blank_tab()
  tab.add_touch_screen()
  tab.resize(width, height)
  tab.set_frame_rate(4)
  tab.store(:local, "notebook", text)
  tab.visit("/")
  tab
}

// The notebook after so many trials, with the days in turn.
fn notebook_after(trials: Int) -> Notebook {
  var study = Study(laptop.field, known_seed)
  for _ in 0..trials {
    while not study.trial.is_over() { study.tick() }
    study.change_day()
  }

  study.notebook()
}

test "the results, the day and the observer's fondness survive a reload" {
  set_time_limit(240s)
  tab = open_window(1366, 768)
  finish_trial(tab)
  tab.click("Space them out")
  wait(1s)
  expect not says_creature(tab)
  finish_trial(tab)
  tab.click("Weekday")
  wait(5s)
  before = listed(tab)
  expect before.size == 2 and says_creature(tab)

  tab.reload()
  expect is_on_trial(tab, 3, day: "Market day") and tab.is_visible("Market day")
  expect gaps(tab) == neat and listed(tab) == before
  wait(500ms)
  expect says_creature(tab) and notes(tab) == ["Spaced out. No. 4 gave me a look."]
  expect tab.stored_keys(:local) == ["notebook"]
}

test "if what's saved is nonsense, a new notebook is begun" {
  set_time_limit(120s)
  tab = open_saved(notebook_after(1).write())
  expect is_on_trial(tab, 2, day: "Market day")
  tab.store(:local, "notebook", "nonsense")
  tab.reload()
  expect is_on_trial(tab, 1) and listed(tab).is_empty()
}

test "in a browser that refuses to save, a trial still gets its row, and the sheet says so" {
  set_time_limit(240s)
  warning = "the notebook isn't being kept"
  tab = open_blank_tab()
  tab.set_frame_rate(4)
  tab.set_storage_full(true)
  tab.visit("/")
  tab.click("Results")
  expect tab.has_text(sheet, warning)
  tab.click("Close")
  finish_trial(tab)
  tab.click("Results")
  expect rows(tab).size == 1 and tab.has_text(sheet, warning)
  tab.click("Close")

  tab.set_storage_full(false)
  tab.click("Weekday")
  tab.click("Results")
  expect not tab.has_text(sheet, warning)
  tab.reload()
  expect listed(tab).size == 1
}

// Whether an element is wholly in the table's box, below its headings, and inside the window.
fn is_readable(tab: BrowserTab, target: Str, width: Int, height: Int) -> Bool {
  (box, frame) = (tab.bounding_box(target), tab.bounding_box(css(".trials")))
  heading = tab.bounding_box(css("th:first-child"))
  max(frame.x, 0.0) <= box.x
    and box.x + box.width <= min(frame.x + frame.width, F64(width))
    and 0.0 <= heading.y
    and heading.y + heading.height <= box.y + 1.0
    and box.y + box.height <= min(frame.y + frame.height, F64(height)) + 1.0
}

type Scroll = wheel | finger | keys

test "of 51 trials, the sheet lists 51 down to 2, and every row can be reached and read" {
  set_time_limit(480s)
  (width, height) = each((1366, 768), (390, 800), (800, 360), (320, 568))
  tab = open_saved(notebook_after(51).write(), width: width, height: height)
  trials = css(".trials")
  for way in Scroll.all {
    tab.click("Results")
    expect rows(tab).map(row => row.cut(' ').0.to_int()) == List.filled_by(50, i => some(51 - i))
    expect rows(tab)[0] == "51 Sunday stayed apart 0 0 0 0 0 0"
    expect not tab.overflows_horizontally(css("dialog, .trials, td, th"))
    expect is_readable(tab, css("tbody tr:first-child"), width, height)
    for _ in 0..30 {
      if is_readable(tab, css("tbody tr:last-child"), width, height) { break }
      match way {
        :wheel => tab.scroll_by(trials, 0.0, 300.0)
        :keys => tab.press("pagedown")
        :finger => {
          tab.finger_down(trials, 100.0, tab.bounding_box(trials).height - 10.0)
          tab.finger_move(trials, 100.0, 10.0)
          tab.finger_up()
        }
      }

      wait(250ms)
    }

    expect is_readable(tab, css("tbody tr:last-child"), width, height)
    tab.click("Close")
  }
}

test "a new notebook is only begun if the visitor agrees, and then it lasts" {
  set_time_limit(240s)
  tab = open_saved(notebook_after(2).write())
  hand = each(Hand.all)
  wait(250ms)
  press_button(tab, "Results", hand)
  (before, saved) = (rows(tab), tab.stored(:local, "notebook"))
  press_button(tab, "New notebook", hand)
  press_button(tab, "Keep this one", hand)
  press_button(tab, "New notebook", hand)
  tab.press("escape")
  wait(250ms)
  expect before.size == 2 and rows(tab) == before and tab.stored(:local, "notebook") == saved
  expect is_on_trial(tab, 3, day: "Sunday") and says_creature(tab)

  press_button(tab, "New notebook", hand)
  press_button(tab, "Erase and begin again", hand)
  wait(250ms)
  expect tab.has_text(sheet, no_trials) and is_on_trial(tab, 1) and not says_creature(tab)
  tab.reload()
  wait(250ms)
  expect is_on_trial(tab, 1) and listed(tab).is_empty() and not says_creature(tab)
}

fn lies_within(inner: BoundingBox, outer: BoundingBox) -> Bool {
  outer.x <= inner.x
    and inner.x + inner.width <= outer.x + outer.width
    and outer.y <= inner.y
    and inner.y + inner.height <= outer.y + outer.height
}

test "the question and its answers are handwritten and whole, and a screen reader is given them" {
  set_time_limit(120s)
  (width, height) = each((1366, 768), (390, 800), (800, 360), (320, 568))
  tab = open_window(width, height)
  for label in ["Results", "New notebook"] { tab.click(label) }
  wait(500ms)
  asked = css(".question")
  wording: List<Text> = [
    "Begin a new notebook?",
    "This erases the results, the day and the observer's fondness.",
    "Keep this one",
    "Erase and begin again",
  ]

  // All of its type is hidden from sight, and each word or label is there in strokes.
  expect tab.texts(css(".question .sr-only")) == wording
  expect tab.texts(asked) == [wording.join(" ")] and wording.all(handwriting.can_write)
  expect tab.name_of(asked) == wording[0] and tab.is_focused(role(:button, wording[2]))
  expect tab.attribute(asked, "aria-describedby") == tab.attribute(css(".question p"), "id")
  (frame, writing) = (tab.bounding_box(asked), tab.bounding_boxes(css(".question svg")))
  expect writing.size == 4 + 10 + 2 and lies_within(frame, tab.bounding_box(css("main")))
  expect writing.all(box => lies_within(box, frame) and box.height >= 20.0)
  for i, answer in wording[2..] {
    box = writing[14 + i]
    expect lies_within(box, tab.bounding_box(role(:button, answer)))

    // It hasn't been shrunk to fit.
    expect (box.width / box.height).is_near((handwriting.width(answer) + 5.0) / 30.0, 0.01)
  }
}

test "a click beside the question doesn't answer it, and an earlier yes isn't taken for a new one" {
  set_time_limit(120s)
  tab = open_notebook()
  for label in ["Results", "New notebook", "Erase and begin again", "Close", "Weekday", "Results"] {
    tab.click(label)
  }

  tab.click("New notebook")
  tab.point_at(css(".question"), -100.0, -100.0)
  tab.pointer_down()
  tab.pointer_up()
  expect tab.is_visible("Keep this one")
  tab.press("escape")
  expect tab.count(css("dialog")) == 1 and is_on_trial(tab, 1, day: "Market day")
}

test "the old notebook is erased even if the new one can't be saved" {
  set_time_limit(120s)
  tab = open_saved(notebook_after(2).write())
  tab.set_storage_full(true)
  for label in ["Results", "New notebook", "Erase and begin again"] { tab.click(label) }
  tab.reload()
  expect is_on_trial(tab, 1) and listed(tab).is_empty()
}

test "after twenty Weekdays and twenty Market days, the sheet's means are those of its rows" {
  set_time_limit(240s)
  var study = Study(laptop.field, known_seed)
  for trial in 1..=40 {
    while not study.trial.is_over() { study.tick() }
    if trial == 20 { study.change_day() } else { study.space_out() }
  }

  tab = open_saved(study.notebook().write())
  tab.click("Results")
  (all_rows, summaries) = (rows(tab), tab.texts(css("dialog li")))
  for i, day in ["Weekday", "Market day"] {
    times = all_rows.filter_map(row => seconds_after(row, "{day} "))
    mean = seconds_after(summaries[i], "{day}: 20 trials, mean ") else panic("there's no mean")
    expect times.size == 20 and mean.is_near(times.sum() / 20.0, 0.051)
  }

  expect summaries[2] == "Sunday: 0 trials."
}

fn seconds_after(text: Str, opening: Str) -> F64? {
  rest = try text.cut_text(opening).1
  rest.cut(' ').0.to_float()
}
