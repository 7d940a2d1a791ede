import codec
import test_tabs {
  BoundingBox, BrowserTab, TestColor, becomes_true, css, open_blank_tab, role, wait,
}
import ./draw/heading
import ./draw/passengers { Person }
import ./geometry { Area, Point, direction, distance, point }
import ./handwriting
import ./layout { Layout }
import ./luck { Luck }
import ./observer/notebook { Notebook }
import ./rules/day { Day }
import ./study { Study }

with test_tabs

const field = css("#field")
const neat = "4, 4, 4, 4, 4"
const paper_white = TestColor { r: 252, g: 247, b: 232, a: 255 }
const pencil_gray = TestColor { r: 95, g: 91, b: 87, a: 255 }
const pen_green = TestColor { r: 53, g: 102, b: 89, a: 255 }

// In a window of this size, a page unit is one pixel.
fn open_notebook() -> BrowserTab {
  tab = open_blank_tab()
  tab.add_touch_screen()
  tab.resize(1120, 660)
  tab.set_frame_rate(4)
  tab.visit("/")
  tab
}

fn gaps(tab: BrowserTab) -> Text { tab.texts(css("#gaps")).join("") }

fn notes(tab: BrowserTab) -> List<Text> { tab.texts(css("[role=log] p")) }

fn is_on_trial(tab: BrowserTab, number: Int, day: Str = "Weekday") -> Bool {
  tab.texts(css("section h2")) == ["Trial {number}, {day}: gaps, in squares"]
}

fn open_and_let_graze() -> BrowserTab {
  tab = open_notebook()
  wait(4s)
  expect gaps(tab) != neat
  tab
}

test "a screen reader is given the same heading and instructions as are on the paper" {
  set_time_limit(120s)
  expect open_notebook().texts(css("section > h1, h1 ~ p:not(#gaps)"))
    == [heading.title, heading.description, heading.method.join(" ")]
}

// The pole is only a few pixels wide, so this is more exact than `is_sign_at`.
fn has_pole_at(tab: BrowserTab, foot: Point) -> Bool { opacity_at(tab, foot - point(0, 10)) == 255 }

const bus_colors: List<Text> = ["dc5440", "4f9a68", "86b04f", "3f9488", "b2b548", "5e8f4c"]

// The number of the bus whose color is at this point. A thin wash is rounded by a shade or two.
fn bus_painted_at(tab: BrowserTab, x: F64, y: F64) -> Int? {
  seen = tab.color_at(field, x, y)
  index = try bus_colors.find_where(color => {
    paint = codec.from_hex(color) else panic("that isn't a color")
    [seen.r - paint[0], seen.g - paint[1], seen.b - paint[2]].all(error => error.abs() <= 2)
  })

  index + 1
}

fn open_window(width: Int, height: Int) -> BrowserTab {
  tab = open_blank_tab()
  tab.resize(width, height)
  tab.set_frame_rate(4)
  tab.visit("/")
  tab
}

const known_seed = 1

data KnownLuck {}

KnownLuck is Luck {
  fn seed(self) -> Int { known_seed }
}

// A study with the page's luck, which shows what the page should draw.
fn new_twin() -> Study {
  Study(Area { left: 0, top: 0, right: 810, bottom: 660 }, known_seed)
}

fn pass_a_frame(edit twin: Study) {
  wait(250ms)
  for _ in 0..15 { twin.tick() }
}

// People differ a little in height, and sway.
fn has_head(tab: BrowserTab, who: Person) -> Bool {
  [20.0, 22.0, 24.0].any(
    height => tab.color_at(field, who.feet.x, who.feet.y - height) == paper_white
  )
}

fn is_in_the_open(twin: Study, who: Person) -> Bool {
  head = who.feet - point(0, 22)
  twin.poses().all(pose => distance(pose.at(0, 0, 12), head) > 42.0)
    and distance(twin.creature.trail.sign - point(0, 30), head) > 36.0
}

fn opacity_at(tab: BrowserTab, spot: Point) -> Int { tab.color_at(field, spot.x, spot.y).a }

test "the graph's bands are as thick as the gaps are long" {
  set_time_limit(120s)
  tab = open_and_let_graze()

  // The graph's origin is at (854, 202), and it has 7.3 pixels to a square.
  var x = 880.0, y = 202.0
  while tab.color_at(field, x + 2.0, 196.0).a > 0 { x += 1.0 }
  for i, figure in gaps(tab).split_text(", ").list() {
    thickness = 7.3 * (figure.to_float() else panic("a gap isn't a number"))
    if thickness > 6.0 { expect bus_painted_at(tab, x, y - thickness / 2.0) == i + 2 }
    y -= thickness
  }

  expect bus_painted_at(tab, x, y + 4.0) == 6 and bus_painted_at(tab, x, y - 6.0) is none
  expect 895.0 <= x <= 903.0  // Four seconds are 48 pixels.
}

test "under the graph, each gap is written between its two buses" {
  set_time_limit(120s)
  tab = open_and_let_graze()
  for i, figure in gaps(tab).split_text(", ").list() {
    left = 866.8 + 49.6 * F64(i) - 0.33 * handwriting.width(figure)
    for stroke in handwriting.strokes(figure) {
      expect stroke.all(
        spot => tab.color_at(field, left + 0.66 * spot.x, 243.3 + 0.66 * spot.y).a > 0
      )
    }
  }
}

fn has_red_ink(tab: BrowserTab) -> Bool {
  for y in 270..600 by 2 {
    seen = tab.color_at(css("#notes"), 839.0, F64(y))
    if seen.a > 100 and seen.r > 180 and seen.g < 70 { return true }
  }

  false
}

test "the finding is written in red once every gap has closed, and not before" {
  set_time_limit(240s)
  tab = open_and_let_graze()
  finding = "Trial one. They have found each other."
  expect not has_red_ink(tab)
  for _ in 0..160 {
    if gaps(tab) == "0, 0, 0, 0, 0" { break }
    expect not notes(tab).has(finding)
    wait(250ms)
  }

  wait(3s)
  expect notes(tab).has(finding) and has_red_ink(tab)
}

// What's on the sheet of notes, along a line that's this far above the buttons.
fn colors_above_buttons(tab: BrowserTab, above: F64) -> List<TestColor> {
  buttons = tab.bounding_box(css(".controls"))
  List.filled_by(
    (buttons.width / 8.0).to_int_clamped(1, 100),
    i => tab.color_at(css("#notes"), buttons.x + 8.0 * F64(i), buttons.y - above),
  )
}

test "the pen writes at the foot of the margin without going behind the buttons"
    with Luck = KnownLuck {} {
  set_time_limit(240s)
  (width, height, two_lines_up) = each((1366, 768, 61.0), (390, 800, 44.0))
  tab = open_window(width, height)
  while notes(tab).size < 5 { wait(1s) }
  var sightings = 0
  for _ in 0..80 {
    wait(250ms)
    expect colors_above_buttons(tab, 0.0).all(seen => seen.a == 0)
    if colors_above_buttons(tab, two_lines_up).has(pen_green) { sightings += 1 }
  }

  expect sightings >= 3
}

const laptop = Layout(1366, 768)

// Whether there's ink or pencil on a short stretch of the paper, going right from this point.
fn has_writing(tab: BrowserTab, x: Int, y: Int) -> Bool {
  List.filled_by(16, i => tab.color_at(css("#paper"), F64(x + i), F64(y))).any(seen => seen.r < 170)
}

test "in a small window, the heading and the instructions stay out of the margin" {
  set_time_limit(120s)
  tab = open_notebook()
  tab.resize(500, 480)
  wait(500ms)

  // The margin begins 250 pixels across.
  for y in [41, 428] {
    expect has_writing(tab, 20, y) and not has_writing(tab, 255, y)
  }
}

type Hand = mouse | finger | enter | space

fn press_button(tab: BrowserTab, label: Str, hand: Hand) {
  match hand {
    :mouse => tab.click(label)
    :finger => tab.tap(label)
    :enter | :space => tab.press_in(label, hand.name)
  }
}

// Whether there's ink at every point of a line of writing on the field's canvas.
fn is_written(tab: BrowserTab, text: Str, start: Point, size: F64) -> Bool {
  handwriting.strokes(text).all(stroke => opacity_at(tab, start + stroke[1] * size) > 0)
}

test "the graph names the day" {
  set_time_limit(120s)
  tab = open_notebook()
  tab.click("Weekday")
  wait(500ms)
  for (day, is_named) in [("Market day", true), ("Weekday", false)] {
    title = "Trial 1, {day}: gaps, in squares"
    expect is_written(tab, title, point(834, 39), 266.0 / handwriting.width(title)) == is_named
  }
}

// Whether this color is within a pixel above or below a spot. A thin line blends at its edges.
fn has_line_at(tab: BrowserTab, spot: Point, color: TestColor) -> Bool {
  [-1.0, 0.0, 1.0].any(down => {
    seen = tab.color_at(field, spot.x, spot.y + down)
    [seen.r - color.r, seen.g - color.g, seen.b - color.b].all(error => error.abs() <= 20)
  })
}

test "on Sunday the top line is level, and the last trial's falls away beneath it in pencil"
    with Luck = KnownLuck {} {
  set_time_limit(240s)
  tab = open_notebook()
  var twin = new_twin()
  while not twin.trial.is_over() or twin.creature.route.stops.all(stop => stop.is_empty()) {
    pass_a_frame(edit twin)
  }

  expect tab.count(css("#pencil")) == 0
  waiting = passengers.people(twin.creature).filter(who => is_in_the_open(twin, who))
  tab.double_click("Weekday")
  expect is_on_trial(tab, 2, day: "Sunday")
  for _ in 0..2 { twin.change_day() }
  for _ in 0..4 { pass_a_frame(edit twin) }
  expect gaps(tab) == neat and not waiting.any(who => has_head(tab, who))
  tab.click("Space them out")
  finding = "Trial two. Nobody came. They have not found each other."
  while not twin.trial.is_over() {
    expect gaps(tab) == neat and not notes(tab).has(finding)
    pass_a_frame(edit twin)
  }

  // The graph's origin is at (854, 202). It's 30 seconds across, and has 7.3 pixels to a square.
  earlier = twin.previous else panic("trial 1 was finished")
  expect 20 * 60 < earlier.ticks <= 30 * 60
  for reading in earlier.readings.filter(reading => reading.ticks % 120 == 0)[2..9] {
    x = 854.0 + 242.0 * F64(reading.ticks) / 1800.0
    expect has_line_at(tab, point(x, 202.0 - 7.3 * F64(reading.gaps.sum()) / 2000.0), pencil_gray)
    expect bus_painted_at(tab, x, 60.0) == 6 and opacity_at(tab, point(x, 52)) == 0
  }

  expect is_written(tab, "Trial 1, Weekday", point(875, 221), 0.62)
  expect tab.texts(css("#pencil")) == ["In pencil: Trial 1, Weekday"]
  wait(7s)
  expect notes(tab).reversed()[..2] == ["Perfectly on time, and nobody to see it.", finding]
  tab.click(field)
  expect is_on_trial(tab, 3, day: "Sunday")
}

const sheet = css("dialog.loose-sheet")
const no_trials = "No trials yet. Each goes here when it has a finding."

fn rows(tab: BrowserTab) -> List<Text> { tab.texts(css("tbody tr")) }

// How a finished trial should be listed, going by the tick of its graph's red ring.
fn listing(twin: Study) -> Text {
  run = twin.trial
  tick = run.found_at else panic("the trial isn't over")
  seconds = (F64(tick) / 6.0).round() / 10.0
  counts = run.picked_up.map(count => "{count}").join(" ")
  "{run.number} {run.day.title} {seconds.to_fixed(1)} s {counts}"
}

test "the sheet pauses everything, even a passenger in mid-hop, who then counts once"
    with Luck = KnownLuck {} {
  set_time_limit(240s)
  tab = open_window(1366, 768)
  var twin = Study(laptop.field, known_seed)
  while not twin.trial.is_over() { pass_a_frame(edit twin) }
  first_row = listing(twin)
  tab.click("Weekday")
  twin.change_day()
  while not twin.creature.route.stops.any(stop => 5 <= stop.ticks_boarding <= 7) {
    pass_a_frame(edit twin)
  }

  (gaps_before, notes_before) = (gaps(tab), notes(tab))
  tab.click("Results")
  expect rows(tab) == [first_row]
  wait(10s)
  for key in ["left", "up", "right", "right", "down", "space"] { tab.press(key) }
  tab.click(css("tbody tr"))
  for key in ["left", "space"] { tab.press(key) }
  tab.point_at(sheet, -200.0, -100.0)
  tab.pointer_down()
  tab.pointer_up()
  wait(500ms)
  expect tab.is_visible(sheet)
  tab.press("escape")
  expect tab.count(sheet) == 0 and is_on_trial(tab, 2, day: "Market day")
  expect gaps(tab) == gaps_before and notes(tab) == notes_before
  expect has_pole_at(tab, twin.creature.trail.sign * laptop.scale)

  // The twin was never paused, so any tick or move that got through would show in the row.
  while not twin.trial.is_over() { pass_a_frame(edit twin) }
  tab.click("Results")
  expect rows(tab) == [listing(twin), first_row]
  expect tab.texts(css("dialog li")) == Day.all.map(day => twin.results.summary(day))
}

test "a key or a finger that's down when the sheet opens does nothing when it's lifted" {
  set_time_limit(120s)
  tab = open_and_let_graze()
  tab.finger_down(field, 300.0, 300.0)
  tab.key_down("right")
  tab.press_in("Results", "enter")
  tab.key_up("right")
  box = tab.bounding_box(sheet)
  tab.finger_move(sheet, 308.0 - box.x, 300.0 - box.y)
  tab.finger_up()
  wait(500ms)
  tab.press("escape")
  wait(500ms)
  expect has_pole_at(tab, point(300, 300)) and is_on_trial(tab, 1)
}

// "Creature" is written in red, under the word that it replaces.
fn says_creature(tab: BrowserTab) -> Bool {
  handwriting.strokes("Creature").all(stroke => {
    spot = (point(42, 122) + stroke[1] * 0.78) * laptop.scale
    tab.color_at(css("#notes"), spot.x, spot.y).r > 150
  })
}

fn finish_trial(tab: BrowserTab) {
  for _ in 0..90 {
    if gaps(tab) == "0, 0, 0, 0, 0" { return }
    wait(1s)
  }

  panic("the buses never found each other")
}

fn listed(tab: BrowserTab) -> List<Text> {
  tab.click("Results")
  found = rows(tab)
  tab.click("Close")
  found
}

// A page of this size, which is opened on whatever is saved.
fn open_saved(text: Str, width: Int = 1366, height: Int = 768) -> BrowserTab {
  tab = open_blank_tab()
  tab.add_touch_screen()
  tab.resize(width, height)
  tab.set_frame_rate(4)
  tab.store(:local, "notebook", text)
  tab.visit("/")
  tab
}

// The notebook after so many trials, with the days in turn.
fn notebook_after(trials: Int) -> Notebook {
  var study = Study(laptop.field, known_seed)
  for _ in 0..trials {
    while not study.trial.is_over() { study.tick() }
    study.change_day()
  }

  study.notebook()
}

test "the results, the day and the observer's fondness survive a reload" {
  set_time_limit(240s)
  tab = open_window(1366, 768)
  finish_trial(tab)
  tab.click("Space them out")
  wait(1s)
  expect not says_creature(tab)
  finish_trial(tab)
  tab.click("Weekday")
  wait(5s)
  before = listed(tab)
  expect before.size == 2 and says_creature(tab)

  tab.reload()
  expect is_on_trial(tab, 3, day: "Market day") and tab.is_visible("Market day")
  expect gaps(tab) == neat and listed(tab) == before
  wait(500ms)
  expect says_creature(tab) and notes(tab) == ["Spaced out. No. 4 gave me a look."]
  expect tab.stored_keys(:local) == ["notebook"]
}

test "if what's saved is nonsense, a new notebook is begun" {
  set_time_limit(120s)
  tab = open_saved(notebook_after(1).write())
  expect is_on_trial(tab, 2, day: "Market day")
  tab.store(:local, "notebook", "nonsense")
  tab.reload()
  expect is_on_trial(tab, 1) and listed(tab).is_empty()
}

test "in a browser that refuses to save, a trial still gets its row, and the sheet says so" {
  set_time_limit(240s)
  warning = "the notebook isn't being kept"
  tab = open_blank_tab()
  tab.set_frame_rate(4)
  tab.set_storage_full(true)
  tab.visit("/")
  tab.click("Results")
  expect tab.has_text(sheet, warning)
  tab.click("Close")
  finish_trial(tab)
  tab.click("Results")
  expect rows(tab).size == 1 and tab.has_text(sheet, warning)
  tab.click("Close")

  tab.set_storage_full(false)
  tab.click("Weekday")
  tab.click("Results")
  expect not tab.has_text(sheet, warning)
  tab.reload()
  expect listed(tab).size == 1
}

// Whether an element is wholly in the table's box, below its headings, and inside the window.
fn is_readable(tab: BrowserTab, target: Str, width: Int, height: Int) -> Bool {
  (box, frame) = (tab.bounding_box(target), tab.bounding_box(css(".trials")))
  heading = tab.bounding_box(css("th:first-child"))
  max(frame.x, 0.0) <= box.x
    and box.x + box.width <= min(frame.x + frame.width, F64(width))
    and 0.0 <= heading.y
    and heading.y + heading.height <= box.y + 1.0
    and box.y + box.height <= min(frame.y + frame.height, F64(height)) + 1.0
}

type Scroll = wheel | finger | keys

test "of 51 trials, the sheet lists 51 down to 2, and every row can be reached and read" {
  set_time_limit(480s)
  (width, height) = each((1366, 768), (390, 800), (800, 360), (320, 568))
  tab = open_saved(notebook_after(51).write(), width: width, height: height)
  trials = css(".trials")
  for way in Scroll.all {
    tab.click("Results")
    expect rows(tab).map(row => row.cut(' ').0.to_int()) == List.filled_by(50, i => some(51 - i))
    expect rows(tab)[0] == "51 Sunday stayed apart 0 0 0 0 0 0"
    expect not tab.overflows_horizontally(css("dialog, .trials, td, th"))
    expect is_readable(tab, css("tbody tr:first-child"), width, height)
    for _ in 0..30 {
      if is_readable(tab, css("tbody tr:last-child"), width, height) { break }
      match way {
        :wheel => tab.scroll_by(trials, 0.0, 300.0)
        :keys => tab.press("pagedown")
        :finger => {
          tab.finger_down(trials, 100.0, tab.bounding_box(trials).height - 10.0)
          tab.finger_move(trials, 100.0, 10.0)
          tab.finger_up()
        }
      }

      wait(250ms)
    }

    expect is_readable(tab, css("tbody tr:last-child"), width, height)
    tab.click("Close")
  }
}

test "a new notebook is only begun if the visitor agrees, and then it lasts" {
  set_time_limit(240s)
  tab = open_saved(notebook_after(2).write())
  hand = each(Hand.all)
  wait(250ms)
  press_button(tab, "Results", hand)
  (before, saved) = (rows(tab), tab.stored(:local, "notebook"))
  press_button(tab, "New notebook", hand)
  press_button(tab, "Keep this one", hand)
  press_button(tab, "New notebook", hand)
  tab.press("escape")
  wait(250ms)
  expect before.size == 2 and rows(tab) == before and tab.stored(:local, "notebook") == saved
  expect is_on_trial(tab, 3, day: "Sunday") and says_creature(tab)

  press_button(tab, "New notebook", hand)
  press_button(tab, "Erase and begin again", hand)
  wait(250ms)
  expect tab.has_text(sheet, no_trials) and is_on_trial(tab, 1) and not says_creature(tab)
  tab.reload()
  wait(250ms)
  expect is_on_trial(tab, 1) and listed(tab).is_empty() and not says_creature(tab)
}

fn lies_within(inner: BoundingBox, outer: BoundingBox) -> Bool {
  outer.x <= inner.x
    and inner.x + inner.width <= outer.x + outer.width
    and outer.y <= inner.y
    and inner.y + inner.height <= outer.y + outer.height
}

test "the question and its answers are handwritten and whole, and a screen reader is given them" {
  set_time_limit(120s)
  (width, height) = each((1366, 768), (390, 800), (800, 360), (320, 568))
  tab = open_window(width, height)
  for label in ["Results", "New notebook"] { tab.click(label) }
  wait(500ms)
  asked = css(".question")
  wording: List<Text> = [
    "Begin a new notebook?",
    "This erases the results, the day and the observer's fondness.",
    "Keep this one",
    "Erase and begin again",
  ]

  // All of its type is hidden from sight, and each word or label is there in strokes.
  expect tab.texts(css(".question .sr-only")) == wording
  expect tab.texts(asked) == [wording.join(" ")] and wording.all(handwriting.can_write)
  expect tab.name_of(asked) == wording[0] and tab.is_focused(role(:button, wording[2]))
  expect tab.attribute(asked, "aria-describedby") == tab.attribute(css(".question p"), "id")
  (frame, writing) = (tab.bounding_box(asked), tab.bounding_boxes(css(".question svg")))
  expect writing.size == 4 + 10 + 2 and lies_within(frame, tab.bounding_box(css("main")))
  expect writing.all(box => lies_within(box, frame) and box.height >= 20.0)
  for i, answer in wording[2..] {
    box = writing[14 + i]
    expect lies_within(box, tab.bounding_box(role(:button, answer)))

    // It hasn't been shrunk to fit.
    expect (box.width / box.height).is_near((handwriting.width(answer) + 5.0) / 30.0, 0.01)
  }
}

test "a click beside the question doesn't answer it, and an earlier yes isn't taken for a new one" {
  set_time_limit(120s)
  tab = open_notebook()
  for label in ["Results", "New notebook", "Erase and begin again", "Close", "Weekday", "Results"] {
    tab.click(label)
  }

  tab.click("New notebook")
  tab.point_at(css(".question"), -100.0, -100.0)
  tab.pointer_down()
  tab.pointer_up()
  expect tab.is_visible("Keep this one")
  tab.press("escape")
  expect tab.count(css("dialog")) == 1 and is_on_trial(tab, 1, day: "Market day")
}

test "the old notebook is erased even if the new one can't be saved" {
  set_time_limit(120s)
  tab = open_saved(notebook_after(2).write())
  tab.set_storage_full(true)
  for label in ["Results", "New notebook", "Erase and begin again"] { tab.click(label) }
  tab.reload()
  expect is_on_trial(tab, 1) and listed(tab).is_empty()
}

test "after twenty Weekdays and twenty Market days, the sheet's means are those of its rows" {
  set_time_limit(240s)
  var study = Study(laptop.field, known_seed)
  for trial in 1..=40 {
    while not study.trial.is_over() { study.tick() }
    if trial == 20 { study.change_day() } else { study.space_out() }
  }

  tab = open_saved(study.notebook().write())
  tab.click("Results")
  (all_rows, summaries) = (rows(tab), tab.texts(css("dialog li")))
  for i, day in ["Weekday", "Market day"] {
    times = all_rows.filter_map(row => seconds_after(row, "{day} "))
    mean = seconds_after(summaries[i], "{day}: 20 trials, mean ") else panic("there's no mean")
    expect times.size == 20 and mean.is_near(times.sum() / 20.0, 0.051)
  }

  expect summaries[2] == "Sunday: 0 trials."
}

fn seconds_after(text: Str, opening: Str) -> F64? {
  rest = try text.cut_text(opening).1
  rest.cut(' ').0.to_float()
}

// The rows of pixels above the buttons at which a canvas has a color that passes the test.
fn rows_with(tab: BrowserTab, canvas: Str, x: F64, is_wanted: fn(TestColor) -> Bool) -> List<F64> {
  foot = tab.bounding_box(css(".controls")).y.to_int_clamped(0, 10_000)
  List.filled_by(foot, y => F64(y)).filter(y => is_wanted(tab.color_at(canvas, x, y)))
}

// The rows of the graph's bands, which are a thinner wash than anything else in the margin.
fn band_rows(tab: BrowserTab, x: F64) -> List<F64> {
  rows_with(tab, field, x, seen => seen.a == 176).filter(y => bus_painted_at(tab, x, y) is not none)
}

// In screen pixels. In a short window the upright axis is 16 from here.
fn margin_left(width: Int, height: Int) -> F64 {
  plan = Layout(F64(width), F64(height))
  plan.notes.left * plan.scale
}

test "in a short window the graph falls, above the latest line of notes and the buttons"
    with Luck = KnownLuck {} {
  set_time_limit(480s)
  (width, height) = each((740, 280), (640, 256), (568, 232), (320, 230))
  tab = open_window(width, height)
  finish_trial(tab)
  left = margin_left(width, height)
  (early, late) = (band_rows(tab, left + 18.0), band_rows(tab, (left + F64(width)) / 2.0))
  (some(top), some(bottom)) = (early.first(), early.last()) else panic("the graph is flat")

  // The top line and the level axis each cover up to two of the 24 pixels.
  expect bottom - top + 1.0 >= 20.0 and late.first() is some(later_top) and later_top > top + 4.0
  expect [top, bottom].map(y => bus_painted_at(tab, left + 18.0, y)) == [6, 2]

  // The first of the little buses is the lowest thing in the graph.
  graph_foot = rows_with(tab, field, left + 3.0, seen => seen.a > 0).last() else panic("no key")
  for _ in 0..6 {
    wait(1s)
    ink = [2.0, 5.0, 8.0].flat_map(x => rows_with(tab, css("#notes"), left + x, seen => seen.a > 0))
    expect not ink.is_empty() and ink.all(y => y > graph_foot)
    expect colors_above_buttons(tab, 0.0).all(seen => seen.a == 0)
  }

  window = tab.bounding_box(css("main"))
  expect tab.bounding_boxes(css(".controls button")).count(box => lies_within(box, window)) == 4
  expect not tab.overflows_horizontally(css(".controls button"))
}

test "a window that's too short for the graph has none, and enlarging it shows the whole trial"
    with Luck = KnownLuck {} {
  set_time_limit(240s)
  (width, height) = each((455, 208), (640, 156))
  tab = open_window(width, height)
  wait(10s)
  expect band_rows(tab, margin_left(width, height) + 18.0).is_empty()
  tab.resize(1366, 768)
  wait(250ms)

  // The graph's origin is now at (1056, 235). It has 14 pixels to a second, and 8.5 to a square.
  expect is_on_trial(tab, 1) and bus_painted_at(tab, 1060.0, 72.0) == 6
  expect List.filled_by(10, second => band_rows(tab, 1060.0 + 14.0 * F64(second)).size > 40)
    == List.filled(10, true)
}
