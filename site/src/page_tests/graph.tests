// How the graph of the gaps is drawn, in windows large and small.
import test_tabs { BrowserTab, TestColor, css, wait }
import ../draw/passengers
import ../geometry { Point, point }
import ../handwriting
import ../layout { Layout }
import ../luck { Luck }
import ./helpers/markup { field, gaps, is_on_trial, lies_within, neat, notes }
import ./helpers/opening { Device, OpenPage, open_page, unscaled }
import ./helpers/pixels {
  bus_painted_at, color_at, colors_above_buttons, has_head, is_written, opacity_at,
}
import ./helpers/steps { finish_trial, open_and_let_graze }
import ./helpers/twin { KnownLuck, is_in_the_open, new_twin, pass_a_frame }

with test_tabs

const pencil_gray = TestColor { r: 95, g: 91, b: 87, a: 255 }

test "the graph's bands are as thick as the gaps are long" {
  set_time_limit(120s)
  tab = open_and_let_graze()

  // The graph's origin is at (854, 202), and it has 7.3 pixels to a square.
  var x = 880.0, y = 202.0
  while tab.color_at(field, x + 2.0, 196.0).a > 0 { x += 1.0 }
  for i, figure in gaps(tab).split_text(", ").list() {
    thickness = 7.3 * (figure.to_float() else panic("a gap isn't a number"))
    if thickness > 6.0 { expect bus_painted_at(tab, x, y - thickness / 2.0) == i + 2 }
    y -= thickness
  }

  expect bus_painted_at(tab, x, y + 4.0) == 6 and bus_painted_at(tab, x, y - 6.0) is none
  expect 895.0 <= x <= 903.0  // Four seconds are 48 pixels.
}

test "under the graph, each gap is written between its two buses" {
  set_time_limit(120s)
  tab = open_and_let_graze()
  for i, figure in gaps(tab).split_text(", ").list() {
    left = 866.8 + 49.6 * F64(i) - 0.33 * handwriting.width(figure)
    for stroke in handwriting.strokes(figure) {
      expect stroke.all(
        spot => tab.color_at(field, left + 0.66 * spot.x, 243.3 + 0.66 * spot.y).a > 0
      )
    }
  }
}

test "the graph names the day" {
  set_time_limit(120s)
  page = open_page(unscaled)
  page.tab.click("Weekday")
  wait(500ms)
  for (day, is_named) in [("Market day", true), ("Weekday", false)] {
    title = "Trial 1, {day}: gaps, in squares"
    expect is_written(page, title, point(834, 39), 266.0 / handwriting.width(title)) == is_named
  }
}

// Whether this color is within a pixel above or below a spot. A thin line blends at its edges.
fn has_line_at(page: OpenPage, spot: Point, color: TestColor) -> Bool {
  [-1.0, 0.0, 1.0].any(down => {
    seen = color_at(page, spot + point(0, down))
    [seen.r - color.r, seen.g - color.g, seen.b - color.b].all(error => error.abs() <= 20)
  })
}

test "on Sunday the top line is level, and the last trial's falls away beneath it in pencil"
    with Luck = KnownLuck {} {
  set_time_limit(240s)
  page = open_page(unscaled)
  var twin = new_twin(page)
  while not twin.trial.is_over() or twin.creature.route.stops.all(stop => stop.is_empty()) {
    pass_a_frame(edit twin)
  }

  expect page.tab.count(css("#pencil")) == 0
  waiting = passengers.people(twin.creature).filter(who => is_in_the_open(twin, who))
  page.tab.double_click("Weekday")
  expect is_on_trial(page.tab, 2, day: "Sunday")
  for _ in 0..2 { twin.change_day() }
  for _ in 0..4 { pass_a_frame(edit twin) }
  expect gaps(page.tab) == neat and not waiting.any(who => has_head(page, who))
  page.tab.click("Space them out")
  finding = "Trial two. Nobody came. They have not found each other."
  while not twin.trial.is_over() {
    expect gaps(page.tab) == neat and not notes(page.tab).has(finding)
    pass_a_frame(edit twin)
  }

  // The graph's origin is at (854, 202). It's 30 seconds across, and has 7.3 pixels to a square.
  earlier = twin.previous else panic("trial 1 was finished")
  expect 20 * 60 < earlier.ticks <= 30 * 60
  for reading in earlier.readings.filter(reading => reading.ticks % 120 == 0)[2..9] {
    x = 854.0 + 242.0 * F64(reading.ticks) / 1800.0
    expect has_line_at(page, point(x, 202.0 - 7.3 * F64(reading.gaps.sum()) / 2000.0), pencil_gray)
    expect bus_painted_at(page.tab, x, 60.0) == 6 and opacity_at(page, point(x, 52)) == 0
  }

  expect is_written(page, "Trial 1, Weekday", point(875, 221), 0.62)
  expect page.tab.texts(css("#pencil")) == ["In pencil: Trial 1, Weekday"]
  wait(7s)
  expect notes(page.tab).reversed()[..2] == ["Perfectly on time, and nobody to see it.", finding]
  page.tab.click(field)
  expect is_on_trial(page.tab, 3, day: "Sunday")
}

// The rows of pixels above the buttons at which a canvas has a color that passes the test.
fn rows_with(tab: BrowserTab, canvas: Str, x: F64, is_wanted: fn(TestColor) -> Bool) -> List<F64> {
  foot = tab.bounding_box(css(".controls")).y.to_int_clamped(0, 10_000)
  List.filled_by(foot, y => F64(y)).filter(y => is_wanted(tab.color_at(canvas, x, y)))
}

// The rows of the graph's bands, which are a thinner wash than anything else in the margin.
fn band_rows(tab: BrowserTab, x: F64) -> List<F64> {
  rows_with(tab, field, x, seen => seen.a == 176).filter(y => bus_painted_at(tab, x, y) is not none)
}

// In screen pixels. In a short window the upright axis is 16 from here.
fn margin_left(width: Int, height: Int) -> F64 {
  plan = Layout(F64(width), F64(height))
  plan.notes.left * plan.scale
}

test "in a short window the graph falls, above the latest line of notes and the buttons"
    with Luck = KnownLuck {} {
  set_time_limit(480s)
  (width, height) = each((740, 280), (640, 256), (568, 232), (320, 230))
  tab = open_page(Device(width, height)).tab
  finish_trial(tab)
  left = margin_left(width, height)
  (early, late) = (band_rows(tab, left + 18.0), band_rows(tab, (left + F64(width)) / 2.0))
  (some(top), some(bottom)) = (early.first(), early.last()) else panic("the graph is flat")

  // The top line and the level axis each cover up to two of the 24 pixels.
  expect bottom - top + 1.0 >= 20.0 and late.first() is some(later_top) and later_top > top + 4.0
  expect [top, bottom].map(y => bus_painted_at(tab, left + 18.0, y)) == [6, 2]

  // The first of the little buses is the lowest thing in the graph.
  graph_foot = rows_with(tab, field, left + 3.0, seen => seen.a > 0).last() else panic("no key")
  for _ in 0..6 {
    wait(1s)
    ink = [2.0, 5.0, 8.0].flat_map(x => rows_with(tab, css("#notes"), left + x, seen => seen.a > 0))
    expect not ink.is_empty() and ink.all(y => y > graph_foot)
    expect colors_above_buttons(tab, 0.0).all(seen => seen.a == 0)
  }

  window = tab.bounding_box(css("main"))
  expect tab.bounding_boxes(css(".controls button")).count(box => lies_within(box, window)) == 4
  expect not tab.overflows_horizontally(css(".controls button"))
}

test "a window that's too short for the graph has none, and enlarging it shows the whole trial"
    with Luck = KnownLuck {} {
  set_time_limit(240s)
  (width, height) = each((455, 208), (640, 156))
  tab = open_page(Device(width, height)).tab
  wait(10s)
  expect band_rows(tab, margin_left(width, height) + 18.0).is_empty()
  tab.resize(1366, 768)
  wait(250ms)

  // The graph's origin is now at (1056, 235). It has 14 pixels to a second, and 8.5 to a square.
  expect is_on_trial(tab, 1) and bus_painted_at(tab, 1060.0, 72.0) == 6
  expect List.filled_by(10, second => band_rows(tab, 1060.0 + 14.0 * F64(second)).size > 40)
    == List.filled(10, true)
}
