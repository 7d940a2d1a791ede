// The observer's writing: the heading, the instructions and the notes.
import test_tabs { BrowserTab, TestColor, css, wait }
import ../draw/heading
import ../geometry { Point, point }
import ../handwriting
import ../luck { Luck }
import ./helpers/markup { gaps, is_on_trial, notes }
import ./helpers/notebooks { notebook_after, saved_notebook }
import ./helpers/opening { Device, OpenPage, laptop, open_page, unscaled }
import ./helpers/pixels { colors_above_buttons, has_correction }
import ./helpers/steps { finish_trial, open_and_let_graze }
import ./helpers/twin { KnownLuck }

with test_tabs

const pen_green = TestColor { r: 53, g: 102, b: 89, a: 255 }

test "a screen reader is given the same heading and instructions as are on the paper" {
  set_time_limit(120s)
  expect open_page(unscaled).tab.texts(css("section > h1, h1 ~ p:not(#gaps)"))
    == [heading.title, heading.description, heading.method.join(" ")]
}

// Whether there's ink or pencil on a short stretch of the paper, going right from this point.
fn has_writing(tab: BrowserTab, x: Int, y: Int) -> Bool {
  List.filled_by(16, i => tab.color_at(css("#paper"), F64(x + i), F64(y))).any(seen => seen.r < 170)
}

test "in a small window, the heading and the instructions stay out of the margin" {
  set_time_limit(120s)
  tab = open_page(unscaled).tab
  tab.resize(500, 480)
  wait(500ms)

  // The margin begins 250 pixels across.
  for y in [41, 428] {
    expect has_writing(tab, 20, y) and not has_writing(tab, 255, y)
  }
}

fn has_red_ink(tab: BrowserTab) -> Bool {
  for y in 270..600 by 2 {
    seen = tab.color_at(css("#notes"), 839.0, F64(y))
    if seen.a > 100 and seen.r > 180 and seen.g < 70 { return true }
  }

  false
}

test "the finding is written in red once every gap has closed, and not before" {
  set_time_limit(240s)
  tab = open_and_let_graze()
  finding = "Trial one. They have found each other."
  expect not has_red_ink(tab)
  for _ in 0..160 {
    if gaps(tab) == "0, 0, 0, 0, 0" { break }
    expect not notes(tab).has(finding)
    wait(250ms)
  }

  wait(3s)
  expect notes(tab).has(finding) and has_red_ink(tab)
}

test "the pen writes at the foot of the margin without going behind the buttons"
    with Luck = KnownLuck {} {
  set_time_limit(240s)
  (width, height, two_lines_up) = each((1366, 768, 61.0), (390, 800, 44.0))
  tab = open_page(Device(width, height)).tab
  while notes(tab).size < 5 { wait(1s) }
  var sightings = 0
  for _ in 0..80 {
    wait(250ms)
    expect colors_above_buttons(tab, 0.0).all(seen => seen.a == 0)
    if colors_above_buttons(tab, two_lines_up).has(pen_green) { sightings += 1 }
  }

  expect sightings >= 3
}

// Whether a red line runs through a word of the heading, with no break between its letters.
fn is_crossed_out(page: OpenPage, word: Str, start: Point) -> Bool {
  for along in 0..(0.78 * handwriting.width(word)).to_int_clamped() {
    column =
      [2.0, 3.0, 4.0, 5.0, 6.0].map(up => (start + point(F64(along), -up)) * page.device.scale)
    if column.all(spot => page.tab.color_at(css("#notes"), spot.x, spot.y).r <= 150) {
      return false
    }
  }

  true
}

test "at the ninth finding, Friend is crossed out like the words before it, and Mabel follows" {
  set_time_limit(240s)
  page = open_page(laptop, saved: notebook_after(8))
  expect saved_notebook(page.tab).fondness == 8 and is_on_trial(page.tab, 9)
  var words: List<(Text, Point)> = [("Specimen", point(42, 100))], start = point(42, 122)
  for word in ["Creature", "Colleague", "Friend", "Mabel"] {
    words.push((word, start))
    start.x += 0.78 * handwriting.width("{word}  ")
  }

  wait(250ms)
  expect words.map(((word, at)) => is_crossed_out(page, word, at))
    == [true, true, true, false, false]
  expect words[1..].map(((word, at)) => has_correction(page, word, at)) == [true, true, true, false]

  finish_trial(page.tab)
  wait(250ms)
  expect words.map(((word, at)) => is_crossed_out(page, word, at))
    == [true, true, true, true, false]
  expect words[1..].all(((word, at)) => has_correction(page, word, at))
}

test "after trial twelve the findings are numbered in figures, and the fond remarks come round" {
  set_time_limit(240s)
  tab = open_page(laptop, saved: notebook_after(11)).tab
  expect saved_notebook(tab).fondness == 11
  for (opening, afterthought) in [
    ("Trial twelve.", "Well done, Mabel."),
    ("Trial 13.", "I never tire of it."),
    ("Trial 14.", "Conclusion: some things are not late. They are together."),
  ] {
    finish_trial(tab)
    wait(10s)
    written = notes(tab)
    finding = written.find("{opening} They have found each other.") else panic("there's no finding")
    expect written.get(finding + 1) == afterthought
    tab.click("Space them out")
    wait(1s)
  }
}
