// The observer's writing: the heading, the instructions and the notes.
import test_tabs { BrowserTab, TestColor, css, wait }
import ../draw/heading
import ../luck { Luck }
import ./helpers/markup { gaps, notes }
import ./helpers/opening { Device, open_page, unscaled }
import ./helpers/pixels { colors_above_buttons }
import ./helpers/steps { open_and_let_graze }
import ./helpers/twin { KnownLuck }

with test_tabs

const pen_green = TestColor { r: 53, g: 102, b: 89, a: 255 }

test "a screen reader is given the same heading and instructions as are on the paper" {
  set_time_limit(120s)
  expect open_page(unscaled).tab.texts(css("section > h1, h1 ~ p:not(#gaps)"))
    == [heading.title, heading.description, heading.method.join(" ")]
}

// Whether there's ink or pencil on a short stretch of the paper, going right from this point.
fn has_writing(tab: BrowserTab, x: Int, y: Int) -> Bool {
  List.filled_by(16, i => tab.color_at(css("#paper"), F64(x + i), F64(y))).any(seen => seen.r < 170)
}

test "in a small window, the heading and the instructions stay out of the margin" {
  set_time_limit(120s)
  tab = open_page(unscaled).tab
  tab.resize(500, 480)
  wait(500ms)

  // The margin begins 250 pixels across.
  for y in [41, 428] {
    expect has_writing(tab, 20, y) and not has_writing(tab, 255, y)
  }
}

fn has_red_ink(tab: BrowserTab) -> Bool {
  for y in 270..600 by 2 {
    seen = tab.color_at(css("#notes"), 839.0, F64(y))
    if seen.a > 100 and seen.r > 180 and seen.g < 70 { return true }
  }

  false
}

test "the finding is written in red once every gap has closed, and not before" {
  set_time_limit(240s)
  tab = open_and_let_graze()
  finding = "Trial one. They have found each other."
  expect not has_red_ink(tab)
  for _ in 0..160 {
    if gaps(tab) == "0, 0, 0, 0, 0" { break }
    expect not notes(tab).has(finding)
    wait(250ms)
  }

  wait(3s)
  expect notes(tab).has(finding) and has_red_ink(tab)
}

test "the pen writes at the foot of the margin without going behind the buttons"
    with Luck = KnownLuck {} {
  set_time_limit(240s)
  (width, height, two_lines_up) = each((1366, 768, 61.0), (390, 800, 44.0))
  tab = open_page(Device(width, height)).tab
  while notes(tab).size < 5 { wait(1s) }
  var sightings = 0
  for _ in 0..80 {
    wait(250ms)
    expect colors_above_buttons(tab, 0.0).all(seen => seen.a == 0)
    if colors_above_buttons(tab, two_lines_up).has(pen_green) { sightings += 1 }
  }

  expect sightings >= 3
}
