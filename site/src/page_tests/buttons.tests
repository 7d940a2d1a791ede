// The four buttons at the foot of the margin.
import test_tabs { becomes_true, css }
import ../layout { Layout }
import ./helpers/markup { gaps, is_on_trial, neat }
import ./helpers/opening { Device, open_page }
import ./helpers/steps { Hand, open_and_let_graze, press_button }

with test_tabs

test "the day button steps through the days, by mouse, finger or keyboard" {
  set_time_limit(120s)
  tab = open_and_let_graze()
  hand = each(Hand.all)
  for (from, to) in [("Weekday", "Market day"), ("Market day", "Sunday"), ("Sunday", "Weekday")] {
    press_button(tab, from, hand)
    expect is_on_trial(tab, 2, day: to)
  }

  expect becomes_true(1s, () => gaps(tab) == neat)
}

test "all four buttons are whole, below the margin's writing, and stay put as their labels change" {
  set_time_limit(120s)
  (width, height) = each((1366, 768), (390, 800), (800, 360), (320, 568), (500, 480))
  tab = open_page(Device(width, height)).tab
  plan = Layout(F64(width), F64(height))
  graph = plan.graph else panic("there's no graph")
  buttons = tab.bounding_boxes(css(".controls button"))
  expect buttons.size == 4
  for box in buttons {
    expect box.x >= (if plan.is_wide() { plan.field.right * plan.scale } else { 0.0 })
    expect box.y >= max(plan.notes.bottom, graph.bottom) * plan.scale
    expect box.x + box.width <= F64(width) and box.y + box.height <= F64(height)
    expect min(box.width, box.height) >= 44.0 and buttons.count(other => other.overlaps(box)) == 1
  }

  for label in ["Sound: off", "Weekday", "Market day"] {
    tab.press_in(label, "enter")
    expect tab.bounding_boxes(css(".controls button")) == buttons
    expect not tab.overflows_horizontally(css(".controls button"))
  }
}
