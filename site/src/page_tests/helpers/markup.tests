// Finds the page's elements, and reads their text.
import test_tabs { BoundingBox, BrowserTab, css }

pub const field = css("#field")
pub const sheet = css("dialog.loose-sheet")
pub const neat = "4, 4, 4, 4, 4"
pub const no_trials = "No trials yet. Each goes here when it has a finding."

pub fn gaps(tab: BrowserTab) -> Text { tab.texts(css("#gaps")).join("") }

pub fn is_on_trial(tab: BrowserTab, number: Int, day: Str = "Weekday") -> Bool {
  tab.texts(css("section h2")) == ["Trial {number}, {day}: gaps, in squares"]
}

pub fn notes(tab: BrowserTab) -> List<Text> { tab.texts(css("[role=log] p")) }

pub fn rows(tab: BrowserTab) -> List<Text> { tab.texts(css("tbody tr")) }

pub fn lies_within(inner: BoundingBox, outer: BoundingBox) -> Bool {
  outer.x <= inner.x
    and inner.x + inner.width <= outer.x + outer.width
    and outer.y <= inner.y
    and inner.y + inner.height <= outer.y + outer.height
}
