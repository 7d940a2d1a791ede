// Reads what's drawn on the canvases.
import test_tabs { BrowserTab, TestColor }
import ../../geometry { Point }
import ./markup { field }

pub const sign_red = TestColor { r: 191, g: 59, b: 47, a: 255 }

// This looks for the sign's red disc, in the unscaled window.
pub fn is_sign_at(tab: BrowserTab, x: F64, y: F64) -> Bool {
  tab.color_at(field, x, y - 58.0) == sign_red
}

// The pole is only a few pixels wide, so this is more exact than `is_sign_at`.
pub fn has_pole_at(tab: BrowserTab, foot: Point) -> Bool {
  tab.color_at(field, foot.x, foot.y - 10.0).a == 255
}
