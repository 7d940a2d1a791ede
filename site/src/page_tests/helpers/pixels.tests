// Reads what's drawn on the canvases.
import codec
import test_tabs { BrowserTab, TestColor, css }
import ../../draw/passengers { Person }
import ../../gait { Pose }
import ../../geometry { Point, point }
import ../../handwriting
import ./markup { field }
import ./opening { OpenPage }

pub const sign_red = TestColor { r: 191, g: 59, b: 47, a: 255 }
pub const mirror_glass = TestColor { r: 220, g: 236, b: 238, a: 255 }
const paper_white = TestColor { r: 252, g: 247, b: 232, a: 255 }
const bus_colors: List<Text> = ["dc5440", "4f9a68", "86b04f", "3f9488", "b2b548", "5e8f4c"]

// The color of the field's canvas, at a spot that's in page units.
pub fn color_at(page: OpenPage, spot: Point) -> TestColor {
  pixel = spot * page.device.scale
  page.tab.color_at(field, pixel.x, pixel.y)
}

pub fn opacity_at(page: OpenPage, spot: Point) -> Int { color_at(page, spot).a }

// This looks for the sign's red disc, in the unscaled window.
pub fn is_sign_at(tab: BrowserTab, x: F64, y: F64) -> Bool {
  tab.color_at(field, x, y - 58.0) == sign_red
}

// The pole is only a few pixels wide, so this is more exact than `is_sign_at`.
pub fn has_pole_at(tab: BrowserTab, foot: Point) -> Bool {
  tab.color_at(field, foot.x, foot.y - 10.0).a == 255
}

// The number of the bus whose color is at this point. A thin wash is rounded by a shade or two.
pub fn bus_painted_at(tab: BrowserTab, x: F64, y: F64) -> Int? {
  seen = tab.color_at(field, x, y)
  index = try bus_colors.find_where(color => {
    paint = codec.from_hex(color) else panic("that isn't a color")
    [seen.r - paint[0], seen.g - paint[1], seen.b - paint[2]].all(error => error.abs() <= 2)
  })

  index + 1
}

// Whether a bus's color shows on any of its four faces, below the windows.
pub fn is_painted(page: OpenPage, pose: Pose) -> Bool {
  [point(-8.5, 10), point(-8.5, -10), point(29, 0), point(-29, 0)]
    .map(face => pose.at(face.x, face.y, 10) * page.device.scale)
    .any(spot => bus_painted_at(page.tab, spot.x, spot.y) == pose.bus + 1)
}

// Whether a head is drawn at about this height above the feet. People differ a little, and sway.
pub fn has_head(page: OpenPage, who: Person, height: F64 = 22.0) -> Bool {
  [-2.0, 0.0, 2.0].any(more => color_at(page, who.feet - point(0, height + more)) == paper_white)
}

// Whether there's ink at every point of a line of writing on the field's canvas.
pub fn is_written(page: OpenPage, text: Str, start: Point, size: F64) -> Bool {
  handwriting.strokes(text).all(stroke => opacity_at(page, start + stroke[1] * size) > 0)
}

// What's on the notes' canvas, along a line that's this far above the buttons.
pub fn colors_above_buttons(tab: BrowserTab, above: F64) -> List<TestColor> {
  buttons = tab.bounding_box(css(".controls"))
  List.filled_by(
    (buttons.width / 8.0).to_int_clamped(1, 100),
    i => tab.color_at(css("#notes"), buttons.x + 8.0 * F64(i), buttons.y - above),
  )
}

// Whether a correction to the heading is written in red, beginning at this spot.
pub fn has_correction(page: OpenPage, word: Str, start: Point) -> Bool {
  handwriting.strokes(word).all(stroke => {
    spot = (start + stroke[1] * 0.78) * page.device.scale
    page.tab.color_at(css("#notes"), spot.x, spot.y).r > 150
  })
}

// "Creature" goes under the word that it replaces.
pub fn says_creature(page: OpenPage) -> Bool { has_correction(page, "Creature", point(42, 122)) }
