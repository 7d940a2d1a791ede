// Tells a click from the other things that a pressed pointer does. A finger has to stay down to
// lead the creature or to hold still, and lifting it afterward mustn't scatter the buses.
import ./geometry { Point, distance }

// These are in screen pixels and milliseconds.
const slack = 12.0
const brief = 350.0

pub data Press {
  pointer: Int,
  is_mouse: Bool,
  start: Point,
  began_ms: F64,
  has_strayed: Bool = false,
  // Whether another finger has been on the page at the same time.
  is_pinch: Bool = false,
}

pub fn Press.move(edit self, to: Point) {
  if distance(@start, to) > slack { @has_strayed = true }
}

// A mouse is often clicked on the move, or slowly.
pub fn Press.is_click(self, ended_ms: F64) -> Bool {
  if @is_pinch { return false }
  is_brief = ended_ms - @began_ms <= brief
  if @is_mouse { is_brief or not @has_strayed } else { is_brief and not @has_strayed }
}
