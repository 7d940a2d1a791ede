// The arrow keys, which carry the sign for as long as they're held, and at least one square.
import ./geometry { Point, point, square_side }

// How far they carry it in one tick.
const key_stride = 4.0

pub table Arrow | key_name: Str | way: Point {
  left          | "ArrowLeft"   | point(-1, 0)
  right         | "ArrowRight"  | point(1, 0)
  up            | "ArrowUp"     | point(0, -1)
  down          | "ArrowDown"   | point(0, 1)
}

pub fn Arrow.for_key(name: Str) -> Arrow? { Arrow.all.first_where(arrow => arrow.key_name == name) }

// `held` has how far each key has carried the sign its own way, since it was pressed.
pub type Arrows { held: Map<Arrow, F64> = Map() }

pub fn Arrows.new() -> Arrows { Arrows {} }

pub fn Arrows.press(edit self, arrow: Arrow) {
  if not @held.has(arrow) { @held[arrow] = 0.0 }
}

// Returns how far to move the sign, if at all.
pub fn Arrows.tick(edit self) -> Point? {
  if @held.is_empty() { return none }
  var heading = point(0, 0)
  for arrow, _ in @held { heading += arrow.way }
  step = heading.normalize_or_zero() * key_stride
  for arrow, edit carried in @held { carried += step.dot(arrow.way) }
  step
}

// Returns the rest of the square, if the press was too brief to cover one.
pub fn Arrows.release(edit self, arrow: Arrow) -> Point? {
  carried = try @held.swap_remove(arrow)
  if carried < square_side { arrow.way * (square_side - carried) } else { none }
}
