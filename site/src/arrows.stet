// The arrow keys, which carry the sign for as long as they're held.
import ./geometry { Point, point }

// How far they carry it in one tick.
const key_stride = 4.0

pub table Arrow | key_name: Str | way: Point {
  left          | "ArrowLeft"   | point(-1, 0)
  right         | "ArrowRight"  | point(1, 0)
  up            | "ArrowUp"     | point(0, -1)
  down          | "ArrowDown"   | point(0, 1)
}

pub fn Arrow.for_key(name: Str) -> Arrow? { Arrow.all.first_where(arrow => arrow.key_name == name) }

pub type Arrows { held: Set<Arrow> = Set() }

pub fn Arrows.new() -> Arrows { Arrows {} }

pub fn Arrows.press(edit self, arrow: Arrow) { @held.add(arrow) }

// These two return how far to move the sign, if at all.
pub fn Arrows.tick(edit self) -> Point? {
  if @held.is_empty() { return none }
  var heading = point(0, 0)
  for arrow in @held { heading += arrow.way }
  heading.normalize_or_zero() * key_stride
}

pub fn Arrows.release(edit self, arrow: Arrow) -> Point? {
  @held.swap_remove(arrow)
  none
}
