// The keyboard: Space spaces the buses out, and the arrows carry the sign.
import ./arrows { Arrow, Arrows }
import ./geometry { Point }
import ./session

var held_arrows = Arrows()

pub fn down(event: KeyEvent) {
  if session.is_sheet_open or event.ctrl or event.alt or event.meta { return }
  if event.key == " " {
    event.prevent_default()
    if not event.repeat { session.space_out() }
  } else if Arrow.for_key(event.key) is some(arrow) {
    event.prevent_default()
    @held_arrows.press(arrow)
  }
}

pub fn up(event: KeyEvent) {
  if Arrow.for_key(event.key) is some(arrow) { let_go(arrow) }
}

pub fn tick() {
  if @held_arrows.tick() is some(step) { carry_sign(step) }
}

// Lifting a key that's down now will do nothing.
pub fn forget_held() { @held_arrows = Arrows() }

fn let_go(arrow: Arrow) {
  if @held_arrows.release(arrow) is some(step) { carry_sign(step) }
}

fn carry_sign(step: Point) { session.move_sign(session.study.creature.trail.sign + step) }

// What's let go in another window is never reported.
task let_go_on_leaving {
  loop {
    await Window.wait_for(["blur"])
    for arrow in Arrow.all { let_go(arrow) }
  }
}
