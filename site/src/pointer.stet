// A mouse, a finger or a pen on the field: it carries the sign, and a click spaces the buses out.
import browser
import ./geometry { point }
import ./press { Press }
import ./session

// Where the sign can't follow the pointer, the ordinary cursor has to show.
pub var is_holding_sign = false

var pressed: Press? = none

pub fn down(event: PointerEvent) {
  if event.button != 0 or is_second_pointer(event) { return }
  if not session.plan.field.has(session.plan.from_screen(event.x, event.y)) { return }
  @pressed = Press {
    pointer: event.id,
    is_mouse: not event.touch and not event.pen,
    start: point(event.x, event.y),
    began_ms: event.time_stamp,
  }

  move(event)
}

// The browser only takes a pinch over once it has moved, so until then a lifted finger would count
// as a tap. Any finger that joins another isn't "primary", wherever the two are.
pub fn notice_pinch(event: PointerEvent) {
  finger = browser.event_of(event.handle)?.as<browser.PointerEvent>() else return
  if not finger.is_primary and edit @pressed is some(held) { held.is_pinch = true }
}

// A pointer in the margin is reading the notes, and leaves the sign where it is.
pub fn move(event: PointerEvent) {
  if session.is_sheet_open or is_second_pointer(event) { return }
  if edit @pressed is some(held) { held.move(point(event.x, event.y)) }
  spot = session.plan.from_screen(event.x, event.y)
  if session.plan.field.has(spot) { session.move_sign(spot) }
  @is_holding_sign = session.study.creature.trail.sign == spot
}

pub fn up(event: PointerEvent) {
  if is_second_pointer(event) { return }
  if @pressed is some(held) and held.is_click(event.time_stamp) { session.space_out() }
  forget_press()
}

pub fn cancel(event: PointerEvent) {
  if not is_second_pointer(event) { forget_press() }
}

fn is_second_pointer(event: PointerEvent) -> Bool {
  @pressed is some(held) and held.pointer != event.id
}

// Lifting a pointer that's down now will do nothing.
pub fn forget_press() { @pressed = none }

// This is for when the sign has been put somewhere else.
pub fn let_go_of_sign() { @is_holding_sign = false }

// What's let go in another window is never reported.
task let_go_on_leaving {
  loop {
    await Window.wait_for(["blur"])
    forget_press()
  }
}
