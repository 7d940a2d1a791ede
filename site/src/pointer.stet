// A mouse, a finger or a pen on the field: it carries the sign, and a click spaces the buses out.
import browser
import ./geometry { point }
import ./press { Press }
import ./session

// The field's canvas reports the first four. The page reports the last, after any `down`.
pub type Phase = down | move | up | cancel | down_anywhere

// Where the sign can't follow the pointer, the ordinary cursor has to show.
pub var is_holding_sign = false

var pressed: Press? = none

// This alone deals with a second finger, so the functions that it calls only ever see one.
pub fn hear(phase: Phase, event: PointerEvent) {
  is_presser = @pressed is none or @pressed?.pointer == event.id
  match phase {
    // The browser only takes a pinch over once it has moved, so until then a lifted finger would
    // count as a tap.
    :down_anywhere => if joins_another(event) and edit @pressed is some(held) {
      held.is_pinch = true
    }

    // A press belongs to the pointer that began it, and no other is heeded until it's over.
    _ if not is_presser => {}
    :down => begin_press(event)
    :move => carry_sign(event)
    :up => end_press(event)
    :cancel => forget_press()
  }
}

// Any finger that joins another isn't "primary", wherever the two are.
fn joins_another(event: PointerEvent) -> Bool {
  finger = browser.event_of(event.handle)?.as<browser.PointerEvent>() else return false
  not finger.is_primary
}

fn begin_press(event: PointerEvent) {
  if event.button != 0 { return }
  if not session.plan.field.has(session.plan.from_screen(event.x, event.y)) { return }
  @pressed = Press {
    pointer: event.id,
    is_mouse: not event.touch and not event.pen,
    start: point(event.x, event.y),
    began_ms: event.time_stamp,
  }

  carry_sign(event)
}

// A pointer in the margin is reading the notes, and leaves the sign where it is.
fn carry_sign(event: PointerEvent) {
  if session.is_sheet_open { return }
  if edit @pressed is some(held) { held.move(point(event.x, event.y)) }
  spot = session.plan.from_screen(event.x, event.y)
  if session.plan.field.has(spot) { session.move_sign(spot) }
  @is_holding_sign = session.study.creature.trail.sign == spot
}

fn end_press(event: PointerEvent) {
  if @pressed is some(held) and held.is_click(event.time_stamp) { session.space_out() }
  forget_press()
}

// Lifting a pointer that's down now will do nothing.
pub fn forget_press() { @pressed = none }

// This is for when the sign has been put somewhere else.
pub fn let_go_of_sign() { @is_holding_sign = false }

// What's let go in another window is never reported.
task let_go_on_leaving {
  loop {
    await Window.wait_for(["blur"])
    forget_press()
  }
}
