// The page's state, the input that changes it, and the clock that moves it on.
import ./geometry { Point, point }
import ./layout { Layout }
import ./luck { Luck }
import ./press { Press }
import ./study { Study }

const tick_ms = 1000.0 / 60.0

// A hidden tab gets no frames, so a long gap between two counts as this much.
const longest_frame_ms = 260.0

// How far the arrow keys carry the sign in one tick.
const key_stride = 4.0

pub var plan = window_layout()
pub var today = new_study()

// Where the sign can't follow the pointer, the ordinary cursor has to show.
pub var is_sign_at_pointer = false

var pressed: Press? = none
var held_arrows = Set<Text>()

fn window_layout() -> Layout {
  (width, height) = Window.size()
  Layout(F64(width), F64(height))
}

fn new_study() -> Study {
  prefers_calm = Window.matches_media("(prefers-reduced-motion: reduce)")
  Study(window_layout().field, Luck.seed(), is_demonstrating: not prefers_calm)
}

task follow_window {
  loop {
    await Window.wait_for(["resize"])
    @plan = window_layout()
    @today.resize(@plan.field)
  }
}

// The rules move in whole ticks, so they behave alike on screens of every rate.
task keep_time {
  var last_frame = await Window.next_frame(), owed_ms = 0.0
  loop {
    now = await Window.next_frame()
    owed_ms += min(now - last_frame, longest_frame_ms)
    last_frame = now
    while owed_ms > tick_ms / 2.0 {
      follow_arrows()
      @today.tick()
      owed_ms -= tick_ms
    }
  }
}

pub fn space_out() { @today.space_out() }

pub fn pointer_down(event: PointerEvent) {
  if event.button != 0 or is_second_pointer(event) { return }
  if not @plan.field.has(@plan.from_screen(event.x, event.y)) { return }
  @pressed = Press {
    pointer: event.id,
    is_mouse: not event.touch and not event.pen,
    start: point(event.x, event.y),
    began_ms: event.time_stamp,
  }

  pointer_move(event)
}

// A pointer in the margin is reading the notes, and leaves the sign where it is.
pub fn pointer_move(event: PointerEvent) {
  if is_second_pointer(event) { return }
  if edit @pressed is some(held) { held.move(point(event.x, event.y)) }
  spot = @plan.from_screen(event.x, event.y)
  if @plan.field.has(spot) { @today.move_sign(spot) }
  @is_sign_at_pointer = @today.creature.trail.sign == spot
}

pub fn pointer_up(event: PointerEvent) {
  if is_second_pointer(event) { return }
  if @pressed is some(held) and held.is_click(event.time_stamp) { space_out() }
  @pressed = none
}

pub fn pointer_cancel(event: PointerEvent) {
  if not is_second_pointer(event) { @pressed = none }
}

fn is_second_pointer(event: PointerEvent) -> Bool {
  @pressed is some(held) and held.pointer != event.id
}

table arrow_direction(key: Str) -> Point? {
  "ArrowLeft"  => point(-1, 0)
  "ArrowRight" => point(1, 0)
  "ArrowUp"    => point(0, -1)
  "ArrowDown"  => point(0, 1)
  else         => none
}

pub fn key_down(event: KeyEvent) {
  if event.ctrl or event.alt or event.meta { return }
  if event.key == " " {
    event.prevent_default()
    if not event.repeat { space_out() }
  } else if arrow_direction(event.key) is not none {
    event.prevent_default()
    @held_arrows.add(event.key)
  }
}

pub fn key_up(event: KeyEvent) { @held_arrows.swap_remove(event.key) }

fn follow_arrows() {
  if @held_arrows.is_empty() { return }
  var heading = point(0, 0)
  for key in @held_arrows { heading += arrow_direction(key) else continue }
  @today.move_sign(@today.creature.trail.sign + heading.normalize_or_zero() * key_stride)
}

// What's let go in another window is never reported.
task let_go_on_leaving {
  loop {
    await Window.wait_for(["blur"])
    @held_arrows = Set<Text>()
    @pressed = none
  }
}
