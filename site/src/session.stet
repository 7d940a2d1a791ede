// The page's state, the input that changes it, and the clock that moves it on.
import browser
import ./arrows { Arrow, Arrows }
import ./geometry { Point, point }
import ./layout { Layout }
import ./luck { Luck }
import ./observer/notebook { Notebook }
import ./press { Press }
import ./rules/fright { Fright }
import ./shelf { Shelf }
import ./study { Study }

const tick_ms = 1000.0 / 60.0

// A hidden tab gets no frames, so a long gap between two counts as this much.
const longest_frame_ms = 260.0

pub var plan = window_layout()
pub var shelf = Shelf()
pub var study = new_study(@shelf.known)

// A new notebook's ticks start again from 0, so this tells its drawings from the old one's.
pub var notebooks_begun = 0

// Where the sign can't follow the pointer, the ordinary cursor has to show.
pub var is_sign_at_pointer = false

// While the sheet of results is open, the study is paused. Nothing leads the buses then.
pub var is_sheet_open = false

var pressed: Press? = none
var held_arrows = Arrows()

fn window_layout() -> Layout {
  (width, height) = Window.size()
  Layout(F64(width), F64(height))
}

fn new_study(kept: Notebook, last_fright: Fright = Fright()) -> Study {
  prefers_calm = Window.matches_media("(prefers-reduced-motion: reduce)")
  Study(
    window_layout().field,
    Luck.seed(),
    is_demonstrating: not prefers_calm,
    kept: kept,
    last_fright: last_fright,
  )
}

live notebook = @study.notebook()

// This runs as the page opens too, so the sheet can say from the start if nothing can be saved.
task keep_notebook {
  restart on @notebook

  @shelf.put_back(@notebook)
}

// A tab that's frozen in the background isn't told what the others save.
task watch_other_tabs {
  loop {
    await Window.wait_for(["storage", "visibilitychange"])
    @shelf.look()
  }
}

task follow_window {
  loop {
    await Window.wait_for(["resize"])
    @plan = window_layout()
    @study.resize(@plan.field)
  }
}

// The rules move in whole ticks, so they behave alike on screens of every rate.
task keep_time {
  var last_frame = await Window.next_frame(), owed_ms = 0.0
  loop {
    now = await Window.next_frame()
    if not @is_sheet_open { owed_ms += min(now - last_frame, longest_frame_ms) }
    last_frame = now
    while owed_ms > tick_ms / 2.0 {
      if @held_arrows.tick() is some(step) { carry_sign(step) }
      @study.tick()
      owed_ms -= tick_ms
    }
  }
}

pub fn space_out() { @study.space_out() }

pub fn change_day() { @study.change_day() }

// A key or a finger that's already down is forgotten, so that lifting it does nothing.
pub fn open_sheet() {
  @shelf.look()
  @is_sheet_open = true
  @held_arrows = Arrows()
  @pressed = none
}

pub fn close_sheet() { @is_sheet_open = false }

pub fn begin_new_notebook() {
  @shelf.throw_away()

  // Even a new notebook doesn't allow two frights within ten seconds.
  @study = new_study(Notebook(), last_fright: @study.creature.fright)
  @notebooks_begun += 1
  @is_sign_at_pointer = false
}

pub fn pointer_down(event: PointerEvent) {
  if event.button != 0 or is_second_pointer(event) { return }
  if not @plan.field.has(@plan.from_screen(event.x, event.y)) { return }
  @pressed = Press {
    pointer: event.id,
    is_mouse: not event.touch and not event.pen,
    start: point(event.x, event.y),
    began_ms: event.time_stamp,
  }

  pointer_move(event)
}

// The browser only takes a pinch over once it has moved, so until then a lifted finger would count
// as a tap. Any finger that joins another isn't "primary", wherever the two are.
pub fn notice_pinch(event: PointerEvent) {
  finger = browser.event_of(event.handle)?.as<browser.PointerEvent>() else return
  if not finger.is_primary and edit @pressed is some(held) { held.is_pinch = true }
}

// A pointer in the margin is reading the notes, and leaves the sign where it is.
pub fn pointer_move(event: PointerEvent) {
  if @is_sheet_open or is_second_pointer(event) { return }
  if edit @pressed is some(held) { held.move(point(event.x, event.y)) }
  spot = @plan.from_screen(event.x, event.y)
  if @plan.field.has(spot) { @study.move_sign(spot) }
  @is_sign_at_pointer = @study.creature.trail.sign == spot
}

pub fn pointer_up(event: PointerEvent) {
  if is_second_pointer(event) { return }
  if @pressed is some(held) and held.is_click(event.time_stamp) { space_out() }
  @pressed = none
}

pub fn pointer_cancel(event: PointerEvent) {
  if not is_second_pointer(event) { @pressed = none }
}

fn is_second_pointer(event: PointerEvent) -> Bool {
  @pressed is some(held) and held.pointer != event.id
}

pub fn key_down(event: KeyEvent) {
  if @is_sheet_open or event.ctrl or event.alt or event.meta { return }
  if event.key == " " {
    event.prevent_default()
    if not event.repeat { space_out() }
  } else if Arrow.for_key(event.key) is some(arrow) {
    event.prevent_default()
    @held_arrows.press(arrow)
  }
}

pub fn key_up(event: KeyEvent) {
  if Arrow.for_key(event.key) is some(arrow) { let_go(arrow) }
}

fn let_go(arrow: Arrow) {
  if @held_arrows.release(arrow) is some(step) { carry_sign(step) }
}

fn carry_sign(step: Point) { @study.move_sign(@study.creature.trail.sign + step) }

// What's let go in another window is never reported.
task let_go_on_leaving {
  loop {
    await Window.wait_for(["blur"])
    for arrow in Arrow.all { let_go(arrow) }
    @pressed = none
  }
}
