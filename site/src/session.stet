// The page's state, and the clock that moves it on.
import ./geometry { Point }
import ./layout { Layout }
import ./study { Study }

const tick_ms = 1000.0 / 60.0

// A hidden tab gets no frames, so a long gap between two counts as this much.
const longest_frame_ms = 260.0

pub var plan = window_layout()
pub var today = Study(window_layout().field, Random.below(1_000_000))

fn window_layout() -> Layout {
  (width, height) = Window.size()
  Layout(F64(width), F64(height))
}

task follow_window {
  loop {
    await Window.wait_for(["resize"])
    @plan = window_layout()
    @today.resize(@plan.field)
  }
}

// The rules move in whole ticks, so they behave alike on screens of every rate.
task keep_time {
  var last_frame = await Window.next_frame(), owed_ms = 0.0
  loop {
    now = await Window.next_frame()
    owed_ms += min(now - last_frame, longest_frame_ms)
    last_frame = now
    while owed_ms > tick_ms / 2.0 {
      @today.tick()
      owed_ms -= tick_ms
    }
  }
}

pub fn move_sign(to: Point) { @today.move_sign(to) }

pub fn space_out() { @today.space_out() }
