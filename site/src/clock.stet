// The clock that moves the study on.
import ./keys
import ./session

const tick_ms = 1000.0 / 60.0

// A hidden tab gets no frames, so a long gap between two counts as this much.
const longest_frame_ms = 260.0

// The rules move in whole ticks, so they behave alike on screens of every rate.
task keep_time {
  var last_frame = await Window.next_frame(), owed_ms = 0.0
  loop {
    now = await Window.next_frame()
    if not session.is_sheet_open { owed_ms += min(now - last_frame, longest_frame_ms) }
    last_frame = now
    while owed_ms > tick_ms / 2.0 {
      keys.tick()
      session.tick()
      owed_ms -= tick_ms
    }
  }
}
