// Which bus the visitor has put the sign on.
import ./gait { Pose }
import ./geometry { Point }

// A sign that's moved again within this many ticks is still on the move.
const moving_ticks = 2

// One move of the sign. `bus` is the one that its foot came down on.
pub data Landing { from: Point, bus: Int?, tick: Int }

// Where two buses overlap, it's the one that's drawn on top.
pub fn bus_at(poses: [Pose], spot: Point) -> Int? {
  poses.filter(pose => pose.covers(spot)).sorted_by(pose => pose.nearness()).last()?.bus
}

// The bus that the sign was moved onto, from a spot that wasn't on it.
//
// The sign and the buses move in turns, so when they meet head on, the step that closes the gap is
// as likely to be the bus's. A sign that's on the move is therefore judged from a step further back
// too, which does nothing for one that the bus is overtaking.
pub fn Landing.bus_reached(self, poses: [Pose], earlier: Landing?) -> Int? {
  is_from_elsewhere = bus_at(poses, @from) != @bus
  was_coming = earlier is some(last)
    and last.tick >= @tick - moving_ticks
    and last.bus != @bus
    and bus_at(poses, last.from) != @bus
  if is_from_elsewhere or was_coming { @bus } else { none }
}
