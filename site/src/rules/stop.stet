// A place by the road where passengers gather, and are picked up one at a time.

// There are 60 ticks in a second.
pub const boarding_ticks = 12
const arrival_ticks = 16
const latecomers = 2

pub type Crowd = Int where 2 <= it <= 8

// Passengers are numbered from 0, in the order that they come to their stop.
pub data Passenger { number: Int, ticks_waited: Int = 0 }

// What the buses are doing at a stop.
pub type Traffic = clear | passing | pulled_up

pub type Stop {
  pub readonly place: Int,
  pub readonly waiting: List<Passenger>,
  // Whether the first bus has finished here.
  pub readonly is_grazed: Bool = false,
  // How long the first in the queue has spent getting on.
  pub readonly ticks_boarding: Int = 0,
  ticks_clear: Int = 0,
  still_to_come: Int,
  next_number: Int,
}
  // The next bus finds fewer: a crowd is at least two, and latecomers wait one at a time.
  claim if @is_grazed { @waiting.size <= 1 }
  claim if @waiting.is_empty() { @is_grazed }
  claim 0 <= @ticks_boarding < boarding_ticks

// The first two of the crowd are there at once, and the rest come if the buses give them time.
pub fn Stop.new(place: Int, crowd: Crowd) -> Stop {
  claim result.place == place and result.waiting.size == 2

  waiting: List<Passenger> = [Passenger { number: 0 }, Passenger { number: 1 }]
  Stop { place, waiting, still_to_come: crowd - 2, next_number: 2 }
}

pub fn Stop.is_empty(self) -> Bool { @waiting.is_empty() }

pub fn Stop.expects_more(self) -> Bool { @still_to_come > 0 }

// Whether the first in the queue needs only one more tick to get on.
pub fn Stop.is_nearly_aboard(self) -> Bool {
  not @is_empty() and @ticks_boarding == boarding_ticks - 1
}

pub spec fn ticks_to_serve(stop: Stop) -> Int {
  stop.waiting.size * boarding_ticks - stop.ticks_boarding
}

pub fn Stop.tick(edit self, traffic: Traffic) {
  claim @place == old @place

  // A bus stands for the same time for each passenger that it finds.
  claim if traffic == :pulled_up and not old @is_empty() {
    ticks_to_serve(self) == ticks_to_serve(old self) - 1
  }

  // Nobody leaves except by bus.
  claim if traffic != :pulled_up { @waiting.size >= old @waiting.size }
  claim @is_grazed == (old @is_grazed or (@is_empty() and not old @is_empty()))

  for edit passenger in @waiting { passenger.ticks_waited += 1 }
  @ticks_clear = if traffic == :clear { @ticks_clear + 1 } else { 0 }
  if traffic == :pulled_up { @board() }
  if @ticks_clear >= arrival_ticks { @gather() }
}

fn Stop.board(edit self) {
  if @is_empty() { return }
  @ticks_boarding += 1
  if @ticks_boarding < boarding_ticks { return }
  @ticks_boarding = 0
  @waiting.remove(0)
  if @waiting.is_empty() and not @is_grazed {
    @is_grazed = true
    @still_to_come = latecomers
  }
}

fn Stop.gather(edit self) {
  @ticks_clear = 0
  if @still_to_come == 0 or (@is_grazed and not @is_empty()) { return }
  @waiting.push(Passenger { number: @next_number })
  @next_number += 1
  @still_to_come -= 1
}
