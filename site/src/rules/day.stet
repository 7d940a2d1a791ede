// The day of a trial, which decides how many people come to the stops, and nothing else about them.
import json { Json }
import random { Rng }
import ./stop { Crowd }

pub table Day | title: Str {
  weekday     | "Weekday"
  market      | "Market day"
  sunday      | "Sunday"
}

pub Day is Json

pub table Day.next(self) -> Day {
  :weekday => :market
  :market  => :sunday
  :sunday  => :weekday
}

// How big the next stop's crowd will grow, or none if nobody comes.
pub fn Day.crowd(self, edit rng: Rng) -> Crowd? {
  claim match self {
    :weekday => result is some(size) and 3 <= size <= 5
    :market => result is some(size) and 6 <= size <= 8
    :sunday => result is none
  }

  match self {
    :weekday => 3 + rng.below(3)
    :market => 6 + rng.below(3)
    :sunday => none
  }
}

// The room that's needed along the road for the day's longest queue, in page units.
pub fn Day.queue_room(self) -> F64 {
  if self == :market { 108.0 } else { 60.0 }
}
