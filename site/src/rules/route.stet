// The buses and the stops together. Nothing here draws one bus toward another: they are all given
// the same stride, and they bunch only because picking people up takes time.
import ./convoy { Convoy, Stride, bus_count, bus_length, is_nose_to_tail }
import ./stop { Crowd, Stop, Traffic, ticks_to_serve }

pub type Route { pub readonly convoy: Convoy, pub readonly stops: List<Stop> = [] }
  // Nobody is left behind: whoever is waiting has a bus still to come.
  claim every stop in @stops { stop.is_empty() or stop.place >= @convoy.noses[5] }
  // Nobody turns up beside a bus that's already pulling away.
  claim every stop in @stops {
    stop.is_empty() or every nose in @convoy.noses { not (nose - bus_length <= stop.place < nose) }
  }
  // The leader finds a crowd at every stop, and those behind it find one passenger at most.
  claim every stop in @stops {
    if stop.place > @convoy.noses[0] { stop.waiting.size >= 2 }
  }
  claim every stop in @stops {
    if stop.place < @convoy.noses[0] { stop.is_grazed and stop.waiting.size <= 1 }
  }

pub fn Route.new(front: Int) -> Route { Route { convoy: Convoy(front) } }

// A crowd always gathers ahead of the leader, so the leader is the one to find it.
pub fn Route.open_stop(edit self, place: Int, crowd: Crowd) {
  require place > @convoy.front()

  @stops.push(Stop(place, crowd))
}

pub fn Route.rub_out_stops(edit self) { @stops.clear() }

// Whether this bus has pulled up where someone is waiting. The leader is bus 0.
pub fn Route.is_grazing(self, bus: Int) -> Bool {
  @stops.any(stop => stop.place == @convoy.noses[bus] and not stop.is_empty())
}

pub fn Route.is_any_grazing(self) -> Bool {
  @stops.any(stop => @convoy.noses.has(stop.place) and not stop.is_empty())
}

// For each bus, how many passengers will finish getting on it in the next tick.
pub fn Route.nearly_aboard(self) -> List<Int> {
  List.filled_by(bus_count, bus => nearly_aboard_at(@stops, @convoy.noses[bus]))
}

fn nearly_aboard_at(stops: [Stop], place: Int) -> Int {
  stops.count(stop => stop.place == place and stop.is_nearly_aboard())
}

pub spec fn waiting_at(stops: [Stop], place: Int) -> Int {
  stops.sum(stop => if stop.place == place { stop.waiting.size } else { 0 })
}

// How much shorter the queue has become at the place where this bus was standing.
pub spec fn taken_aboard(before: Route, after: Route, bus: Int) -> Int {
  door = before.convoy.noses[bus]
  waiting_at(before.stops, door) - waiting_at(after.stops, door)
}

// Whether those who were nearly aboard each bus, and no others, have left the queue at its door.
pub spec fn boards_as_foreseen(before: Route, after: Route) -> Bool {
  every bus in 0..6 {
    taken_aboard(before, after, bus) == nearly_aboard_at(before.stops, before.convoy.noses[bus])
  }
}

// Whether nobody is waiting from the last bus to `ahead` in front of the first.
pub spec fn is_empty_stretch(route: Route, ahead: Int) -> Bool {
  every stop in route.stops {
    stop.is_empty() or not (route.convoy.noses[5] <= stop.place <= route.convoy.noses[0] + ahead)
  }
}

// Whether no bus has backed up or hurried, and one has lost ground only where someone was waiting,
// or against the bumper of the bus ahead.
pub spec fn only_passengers_delay(before: Route, after: Route, stride: Int) -> Bool {
  every bus in 0..6 {
    (from, to) = (before.convoy.noses[bus], after.convoy.noses[bus])
    is_held_up = (any stop in before.stops { stop.place == to and not stop.is_empty() })
      or (bus > 0 and to + bus_length == after.convoy.noses[bus - 1])
    to == from + stride or (is_held_up and from <= to < from + stride)
  }
}

// Whether no bus has driven past someone who was waiting for it.
pub spec fn nobody_is_passed(before: Route, after: Route) -> Bool {
  every stop in before.stops {
    every bus in 0..6 {
      stop.is_empty() or not (before.convoy.noses[bus] <= stop.place < after.convoy.noses[bus])
    }
  }
}

// Whether a queue has done one tick's boarding if it had a bus, and otherwise has lost nobody.
spec fn is_served(stop: Stop, before: Route, after: Route) -> Bool {
  any same in after.stops {
    same.place == stop.place
      and if before.convoy.noses.has(stop.place) {
        ticks_to_serve(same) == ticks_to_serve(stop) - 1
      } else {
        same.waiting.size >= stop.waiting.size
      }
  }
}

pub spec fn all_leave_by_bus(before: Route, after: Route) -> Bool {
  every stop in before.stops { stop.is_empty() or is_served(stop, before, after) }
}

// The same, leaving out the latecomers.
pub spec fn crowds_leave_by_bus(before: Route, after: Route) -> Bool {
  every stop in before.stops { stop.is_grazed or is_served(stop, before, after) }
}

pub fn Route.tick(edit self, stride: Stride) {
  // On an empty stretch every bus goes the whole stride, so the gaps hold steady.
  claim if is_empty_stretch(old self, stride) {
    every bus in 0..6 { @convoy.noses[bus] == old @convoy.noses[bus] + stride }
  }

  claim only_passengers_delay(old self, self, stride)
  claim nobody_is_passed(old self, self)
  claim all_leave_by_bus(old self, self)
  claim boards_as_foreseen(old self, self)
  claim @stops.size <= old @stops.size

  // Once they have found each other, no passenger can part them.
  claim if is_nose_to_tail(old @convoy) { is_nose_to_tail(@convoy) }

  halts = @stops.filter(stop => not stop.is_empty()).map(stop => stop.place)
  noses_before = @convoy.noses
  @convoy.drive(stride, halts)
  for at, edit stop in @stops {
    invariant every i in 0..at { is_tended(old @stops[i], @stops[i], noses_before, @convoy) }

    stop.tick(traffic_at(stop.place, noses_before, @convoy))
  }

  // A queue at a door loses just whoever was nearly aboard, and only empty stops are forgotten.
  spec tended = @stops
  prove every bus in 0..6 {
    waiting_at(old @stops, noses_before[bus]) - waiting_at(tended, noses_before[bus])
      == nearly_aboard_at(old @stops, noses_before[bus])
  } by {
    queues_shorten(old @stops, tended, noses_before[bus])
  }

  rear = @convoy.rear()
  @stops.retain(stop => stop.place >= rear)
  prove every bus in 0..6 {
    waiting_at(@stops, noses_before[bus]) == waiting_at(tended, noses_before[bus])
  } by {
    forgetting_loses_nobody(tended, rear, noses_before[bus])
  }
}

proof fn queues_shorten(before: [Stop], after: [Stop], door: Int) {
  require after.size == before.size
  require every i in 0..before.size {
    after[i].place == before[i].place
      and if before[i].place == door {
        after[i].waiting.size
          == before[i].waiting.size - (if before[i].is_nearly_aboard() { 1 } else { 0 })
      }
  }

  claim waiting_at(before, door) - waiting_at(after, door) == nearly_aboard_at(before, door)

  if before.size > 0 { queues_shorten(before[1..], after[1..], door) }
}

proof fn forgetting_loses_nobody(stops: [Stop], rear: Int, door: Int) {
  require every stop in stops { stop.place >= rear or stop.is_empty() }
  claim waiting_at(stops.filter(stop => stop.place >= rear), door) == waiting_at(stops, door)

  if stops.size > 0 { forgetting_loses_nobody(stops[1..], rear, door) }
}

// What a tick does to one stop, given where the buses were and where they now are.
spec fn is_tended(before: Stop, after: Stop, noses_before: [Int], buses: Convoy) -> Bool {
  after.place == before.place
    and (after.is_grazed or not before.is_grazed)
    and if noses_before.has(before.place) {
      if before.is_empty() {
        after.is_empty()
      } else {
        ticks_to_serve(after) == ticks_to_serve(before) - 1
      }
    } else if any nose in buses.noses { nose - bus_length <= before.place <= nose } {
      after.waiting.size == before.waiting.size
    } else {
      after.waiting.size >= before.waiting.size
    }
}

// The tick in which a bus arrives is spent driving, so boarding begins with the next.
fn traffic_at(place: Int, noses_before: [Int], buses: Convoy) -> Traffic {
  if noses_before.has(place) { :pulled_up } else if buses.covers(place) { :passing } else { :clear }
}

// Shuffles the buses toward neat intervals. The stops that they stood among are rubbed out, or a
// bus that backed past one would be picking up the last trial's latecomers.
pub fn Route.spread(edit self, step: Stride) {
  // Only latecomers are rubbed out, and never a crowd that the leader has yet to finish.
  claim crowds_leave_by_bus(old self, self)
  claim @stops.size <= old @stops.size

  @convoy.spread(step)
  @stops.retain(stop => not stop.is_grazed)

  // Only the leader can have reached a stop that's left.
  front = @convoy.front()
  for edit stop in @stops {
    stop.tick(if stop.place == front { :pulled_up } else { :clear })
  }
}
