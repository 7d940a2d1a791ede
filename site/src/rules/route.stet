// The buses and the stops together. Nothing here draws one bus toward another: they are all given
// the same stride, and they bunch only because picking people up takes time.
import ./convoy { Convoy, Stride }
import ./stop { Crowd, Stop, Traffic }

pub type Route { pub readonly convoy: Convoy, pub readonly stops: List<Stop> = [] }

pub fn Route.new(front: Int) -> Route { Route { convoy: Convoy(front) } }

// A crowd always gathers ahead of the leader, so the leader is the one to find it.
pub fn Route.open_stop(edit self, place: Int, crowd: Crowd) {
  require place > @convoy.front()

  @stops.push(Stop(place, crowd))
}

// Whether this bus has pulled up where someone is waiting. The leader is bus 0.
pub fn Route.is_grazing(self, bus: Int) -> Bool {
  @stops.any(stop => stop.place == @convoy.noses[bus] and not stop.is_empty())
}

pub fn Route.is_any_grazing(self) -> Bool {
  @stops.any(stop => @convoy.noses.has(stop.place) and not stop.is_empty())
}

// Whether nobody is waiting from the last bus to `ahead` in front of the first.
pub spec fn is_empty_stretch(route: Route, ahead: Int) -> Bool {
  every stop in route.stops {
    stop.is_empty() or not (route.convoy.noses[5] <= stop.place <= route.convoy.noses[0] + ahead)
  }
}

pub fn Route.tick(edit self, stride: Stride) {
  // On an empty stretch every bus goes the whole stride, so the gaps hold steady.
  claim if is_empty_stretch(old self, stride) {
    every bus in 0..6 { @convoy.noses[bus] == old @convoy.noses[bus] + stride }
  }

  // A bus loses ground only where someone was waiting, or against the bumper of the bus ahead.
  claim every bus in 0..6 {
    @convoy.noses[bus] == old @convoy.noses[bus] + stride
      or (any stop in old @stops { stop.place == @convoy.noses[bus] and not stop.is_empty() })
      or (bus > 0 and @convoy.gap(bus) == 0)
  }

  // No bus drives past someone who is waiting for it.
  claim every stop in old @stops {
    every bus in 0..6 {
      stop.is_empty() or stop.place < old @convoy.noses[bus] or @convoy.noses[bus] <= stop.place
    }
  }

  halts = @stops.filter(stop => not stop.is_empty()).map(stop => stop.place)
  noses_before = @convoy.noses
  @convoy.drive(stride, halts)
  for edit stop in @stops { stop.tick(traffic_at(stop.place, noses_before, @convoy)) }
  rear = @convoy.rear()
  @stops.retain(stop => stop.place >= rear)
}

// The tick in which a bus arrives is spent driving, so boarding begins with the next.
fn traffic_at(place: Int, noses_before: [Int], buses: Convoy) -> Traffic {
  if noses_before.has(place) { :pulled_up } else if buses.covers(place) { :passing } else { :clear }
}

// Shuffles the buses toward neat intervals. The stops that they stood among are rubbed out, or a
// bus that backed past one would be picking up the last trial's latecomers.
pub fn Route.spread(edit self, step: Stride) {
  @convoy.spread(step)
  @stops.retain(stop => not stop.is_grazed)
}
