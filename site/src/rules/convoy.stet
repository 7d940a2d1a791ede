// The six buses, as places along one line. This file knows nothing of the line's shape.
//
// A place is a whole number, so that a gap which should hold steady holds exactly.

// The side of one square of the paper.
pub const square = 2000

pub const bus_count = 6
pub const bus_length = 3 * square
pub const neat_gap = 4 * square

// How far a bus moves in one tick.
pub type Stride = Int where it >= 0

// `noses` has the place of each bus's front bumper, beginning with the leader's.
pub type Convoy { pub readonly noses: List<Int> }
  // There are always six.
  claim @noses.size == 6
  // No bus ever overtakes, or even runs into the one ahead.
  claim every bus in 1..6 { @noses[bus] + bus_length <= @noses[bus - 1] }

pub fn Convoy.new(front: Int) -> Convoy {
  claim result.front() == front and result.is_neat()

  Convoy { noses: List.filled_by(bus_count, bus => front - bus * (bus_length + neat_gap)) }
}

pub fn Convoy.front(self) -> Int { @noses[0] }

// The place of the last bus's rear bumper.
pub fn Convoy.rear(self) -> Int { @noses[bus_count - 1] - bus_length }

pub fn Convoy.length(self) -> Int { @front() - @rear() }

// The clear road in front of a bus, which can't be the leader.
pub fn Convoy.gap(self, bus: Int) -> Int { @noses[bus - 1] - bus_length - @noses[bus] }

pub fn Convoy.gaps(self) -> List<Int> {
  claim are_gaps_of(result, self)

  [@gap(1), @gap(2), @gap(3), @gap(4), @gap(5)]
}

// These three are for claims, and go by the buses' places so as not to share a slip in `gap`.
pub spec fn are_gaps_of(gaps: [Int], buses: Convoy) -> Bool {
  gaps.size == 5 and every i in 0..5 { buses.noses[i + 1] + gaps[i] + bus_length == buses.noses[i] }
}

pub spec fn is_four_squares_apart(buses: Convoy) -> Bool {
  every bus in 1..6 {
    buses.noses[bus] + bus_length + 4 * square == buses.noses[bus - 1]
  }
}

pub spec fn is_nose_to_tail(buses: Convoy) -> Bool {
  every bus in 1..6 { buses.noses[bus] + bus_length == buses.noses[bus - 1] }
}

pub fn Convoy.is_neat(self) -> Bool {
  claim result == is_four_squares_apart(self)

  @gaps().all(gap => gap == neat_gap)
}

pub fn Convoy.is_together(self) -> Bool {
  claim result == is_nose_to_tail(self)

  @gaps().all(gap => gap == 0)
}

// How far the worst of the gaps is from the neat one.
pub fn Convoy.unevenness(self) -> Int {
  var worst = 0
  for bus in 1..bus_count { worst = max(worst, (@gap(bus) - neat_gap).abs()) }
  worst
}

// Whether some part of a bus is at this place.
pub fn Convoy.covers(self, place: Int) -> Bool {
  @noses.any(nose => nose - bus_length <= place <= nose)
}

// Moves every bus by the same stride. `halts` are the places where someone is waiting.
pub fn Convoy.drive(edit self, stride: Stride, halts: [Int]) {
  // No bus backs up, and none hurries to catch another.
  claim every bus in 0..6 { old @noses[bus] <= @noses[bus] <= old @noses[bus] + stride }

  // A bus loses ground only at a halt, or against the bumper of the bus ahead.
  claim every bus in 0..6 {
    @noses[bus] == old @noses[bus] + stride
      or halts.has(@noses[bus])
      or (bus > 0 and @gap(bus) == 0)
  }

  // No bus drives past a halt.
  claim every bus in 0..6 {
    every halt in halts { halt < old @noses[bus] or @noses[bus] <= halt }
  }

  var moved = List<Int>()
  for nose in @noses {
    reach = next_halt(nose, nose + stride, halts)
    moved.push(if moved.last() is some(ahead) { min(reach, ahead - bus_length) } else { reach })
  }

  @noses = moved
}

// The first halt on the way from one place to another, or else the end of the way.
fn next_halt(from: Int, to: Int, halts: [Int]) -> Int {
  require from <= to
  claim from <= result <= to and (result == to or halts.has(result))
  claim every halt in halts { halt < from or result <= halt }

  halts.filter(halt => from <= halt <= to).min() else to
}

// Brings each gap a step nearer to the neat one. The leader stands, and the others shuffle.
pub fn Convoy.spread(edit self, step: Stride) {
  claim @front() == old @front()
  claim every bus in 1..6 {
    (@gap(bus) - neat_gap).abs() == max(0, (old @gap(bus) - neat_gap).abs() - step)
  }

  var moved: List<Int> = [@front()]
  for bus in 1..bus_count {
    gap = neat_gap.clamp(@gap(bus) - step, @gap(bus) + step)
    moved.push(moved[bus - 1] - bus_length - gap)
  }

  @noses = moved
}
