// The latest fright, which is remembered until the creature is ready for another.

// There are 60 ticks in a second.
pub const standing_ticks = 30
const recovery_ticks = standing_ticks + 10 * 60

// The leader is bus 0.
pub type Bus = Int where 0 <= it < 6

pub type Fright {
  // It's none before the first fright, and after one that was cut short.
  pub readonly bus: Bus?,
  // The ticks since it began.
  pub readonly age: Int,
}
  claim @age >= 0

// A creature that has never been frightened is ready to be.
pub fn Fright.new() -> Fright { Fright { bus: none, age: recovery_ticks } }

pub fn Fright.of(bus: Bus) -> Fright { Fright { bus, age: 0 } }

// The bus that's standing stock-still, if any is.
pub fn Fright.standing(self) -> Bus? {
  if @age < standing_ticks { @bus } else { none }
}

pub fn Fright.has_worn_off(self) -> Bool { @age >= recovery_ticks }

// These two are for claims, and have figures of their own so as not to share a slip in the code's.
pub spec fn Fright.is_in_first_half_second(self) -> Bool { @age < half_second() }

pub spec fn Fright.is_ten_seconds_past(self) -> Bool { @age >= half_second() + 10 * 60 }

spec fn half_second() -> Int { 30 }

pub fn Fright.tick(edit self) { @age += 1 }

// The next fright comes no sooner for it.
pub fn Fright.cut_short(self) -> Fright { Fright { bus: none, age: @age } }
