// The sign, and the crumbs that it drops for the creature to follow.
import ../geometry { Area, Point, distance }
import ./track { tightest_turn }

const crumb_spacing = 12.0

// A pointer is much quicker than a bus, so a long scribble loses its oldest part.
const most_crumbs = 90

// This is more than the tightest turn, so that the track can't circle a crumb for ever.
const reach = tightest_turn + 6.0

// The creature is shy, and won't head for a sign that's nearer than this.
const shy_distance = 110.0

// The sign is being held still once it has dropped no crumb for this many ticks.
const patience = 45

// After this many, what's left of its trail is no longer worth following.
const cooling_ticks = 120

pub type Trail {
  pub readonly sign: Point,
  // The oldest comes first.
  pub readonly crumbs: List<Point> = [],
  last_crumb: Point,
  ticks_still: Int = 0,
}

pub fn Trail.new(sign: Point) -> Trail { Trail { sign, last_crumb: sign } }

pub fn Trail.is_still(self) -> Bool { @ticks_still >= patience }

pub fn Trail.is_cold(self) -> Bool { @ticks_still >= cooling_ticks }

pub fn Trail.tick(edit self) {
  @ticks_still += 1

  // The sign may have stopped just short of its next crumb, so measure afresh from where it stands.
  if @ticks_still == patience { @last_crumb = @sign }
}

// A tremble of the hand drops no crumb, and so still counts as holding still.
pub fn Trail.move_sign(edit self, to: Point) {
  @sign = to
  while distance(@last_crumb, to) >= crumb_spacing {
    @last_crumb += (to - @last_crumb).normalize_or_zero() * crumb_spacing
    @crumbs.push(@last_crumb)
    @ticks_still = 0
  }

  @crumbs.remove_range(0, max(0, @crumbs.size - most_crumbs))
}

pub fn Trail.keep_within(edit self, area: Area) {
  @move_sign(area.nearest(@sign))
  @crumbs.retain(crumb => area.has(crumb))
}

// Picks up the crumbs that are within reach of `from`, and returns where to head next. It's none
// when the rest of the trail is too near the sign.
pub fn Trail.next_goal(edit self, from: Point) -> Point? {
  reached = @crumbs.find_where(crumb => distance(crumb, from) > reach) else @crumbs.size
  @crumbs.remove_range(0, reached)
  if @is_near_sign(from) and @crumbs.all(crumb => @is_near_sign(crumb)) { return none }
  @crumbs.first() else @sign
}

pub fn Trail.is_near_sign(self, spot: Point) -> Bool { distance(spot, @sign) <= shy_distance }

pub fn Trail.sweep(edit self) { @crumbs.clear() }
