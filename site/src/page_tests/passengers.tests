// How the passengers are drawn.
import test_tabs
import ../draw/passengers { Person }
import ../geometry { Point, distance, point }
import ../luck { Luck }
import ../observer/trial { in_squares }
import ./helpers/markup { gaps }
import ./helpers/opening { OpenPage, laptop, open_page, unscaled }
import ./helpers/pixels { has_head, opacity_at }
import ./helpers/twin { KnownLuck, is_in_the_open, new_twin, pass_a_frame }

with test_tabs

// A neighbor's string or arm could cross one of these spots, but not all four.
fn has_legs(page: OpenPage, who: Person) -> Bool {
  [point(-2.6, -0.5), point(-1.4, -4.5), point(1.4, -4.5), point(2.6, -0.5)].all(
    spot => opacity_at(page, who.feet + spot) > 40
  )
}

fn is_head_covered(page: OpenPage, who: Person) -> Bool {
  [20.0, 22.0, 24.0].any(height => opacity_at(page, who.feet - point(0, height)) == 255)
}

// Someone whose face is behind a neighbor's balloon or umbrella is known by their legs.
fn is_sketched(page: OpenPage, who: Person) -> Bool {
  has_head(page, who) or (is_head_covered(page, who) and has_legs(page, who))
}

test "passengers are drawn where they wait, and are gone once they have been picked up"
    with Luck = KnownLuck {} {
  set_time_limit(120s)
  page = open_page(unscaled)
  var twin = new_twin(page), seen = Map<Int, Person>(), faces_hidden = 0
  for _ in 0..40 {
    pass_a_frame(edit twin)
    expect gaps(page.tab) == twin.gaps().map(in_squares).join(", ")
    waiting = passengers.people(twin.creature)
    for who in waiting {
      if who.arrival < 1.0 or who.boarding > 0.0 or not is_in_the_open(twin, who) { continue }
      expect is_sketched(page, who)
      if not has_head(page, who) { faces_hidden += 1 }
      seen[who.seed] = who
    }
  }

  waiting = passengers.people(twin.creature)
  picked_up = seen.values().filter(
    who => waiting.all(other => distance(other.feet, who.feet) > 20.0) and is_in_the_open(twin, who)
  )
  expect picked_up.size >= 5
    and not picked_up.any(who => has_head(page, who) or has_legs(page, who))
  expect faces_hidden > 0
}

test "on Market day, queues of up to eight stand in the field, and everyone in them is painted"
    with Luck = KnownLuck {} {
  set_time_limit(240s)
  page = open_page(unscaled)
  var twin = new_twin(page), longest = 0
  page.tab.click("Weekday")
  twin.change_day()
  for _ in 0..60 {
    pass_a_frame(edit twin)
    expect gaps(page.tab) == twin.gaps().map(in_squares).join(", ")
    for stop in twin.creature.route.stops { longest = max(longest, stop.waiting.size) }
    for who in passengers.people(twin.creature) {
      expect twin.creature.field.has(who.feet)
      if who.arrival < 1.0 or who.boarding > 0.0 or not is_in_the_open(twin, who) { continue }
      expect is_sketched(page, who)
    }
  }

  expect longest == 8
}

test "halfway to the door, a passenger is up in the air" with Luck = KnownLuck {} {
  set_time_limit(120s)
  page = open_page(laptop)
  var twin = new_twin(page), waited_at = Map<Int, Point>(), hops = 0
  for _ in 0..80 {
    pass_a_frame(edit twin)
    for who in passengers.people(twin.creature).filter(who => who.arrival == 1.0) {
      if who.boarding == 0.0 { waited_at[who.seed] = who.feet }

      // A frame seldom falls on the very tick, so the ones either side will do.
      if not who.boarding.is_near(0.5, 0.1) { continue }
      curb = waited_at.get(who.seed) else continue
      doors = twin.poses().flat_map(pose => [pose.ground(0, -11), pose.ground(0, 11)])
      expect doors.any(door => distance(who.feet, curb.mix(door, who.boarding)) < 4.0)

      // By now the head is 18 units above the feet, and the hop adds 13.
      expect has_head(page, who, height: 31.0)
      hops += 1
    }
  }

  expect hops >= 3
}
