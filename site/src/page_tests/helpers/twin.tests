// A twin is a study that's run beside the page, with the same luck, to show what it should draw.
// A test that has one says `with Luck = KnownLuck {}`.
import test_tabs { wait }
import ../../draw/passengers { Person }
import ../../geometry { Point, distance, point }
import ../../luck { Luck }
import ../../study { Study }
import ./markup { field }
import ./opening { OpenPage }

pub const known_seed = 1

pub data KnownLuck {}

pub KnownLuck is Luck {
  fn seed(self) -> Int { known_seed }
}

pub fn new_twin(page: OpenPage) -> Study { Study(page.device.field, known_seed) }

pub fn pass_a_frame(edit twin: Study) {
  wait(250ms)
  for _ in 0..15 { twin.tick() }
}

// Moves both the pointer and the twin's sign to a spot that's in screen pixels.
pub fn put_sign(page: OpenPage, edit twin: Study, spot: Point) {
  page.tab.point_at(field, spot.x, spot.y)
  twin.move_sign(spot / page.device.scale)
}

// Whether no bus or sign is near enough to hide someone's head.
pub fn is_in_the_open(twin: Study, who: Person) -> Bool {
  head = who.feet - point(0, 22)
  twin.poses().all(pose => distance(pose.at(0, 0, 12), head) > 42.0)
    and distance(twin.creature.trail.sign - point(0, 30), head) > 36.0
}
