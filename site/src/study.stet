// Everything on the page that changes with time, as one plain value.
import ./gait { Gait, Pose }
import ./geometry { Area, Point }
import ./observer/journal { Journal }
import ./observer/trial { Trial }
import ./rules/creature { Creature }
import ./smudges { Smudge }

pub type Study {
  pub readonly creature: Creature,
  pub readonly trial: Trial = Trial(1),
  pub readonly journal: Journal = Journal(),
  // The observer carries the sign about until a visitor takes it.
  is_demonstrating: Bool,
  pub readonly ticks: Int = 0,
  pub readonly smudges: List<Smudge> = [],
  gait: Gait = Gait(),
}

pub fn Study.new(field: Area, seed: Int, is_demonstrating: Bool = true) -> Study {
  Study { creature: Creature(field, seed), is_demonstrating }
}

pub fn Study.seconds(self) -> F64 { F64(@ticks) / 60.0 }

pub fn Study.gaps(self) -> List<Int> { @creature.route.convoy.gaps() }

pub fn Study.poses(self) -> List<Pose> { @gait.poses(@creature) }

pub fn Study.move_sign(edit self, to: Point) {
  @is_demonstrating = false
  @creature.move_sign(to)
}

pub fn Study.resize(edit self, field: Area) { @creature.resize(field) }

// Begins the next trial, unless this one hasn't yet got anywhere.
pub fn Study.space_out(edit self) {
  if @creature.activity is :spreading or @creature.route.convoy.is_neat() { return }
  @creature.space_out()
  @trial = Trial(@trial.number + 1)
  @journal.begin_trial()
}

pub fn Study.tick(edit self) {
  @ticks += 1
  if @is_demonstrating {
    @creature.move_sign(figure_of_eight(@creature.range(), @seconds()))
  }

  @creature.tick()
  @gait.tick(@creature)
  smudges.tick(edit @smudges, @creature)
  @observe()
}

fn Study.observe(edit self) {
  was_over = @trial.is_over()

  // The stopwatch only runs while the creature is on its way somewhere.
  if @creature.activity is :following | :curling(_) { @trial.record(@creature.route.convoy) }
  if @trial.is_over() and not was_over { @journal.conclude(@trial.number) }
  @journal.observe(@creature, @poses(), @trial.number)
  @journal.tick()
}

fn figure_of_eight(area: Area, seconds: F64) -> Point {
  angle = seconds * 0.4
  area.at(0.5 + 0.47 * angle.cos(), 0.55 - 0.32 * (2.0 * angle).sin())
}
