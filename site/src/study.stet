// Everything on the page that changes with time, as one plain value.
import ./gait { Gait, Pose }
import ./geometry { Area, Point }
import ./rules/creature { Creature }
import ./smudges { Smudge }

pub type Study {
  pub readonly creature: Creature,
  pub readonly ticks: Int = 0,
  pub readonly smudges: List<Smudge> = [],
  gait: Gait = Gait(),
}

pub fn Study.new(field: Area, seed: Int) -> Study { Study { creature: Creature(field, seed) } }

pub fn Study.seconds(self) -> F64 { F64(@ticks) / 60.0 }

pub fn Study.poses(self) -> List<Pose> { @gait.poses(@creature) }

pub fn Study.move_sign(edit self, to: Point) { @creature.move_sign(to) }

pub fn Study.resize(edit self, field: Area) { @creature.resize(field) }

pub fn Study.space_out(edit self) { @creature.space_out() }

pub fn Study.tick(edit self) {
  @ticks += 1
  @creature.tick()
  @gait.tick(@creature)
  smudges.tick(edit @smudges, @creature)
}
