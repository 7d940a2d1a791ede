// A make-believe visitor, for the tests of the study.
import random { Rng }
import ./geometry { Area, Point }
import ./rules/helpers { laptop }
import ./study { Study }

pub const small_field = Area { left: 0, top: 0, right: 810, bottom: 660 }

// The middle of a bus's picture.
pub fn middle_of(study: Study, bus: Int) -> Point { study.poses()[bus].at(0, 0, 12) }

// Carries the sign to a new spot every one to three seconds, unless it's holding still.
pub data Visitor { rng: Rng, ticks_to_move: Int = 0, is_holding_still: Bool = false }

pub fn new_visitor(seed: Int) -> Visitor { Visitor { rng: random.new(seed) } }

pub fn Visitor.tick(edit self, edit study: Study) {
  if @is_holding_still {
    // It will move the sign as soon as it goes back to leading.
    @ticks_to_move = 0
  } else {
    if @ticks_to_move == 0 {
      study.move_sign(study.creature.field.at(@rng.float(), @rng.float()))
      @ticks_to_move = 60 + @rng.below(121)
    }

    @ticks_to_move -= 1
  }

  study.tick()
}

pub fn Visitor.finish_trial(edit self, edit study: Study) {
  while not study.trial.is_over() { @tick(edit study) }
}

// What a visitor may do. A test narrows this with `where`, to the deeds that its rule is about.
pub type Deed =
  | move(across: u8, down: u8)
  | poke(bus: u8)
  | click
  | change_day
  | resize(is_small: Bool)
  | lead(time: u8)
  | hold_still(time: u8)

// Returns how long the deed goes on. The test chooses how many ticks that is, and watches each.
pub fn Visitor.begin(edit self, edit study: Study, deed: Deed) -> Int {
  @is_holding_still = deed is :hold_still(_)
  match deed {
    :move(across, down) =>
      study.move_sign(study.creature.field.at(F64(across) / 255.0, F64(down) / 255.0))
    :poke(bus) => study.move_sign(middle_of(study, Int(bus) % 6))
    :click => study.space_out()
    :change_day => study.change_day()
    :resize(is_small) => study.resize(if is_small { small_field } else { laptop.field })
    :lead(time) | :hold_still(time) => return time
  }

  0
}
