// Everything that happens in the field, drawn from back to front.
import browser
import ../gait { Pose }
import ../geometry { Point }
import ../rules/creature { Creature }
import ../study { Study }
import ./breath
import ./bus
import ./ink { Pen }
import ./marks
import ./passengers { Person }
import ./sign

type Figure = bus(Pose) | person(Person) | sign(Point)

// What's lower on the page is nearer the reader.
fn nearness(figure: Figure) -> F64 {
  match figure {
    :bus(pose) => pose.nearness()
    :person(who) => who.feet.y
    :sign(foot) => foot.y
  }
}

fn back_to_front(animal: Creature, poses: [Pose]) -> List<Figure> {
  // No bus is left out, and nor is anyone who could be holding one up.
  claim result.count(figure => figure is :bus(_)) == poses.size
  claim result.count(figure => figure is :person(_))
    == animal.route.stops.sum(halt => halt.waiting.size)

  var figures = List<Figure>()
  for pose in poses { figures.push(:bus(pose)) }
  for who in passengers.people(animal) { figures.push(:person(who)) }
  figures.push(:sign(animal.trail.sign))
  figures.sort_with((a, b) => nearness(a) < nearness(b))
  figures
}

pub fn draw(pen: Pen, study: Study) {
  animal = study.creature
  poses = study.poses()
  for smudge in study.smudges { marks.draw_smudge(pen, smudge) }
  marks.draw_tire_prints(pen, animal)
  sign.draw_trail(pen, animal)
  for pose in poses { bus.draw_shadow(pen, pose) }
  for figure in back_to_front(animal, poses) {
    match figure {
      :bus(pose) => bus.draw(pen, pose, study.seconds())
      :person(who) => passengers.draw(pen, who, study.seconds())
      :sign(foot) => sign.draw(pen, foot)
    }
  }

  breath.draw(pen, poses, animal.trail.sign, animal.ticks_resting())
}
