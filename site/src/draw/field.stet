// Everything that happens in the field, drawn from back to front.
import browser
import ../gait { Pose }
import ../geometry { Point }
import ../study { Study }
import ./breath
import ./bus
import ./ink { Pen }
import ./marks
import ./passengers { Person }
import ./sign

type Figure = bus(Pose) | person(Person) | sign(Point)

// What's lower on the page is nearer the reader, and so is a bus that has climbed on another.
fn nearness(figure: Figure) -> F64 {
  match figure {
    :bus(pose) => pose.center.y + 4.0 * pose.climb
    :person(who) => who.feet.y
    :sign(foot) => foot.y
  }
}

pub fn draw(pen: Pen, today: Study) {
  animal = today.creature
  poses = today.poses()
  for smudge in today.smudges { marks.draw_smudge(pen, smudge) }
  marks.draw_tire_prints(pen, animal)
  sign.draw_trail(pen, animal)
  for pose in poses { bus.draw_shadow(pen, pose) }

  var figures = poses.map(pose => Figure.bus(pose))
  for who in passengers.people(animal) { figures.push(:person(who)) }
  figures.push(:sign(animal.trail.sign))
  figures.sort_with((a, b) => nearness(a) < nearness(b))
  for figure in figures {
    match figure {
      :bus(pose) => bus.draw(pen, pose, today.seconds())
      :person(who) => passengers.draw(pen, who, today.seconds())
      :sign(foot) => sign.draw(pen, foot)
    }
  }

  breath.draw(pen, poses, animal.trail.sign, animal.ticks_resting())
}
