// Everything that happens in the field, drawn from back to front.
import browser
import ../gait { Pose }
import ../geometry { Point }
import ../rules/creature { Creature }
import ./bus
import ./ink { Pen }
import ./sign

type Figure = bus(Pose) | sign(Point)

// What's lower on the page is nearer the reader.
fn nearness(figure: Figure) -> F64 {
  match figure {
    :bus(pose) => pose.center.y
    :sign(foot) => foot.y
  }
}

pub fn draw(pen: Pen, animal: Creature) {
  poses = gait.poses(animal)
  sign.draw_crumbs(pen, animal.trail.crumbs)
  for pose in poses { bus.draw_shadow(pen, pose) }

  var figures = poses.map(pose => Figure.bus(pose))
  figures.push(:sign(animal.trail.sign))
  figures.sort_with((a, b) => nearness(a) < nearness(b))
  for figure in figures {
    match figure {
      :bus(pose) => bus.draw(pen, pose)
      :sign(foot) => sign.draw(pen, foot)
    }
  }
}
