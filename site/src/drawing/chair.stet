// Puts a chair's shapes in the order that they're painted, from the farthest to the nearest.
import ../rules/finish { Finish }
import ../rules/measurements { Chair }
import ../rules/panels { buttoning }
import ../rules/piece { Hand }
import ./arms
import ./body
import ./cushions
import ./shape { Build, Shape }
import ./skirt { Edge }
import ./space { Vector }
import ./timber

pub fn assembled(chair: Chair, finish: Finish) -> List<Shape> {
  build = Build(chair)
  var shapes = behind(build, finish) + timber.legs(build) + skirts(build, finish, [:front, :right])
  shapes += back(chair, finish) + [flank(chair, :left)] + arm(chair, :left)
  shapes += [body.seat(build), body.front_border(build)] + loose_cushions(build, finish)
  shapes + [body.back_facing(build, :right), flank(chair, :right)] + arm(chair, :right)
}

pub fn exploded(chair: Chair, finish: Finish) -> List<Shape> {
  build = Build(chair)
  var shapes = behind(build, finish) + [flank(chair, :left)] + arm(chair, :left)
  shapes += timber.legs(build) + timber.side_frame(build, :left, chair.frame.has_wings())
  shapes += timber.cross_rails(build) + back(chair, finish) + [body.seat(build)]
  shapes += timber.side_frame(build, :right, chair.frame.has_wings())
  shapes += skirts(build, finish, [:front, :right])
  shapes += [body.front_border(build), body.back_facing(build, :right)]
  shapes += arm(chair, :right) + [flank(chair, :right)] + loose_cushions(build, finish)
  if finish.piping != :unpiped { shapes.push(coil_of_piping(build)) }

  // A large chair's panels are pulled further, so that they still come clear of one another.
  spread = max(1.0, bulk(chair) / bulk(Chair.typical(chair.frame)))
  for edit shape in shapes { shape.pull = shape.pull.times(spread) }
  shapes
}

fn bulk(chair: Chair) -> F64 {
  F64(chair.width + chair.depth + chair.back + chair.border + chair.leg)
}

fn behind(build: Build, finish: Finish) -> List<Shape> {
  skirts(build, finish, [:rear, :left]) + [body.outside_back(build), body.back_facing(build, :left)]
}

fn back(chair: Chair, finish: Finish) -> List<Shape> {
  (build, buttons) = (Build(chair), buttoning(chair, finish))
  cover = body.inside_back(build, buttons)
  if finish.back == :buttoned { [cover, body.buttons(build, buttons)] } else { [cover] }
}

// The panel that covers a side rail.
fn flank(chair: Chair, hand: Hand) -> Shape {
  build = Build(chair)
  if chair.frame.has_arms() { arms.outside_arm(build, hand) } else { body.side_border(build, hand) }
}

fn arm(chair: Chair, hand: Hand) -> List<Shape> {
  if not chair.frame.has_arms() { return [] }
  build = Build(chair)
  shapes: List<Shape> = [arms.inside_arm(build, hand), arms.arm_scroll(build, hand)]
  if chair.frame.has_wings() { shapes + arms.wing(build, hand) } else { shapes }
}

fn loose_cushions(build: Build, finish: Finish) -> List<Shape> {
  match finish.cushions {
    :tight => []
    :seat => cushions.on_seat(build)
    :seat_and_back => cushions.on_seat(build) + cushions.against_back(build)
  }
}

fn skirts(build: Build, finish: Finish, edges: [Edge]) -> List<Shape> {
  if finish.skirt == :bare { [] } else { edges.map(edge => skirt.panel(build, finish.skirt, edge)) }
}

// It lies on the floor beside the chair.
fn coil_of_piping(build: Build) -> Shape {
  coil = List.filled_by(70, step => {
    (angle, radius) = (F64(step) * 0.3, 210.0 - 2.5 * F64(step))
    Vector(radius * angle.cos(), build.floor_y, radius * angle.sin())
  })

  Shape { part: :piping, cords: [coil], pull: Vector(build.outer_x + 1200.0, 0.0, 100.0) }
}
