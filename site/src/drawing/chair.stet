// Puts a chair's shapes in the order that they're painted, from the farthest to the nearest.
import ../rules/finish { Finish }
import ../rules/frame { Frame }
import ../rules/panels { buttoning }
import ./arms
import ./body
import ./cushions
import ./shape { Build, Shape, Side }
import ./skirt { Edge }
import ./timber

pub fn shapes_of(frame: Frame, finish: Finish) -> List<Shape> {
  build = Build(frame)
  var shapes: List<Shape> = [body.outside_back(build), body.back_facing(build, :far)]
  shapes += skirts(build, finish, [:rear, :far])
  shapes += timber.legs(build)
  shapes += skirts(build, finish, [:front, :near])
  shapes.push(body.inside_back(build, buttoning(frame, finish)))
  if finish.back == :buttoned { shapes.push(body.buttons(build, buttoning(frame, finish))) }
  shapes += side_of(frame, :far)
  shapes.extend([body.seat(build), body.front_border(build)])
  if finish.cushions != :tight { shapes += cushions.on_seat(build) }
  if finish.cushions == :seat_and_back { shapes += cushions.against_back(build) }
  shapes.push(body.back_facing(build, :near))
  shapes + side_of(frame, :near)
}

fn side_of(frame: Frame, side: Side) -> List<Shape> {
  build = Build(frame)
  if not frame.has_arms() { return [body.side_border(build, side)] }
  arm: List<Shape> = [
    arms.outside_arm(build, side),
    arms.inside_arm(build, side),
    arms.arm_scroll(build, side),
  ]
  if frame.has_wings() { arm + arms.wing(build, side) } else { arm }
}

fn skirts(build: Build, finish: Finish, edges: [Edge]) -> List<Shape> {
  if finish.skirt == :bare { [] } else { edges.map(edge => skirt.panel(build, finish.skirt, edge)) }
}
