import ../rules/cloth { Sample }
import ../rules/finish { Cushions, Finish }
import ../rules/frame { Frame }
import ../rules/job { Job }
import ../rules/measurements { Chair }
import ./chair { exploded }

test "every leader line ends where its own panel is on top" {
  frame = each(Frame.all)
  finish = Finish { cushions: each(Cushions.all), skirt: :kick_pleat }
  listed = panels.panels_for(Job { frame, finish, cloth: Sample.linen.cloth(1000) })
  shapes = exploded(Chair.typical(frame), finish)
  patches = patches_of(shapes)
  seen = balloons_for(listed, shapes, 60.0).map(it => (it.number, part_seen_at(it.target, patches)))
  expect seen == listed.map(panel => (panel.number, some(panel.part)))
}
