import ../rules/cloth { Sample }
import ../rules/finish { Cushions, Finish }
import ../rules/frame { Frame }
import ../rules/job { Job }
import ../rules/jobs { DrawnJob, chair_at, made_sound }
import ../rules/measurements { Chair }
import ./chair { exploded }

test "every leader line ends where its own panel is on top" {
  frame = each(Frame.all)
  finish = Finish { cushions: each(Cushions.all), skirt: :kick_pleat }
  listed = panels.panels_for(Job { frame, finish, cloth: Sample.linen.cloth(1000) })
  shapes = exploded(Chair.typical(frame), finish)
  patches = patches_of(shapes)
  seen = balloons_for(listed, shapes, 60.0).map(it => (it.number, part_seen_at(it.target, patches)))
  expect seen == listed.map(panel => (panel.number, some(panel.part)))
}

fn expect_clear_numbers(job: Job) {
  (listed, shapes) = (panels.panels_for(job), exploded(job.chair(), job.finish))
  radius = balloon_radius(bounds_of(shapes.flat_map(shape => shape.pulled_out(shape.points()))))
  (numbers, patches) = (balloons_for(listed, shapes, radius), patches_of(shapes))
  for i, number in numbers {
    expect numbers[..i].all(other => other.center.distance_to(number.center) > 2.0 * radius)
    expect listed[i].part.is_trimming() or part_seen_at(number.target, patches) == listed[i].part
  }
}

test "no panel's number covers another, or points to another panel, at any mix of the limits" {
  set_time_limit(120s)
  frame = each(Frame.all)
  finish = each(
    Finish { cushions: :seat, back: :buttoned, skirt: :kick_pleat },
    Finish { cushions: :seat_and_back, skirt: :box_pleat, piping: :bias },
  )

  for mix in 0..64 {
    measured = chair_at(frame, List.filled_by(6, i => 1000 * ((mix >> i) & 1)))
    expect_clear_numbers(made_sound(Job {
      frame,
      cloth: Sample.linen.cloth(1000),
      finish,
      measured,
    }))
  }
}

test "no panel's number covers another, or points to another panel, on any chair" (
  drawn: DrawnJob,
) {
  set_time_limit(120s)
  expect_clear_numbers(made_sound(drawn.job()))
}

test "the panels' numbers stay clear where a button is right beside the inside back's dot" {
  finish = Finish { back: :buttoned, skirt: :box_pleat }
  measured = chair_at(:slipper, [75, 0, 0, 0, 0, 0])
  expect_clear_numbers(Job { frame: :slipper, cloth: Sample.linen.cloth(1000), finish, measured })
}
