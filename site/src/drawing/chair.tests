import ../rules/cloth { Sample }
import ../rules/finish { Cushions }
import ../rules/frame { Frame }
import ../rules/job { Job }
import ../rules/jobs { DrawnJob }

test "the drawing has a shape for each panel that's cut, and no others" {
  (frame, finish) = (
    each(Frame.all),
    each(Finish {}, Finish { cushions: :seat_and_back, back: :buttoned, skirt: :kick_pleat }),
  )
  chair = Chair.typical(frame)
  drawn = each(assembled(chair, finish), exploded(chair, finish)).filter_map(shape => shape.part)
  listed = panels.panels_for(Job { frame, finish, cloth: Sample.linen.cloth(1000) })
  for panel in listed {
    expect drawn.count(part => part == panel.part) == panel.count
  }

  expect drawn.size == listed.sum(panel => panel.count)
}

// Two shapes may each draw the cord that runs between them, so each stretch is counted once.
fn piping_drawn(chair: Chair, finish: Finish) -> F64 {
  var middles = List<Vector>(), length = 0.0
  for cord in assembled(chair, finish).flat_map(shape => shape.cords) {
    for i in 1..cord.size {
      middle = cord[i].plus(cord[i - 1]).times(0.5)
      if middles.any(seen => seen.minus(middle).length() < 0.1) { continue }
      middles.push(middle)
      length += cord[i].minus(cord[i - 1]).length()
    }
  }

  length
}

test "a dining chair's strips of piping reach round all that the drawing shows piped" {
  finish = Finish { piping: :straight }
  strips = panels.panels_for(Job { frame: :dining, finish, cloth: Sample.linen.cloth(1000) })[6]
  expect strips.part == :piping
  expect piping_drawn(Chair.typical(:dining), finish) <= F64(strips.count * strips.height)
}

test "no chair is drawn with more piping than it's measured for" {
  (frame, finish) =
    (each(Frame.all), Finish { piping: :bias, cushions: each(Cushions.all), skirt: :kick_pleat })
  chair = Chair.typical(frame)
  expect piping_drawn(chair, finish) <= F64(panels.piped_length(chair, finish))
}

test "a chair is drawn as wide, as deep and as high as it was measured" (drawn: DrawnJob) {
  chair = drawn.job().chair()
  shapes = assembled(chair, Finish {})
  seat = shapes.filter(shape => shape.part == :seat).flat_map(shape => shape.points())
  expect seat.map(it => (2.0 * it.x.abs(), it.z)).has((F64(chair.width), F64(chair.depth)))

  // The curves are drawn in straight steps, and a leg's foot is cut on a slant.
  heights =
    shapes.flat_map(shape => shape.points()).map(it => it.y).sorted_by(y => y.to_int() else 0)
  expect (heights[heights.size - 1] - F64(chair.back)).abs() < 5.0
  expect (heights[0] + F64(chair.border + chair.leg)).abs() < 5.0
}
