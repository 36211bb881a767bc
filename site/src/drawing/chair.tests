import ../rules/cloth { Sample }
import ../rules/job { Job }

test "the drawing has a shape for each panel that's cut, and no others" {
  (frame, finish) = (
    each(Frame.all),
    each(Finish {}, Finish { cushions: :seat_and_back, back: :buttoned, skirt: :kick_pleat }),
  )
  drawn = each(assembled(frame, finish), exploded(frame, finish)).filter_map(shape => shape.part)
  listed = panels.panels_for(Job { frame, finish, cloth: Sample.linen.cloth(1000) })
  for panel in listed {
    expect drawn.count(part => part == panel.part) == panel.count
  }

  expect drawn.size == listed.sum(panel => panel.count)
}
