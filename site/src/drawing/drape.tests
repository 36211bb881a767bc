import ../rules/cloth { Sample }
import ../rules/finish { Finish, Run }
import ../rules/frame { Frame }
import ../rules/job { Job }
import ../rules/plan { plan_for }

test "a centered panel is drawn with a rosette in its middle, even if it's turned or joined" {
  finish = Finish { motif: :everywhere, run: each(Run.all), cushions: :seat }
  planned = plan_for(Job {
    frame: each(Frame.club, Frame.settee),
    cloth: Sample.rosette.cloth(9000),
    finish,
  })

  for panel in planned.panels {
    middle = drape_of(planned, panel, panel.count - 1).middle
    expect (middle.x % 200.0, middle.y % 200.0) == (100.0, 100.0)
  }
}
