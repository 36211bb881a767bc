import ../rules/cloth { Cloth, Sample }
import ../rules/finish { Finish, Run }
import ../rules/frame { Frame }
import ../rules/job { Job }
import ../rules/jobs { DrawnJob, made_sound }
import ../rules/plan { plan_for }
import ./chair { assembled }

test "a centered panel is drawn with a rosette in its middle, even if it's turned or joined" {
  finish = Finish { motif: :everywhere, run: each(Run.all), cushions: :seat }
  planned = plan_for(Job {
    frame: each(Frame.club, Frame.settee),
    cloth: Sample.rosette.cloth(9000),
    finish,
  })

  for panel in planned.panels {
    // The cushion raises the middle of what shows by half its height.
    drape = drape_of(planned, panel, panel.count - 1)
    rise = if panel.part is :inside_back | :inside_arm { 55.0 } else { 0.0 }
    var middle = copy drape.middle
    if drape.heading == :upright { middle.y -= rise } else { middle.x += rise }
    expect (middle.x % 200.0, middle.y % 200.0) == (100.0, 100.0)
  }
}

// The middle of what can be seen of an inside back, an arm or a wing, and the facet that it's found
// from. On the inside back and arms, that's the one that rises from the seat.
fn middle_on_the_chair(shape: Shape, job: Job) -> (Facet, Vector)? {
  part = try shape.part
  facet = try shape.facets.first_where(
    it => shape.facets.size == 1 or it.corners.any(corner => corner.y == 0.0)
  )
  (chair, foot) = (job.chair(), facet.corners[facet.corners.size - 1])
  cushion = if job.finish.cushions == :tight { 0 } else { 110 }
  side = bounds_of(facet.corners.map(it => Spot(it.z, it.y)))
  (
    facet,
    match part {
      :inside_back => facet.down.times(-F64(chair.back + cushion) / 2.0)
      :inside_arm => Vector(foot.x, F64(chair.arm + cushion) / 2.0, F64(chair.depth) / 2.0)
      :outside_arm => Vector(foot.x, side.center().y, F64(chair.depth) / 2.0)
      :inside_wing | :outside_wing => Vector(foot.x, side.center().y, side.right - 145.0)
      else => return none
    },
  )
}

fn is_on_a_repeat(offset: F64, repeat: Int) -> Bool {
  (offset - (offset / F64(repeat)).round() * F64(repeat)).abs() <= 1.0
}

test "any chair's back, arms and wings are drawn with a motif in the middle of what shows" (
  drawn: DrawnJob,
) {
  set_time_limit(120s)
  cloth = Cloth { ..drawn.cloth, pattern: :all_over, has_nap: false }
  finish = Finish { ..drawn.finish, motif: :everywhere, back: :smooth }
  job = made_sound(Job { ..drawn.job(), cloth, finish, chairs: 1 })
  planned = plan_for(job)
  for shape in assembled(job.chair(), job.finish) {
    (facet, middle) = middle_on_the_chair(shape, job) else continue
    panel = planned.panels.first_where(it => shape.part == it.part) else panic("it's listed")
    drape = drape_of(planned, panel, shape.twin)
    spot = drape.outline_on_roll(Facet { ..facet, corners: [middle] })[0]
    expect is_on_a_repeat(spot.x - F64(cloth.width / 2), cloth.repeat_across)
    expect is_on_a_repeat(spot.y - F64(cloth.repeat_along / 2), cloth.repeat_along)
  }
}
