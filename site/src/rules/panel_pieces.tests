// Tests of which panels are joined and centered, and where.
import ./finish { Finish }
import ./jobs { DrawnJob, chair_at, job_of }
import ./plan { Plan, plan_for }

fn widths_of(plan: Plan, number: Int) -> List<Int> {
  plan.sections_of(number, 0).map(cut => cut.piece.width)
}

test "running the cloth sideways saves the seams on a wide back" {
  expect widths_of(plan_for(job_of(:settee, :linen)), 1) == [115, 1370, 115]
  expect widths_of(plan_for(job_of(:settee, :linen, Finish { run: :sideways })), 1) == [1600]
}

test "whichever way fits joins a wide back where that saves cloth" {
  plan = plan_for(job_of(:settee, :linen, Finish { run: :either }))
  expect widths_of(plan, 1) == [115, 1370, 115]
}

test "a panel that's barely too wide doesn't get slivers at its sides" {
  var job = job_of(:settee, :linen)
  job.cloth.width = 1620
  expect widths_of(plan_for(job), 1) == [80, 1440, 80]
}

test "a joined panel gets no slivers on a cloth that's only two repeats wide" {
  var job = job_of(:settee, :damask, Finish { cushions: :seat })
  (job.cloth.width, job.cloth.repeat_across) = each((1400, 685), (1429, 699))
  expect widths_of(plan_for(job), 9) == [80, 1240, 80]
}

test "a joined panel has its stripe in the very middle" {
  // The front border is 140 cm wide, and its middle piece takes 13 repeats of 9.5 cm.
  expect plan_for(job_of(:settee, :ticking)).sections_of(5, 0)[0].piece.motif?.right == 700
}

test "an arm that's narrower than the cloth is joined at the back, if its motif leaves no room" {
  // The inside arms are cut 71 cm wide, and 40.5 cm of that is behind the motif.
  var job = job_of(:wing, :tulip, Finish { motif: :everywhere })
  job.cloth.width = 810
  expect widths_of(plan_for(job), 6) == [680]

  job.cloth.width = 808
  plan = plan_for(job)
  expect widths_of(plan, 6) == [600, 80]
  expect plan.sections_of(6, 1).map(cut => cut.piece.width) == [80, 600]
}

test "in a cloth with no pattern, an arm's joins are set evenly" {
  var job = job_of(:club, :linen)
  (job.cloth.width, job.measured) = (750, chair_at(:club, [1000; 6]))
  expect plan_for(job).sections_of(6, each(0, 1)).map(cut => cut.piece.width) == [90, 720, 90]
}

test "on any narrow patterned cloth, the arms can be cut, and are centered" (drawn: DrawnJob) {
  var job = DrawnJob { ..drawn, frame: :wing, chairs: 1 }.job()
  job.cloth = Cloth { ..job.cloth, pattern: :upright, width: 750 + job.cloth.width % 300 }
  (job.finish.run, job.finish.motif) = (:upright, :everywhere)
  plan = plan_for(job)
  for (number, twin, is_front_left) in [(6, 0, true), (6, 1, false), (7, 0, false), (7, 1, true)] {
    cuts = plan.sections_of(number, twin)
    motif = if is_front_left {
      cuts[0].area.near + 15 + job.chair().depth / 2
    } else {
      cuts[cuts.size - 1].area.far - 15 - job.chair().depth / 2
    }

    expect (motif - job.cloth.width / 2) % job.cloth.repeat_across == 0
  }
}

test "the pattern runs on across a join" {
  cuts = plan_for(job_of(:settee, :tulip)).sections_of(1, 0)
  expect cuts.map(cut => cut.piece.width) == [275, 1050, 275]
  for i in 1..cuts.size {
    (left, right) = (cuts[i - 1].area, cuts[i].area)
    expect ((left.far - 15) - (right.near + 15)) % 350 == 0
    expect (left.start - right.start) % 420 == 0
  }
}

test "on any patterned cloth, each piece matches the one that's listed next" (drawn: DrawnJob) {
  // A settee's box-pleated skirt is wider than any cloth, so there are always joins.
  var job = DrawnJob { ..drawn, frame: :settee }.job()
  (job.finish.run, job.finish.skirt) = (:upright, :box_pleat)
  if job.cloth.pattern == :plain { job.cloth.pattern = :upright }

  plan = plan_for(job)
  var joins_seen = 0
  for panel in plan.panels {
    for which in 0..panel.count * job.chairs {
      cuts = plan.sections_of(panel.number, which % panel.count, chair: which / panel.count)
      for i in 1..cuts.size {
        (left, right) = (cuts[i - 1].area, cuts[i].area)
        expect ((left.far - 15) - (right.near + 15)) % job.cloth.repeat_across == 0
        expect job.cloth.pattern == :stripe
          or (left.start - right.start) % job.cloth.repeat_along == 0
        joins_seen += 1
      }
    }
  }

  expect joins_seen >= 4 and joins_seen == plan.own.joins()
}

fn centered(finish: Finish) -> List<Int> {
  cuts = plan_for(job_of(:slipper, :tulip, finish)).own.cuts
  cuts.filter(cut => cut.piece.motif is not none).map(cut => cut.piece.number).sorted()
}

test "centering on back and seat puts a motif on the back and whatever is sat on" {
  expect centered(Finish {}) == []
  expect centered(Finish { motif: :centered }) == [1, 4]
  expect centered(Finish { motif: :centered, cushions: :seat_and_back }) == [1, 7, 7, 9, 9]
  expect centered(Finish { motif: :everywhere, piping: :bias }) == [1, 2, 3, 3, 4, 5, 6, 6]
}
