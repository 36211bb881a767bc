import ./cloth { Cloth, Sample, Width }
import ./finish { Finish, Run }
import ./frame { Frame }
import ./jobs { DrawnJob }
import ./oversize { too_tall_panel }

// Every join makes one more piece.
fn length_and_pieces(job: Job, run: Run) -> (Int, Int) {
  layout = plan_for(job.with_run(run)).own
  (layout.length, layout.cuts.size)
}

test "no run is shorter than whichever way fits, or as short in fewer pieces" (drawn: DrawnJob) {
  var job = drawn.job()
  job.cloth.has_nap = false
  if job.cloth.has_direction() { job.cloth.pattern = :all_over }
  for run in [Run.upright, Run.sideways] {
    if too_tall_panel(job.with_run(run)) is not none { continue }
    expect length_and_pieces(job, :either) <= length_and_pieces(job, run)
  }
}

// The length and the number of pieces up the roll, sideways, and whichever way fits.
fn in_linen(frame: Frame, finish: Finish, width: Width = 1400) -> List<(Int, Int)> {
  cloth = Cloth { ..Sample.linen.cloth(9000), width }
  Run.all.map(run => length_and_pieces(Job { frame, cloth, finish }, run))
}

test "whichever way fits mixes directions where that beats both of the other runs" {
  expect in_linen(:dining, Finish {}) == [(1230, 8), (1140, 8), (1130, 8)]
}

test "of two layouts of equal length, the one with fewer joins is taken" {
  cushioned = Finish { cushions: :seat_and_back, skirt: :kick_pleat }
  expect in_linen(:settee, cushioned) == [(8860, 52), (9200, 24), (8860, 24)]

  // Mixing directions takes 7740 here, so the tie is between the other two runs.
  expect in_linen(:settee, Finish { cushions: :seat, piping: :bias }, width: 1380)
    == [(7350, 34), (7350, 18), (7350, 18)]
}

test "a back and a cushion that are joined to save cloth are centered, and match at the joins" {
  finish = Finish { run: :either, motif: :centered, cushions: :seat }
  plan = plan_for(Job { frame: :settee, cloth: Sample.rosette.cloth(9000), finish })

  // The back and the cushion's two faces, each with the middle of the part that shows.
  for (number, twin, right, down) in [(1, 0, 800, 345), (9, 0, 700, 310), (9, 1, 700, 310)] {
    cuts = plan.sections_of(number, twin)
    expect cuts.size == 3

    // Measured from any of its pieces, that point is on a rosette. They're 200 apart, and there's
    // one at 700 across the roll and 100 along it.
    for i, cut in cuts {
      to_the_left = cuts[..i].sum(it => it.piece.width)
      expect cut.heading == :upright
      expect (cut.area.near + 15 + right - to_the_left - 700) % 200 == 0
      expect (cut.area.start + 15 + down - 100) % 200 == 0
    }
  }
}
