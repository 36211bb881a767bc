import ./finish { Finish }
import ./jobs { DrawnJob, job_of }
import ./oversize { too_tall_panel }

test "on any cloth, every panel is cut in full, as often as the chair needs it" (drawn: DrawnJob) {
  var job = drawn.job()
  if not job.cloth.can_turn() or too_tall_panel(job) is not none { job.finish.run = :upright }
  expect_cut_in_full(plan_for(job), job.chairs)

  // Few drawn cloths can turn, so each is also tried as one that can.
  job.cloth.has_nap = false
  if job.cloth.has_direction() { job.cloth.pattern = :all_over }
  expect_cut_in_full(plan_for(job.with_run(:either)), job.chairs)
}

fn expect_cut_in_full(plan: Plan, chairs: Int) {
  for panel in plan.panels {
    cuts = plan.cuts_of(panel.number)
    expect cuts.all(cut => cut.piece.height == panel.height and cut.piece.twin < panel.count)
    expect cuts.all(cut => cut.piece.chair < chairs)
    for which in 0..panel.count * chairs {
      pieces = cuts.filter(cut => cut.piece.chair * panel.count + cut.piece.twin == which)
      expect pieces.sum(cut => cut.piece.width) == panel.width
    }
  }
}

test "a job isn't quoted more than another order of its pieces is known to take" {
  skirted = Finish { skirt: :kick_pleat, outside_back: :plain }
  grand = Finish { cushions: :seat_and_back, skirt: :box_pleat, piping: :straight }
  (job, most) = each(
    (job_of(:dining, :tulip, Finish { skirt: :box_pleat, piping: :bias }), 5895),
    (job_of(:dining, :ticking, Finish { ..skirted, piping: :straight }), 2200),
    (job_of(:slipper, :linen, skirted), 1980),
    (job_of(:dining, :damask, Finish { piping: :straight, motif: :centered }), 2625),
    (job_of(:settee, :damask, skirted), 7470),
    (job_of(:settee, :rosette, Finish { ..grand, run: :either, motif: :centered }), 11_535),
  )
  expect length_needed(job) <= most
}
