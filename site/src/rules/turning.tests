import ./cloth { Sample }
import ./finish { Finish, Run }
import ./frame { Frame }
import ./layout { Layout }
import ./plan { too_tall_panel }

fn with_run(job: Job, run: Run) -> Job { Change.choose(:run(run)).applied_to(job) }

// Every join makes one more piece.
fn length_and_pieces(job: Job, run: Run) -> (Int, Int) {
  layout = plan_for(with_run(job, run)).own
  (layout.length, layout.cuts.size)
}

test "on any cloth that can turn, no run is shorter, or as short in fewer pieces" (drawn: Job) {
  var job = copy drawn
  job.cloth.has_nap = false
  if job.cloth.has_direction() { job.cloth.pattern = :all_over }
  for run in [Run.upright, Run.sideways] {
    if too_tall_panel(with_run(job, run)) is not none { continue }
    expect length_and_pieces(job, :either) <= length_and_pieces(job, run)
  }
}
