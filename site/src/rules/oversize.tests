import ./finish { Finish }
import ./jobs { job_of }

test "a tall back can't be run sideways on narrow cloth" {
  var job = job_of(:wing, :linen, Finish { run: :sideways })
  job.cloth.width = 1030
  expect too_tall_panel(job) is none
  job.cloth.width = 1029
  expect too_tall_panel(job)?.part == :inside_back
}
