// The page's state.
import ./rules/bench { Bench }
import ./rules/change { Change }
import ./rules/cloth { Sample }
import ./rules/finish { Finish }
import ./rules/job { Job }
import ./rules/plan { plan_for }

// This has only a little cloth to spare, so the first screen already shows options closing.
const first_job = Job {
  frame: :wing,
  cloth: Sample.tulip.cloth(5500),
  finish: Finish { motif: :centered, cushions: :seat },
}

var bench = Bench.of(first_job) else panic("the first job is sound")

pub live job = @bench.job
pub live plan = plan_for(@job)
pub live question = @bench.question

pub fn request(wanted: Change) { @bench.request(wanted) }

pub fn accept(offer: List<Change>) { @bench.accept(offer) }

pub fn decline() { @bench.decline() }

pub fn make_do(changes: List<Change>) { @bench.make_all(changes) }
