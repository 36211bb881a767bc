// The page's state: the job on the bench, which is saved in the browser, and its earlier versions.
import storage
import extra/undo
import ./rules/bench { Bench }
import ./rules/change { Change }
import ./rules/cloth { Sample }
import ./rules/finish { Finish }
import ./rules/job { Job }
import ./rules/plan { plan_for }

// This has only a little cloth to spare, so the first screen already shows options closing.
const first_job = Job {
  frame: :wing,
  cloth: Sample.tulip.cloth(5500),
  finish: Finish { motif: :centered, cushions: :seat },
}

live saved = storage.slot("job", first_job, on.outside_change: follow_other_tab())

var bench = bench_for(@saved.value)
var history = undo.History<Job>.new()

pub live job = @bench.job
pub live plan = plan_for(@job)
pub live question = @bench.question
pub live can_undo = @history.can_undo()
pub live can_redo = @history.can_redo()

// A job that's too tall to run sideways is reopened with a question. One with any other conflict
// has been edited by hand, and gives way to the first job.
fn bench_for(wanted: Job) -> Bench {
  Bench.reopened(wanted) else Bench.of(first_job) else panic("the first job is sound")
}

pub fn request(wanted: Change) { work(it => it.request(wanted)) }

pub fn accept(offer: List<Change>) { work(it => it.accept(offer)) }

pub fn make_do(changes: List<Change>) { work(it => it.make_all(changes)) }

pub fn decline() { @bench.decline() }

pub fn start_over() { work(it => it = bench_for(first_job)) }

// If the step changes the job, that's saved and can be undone.
fn work(step: fn(edit Bench)) {
  before = @bench.job
  step(edit @bench)
  if @bench.job == before { return }
  @history.record(before)
  @saved.set(@bench.job)
}

pub fn go_back() {
  var earlier = copy @bench.job
  if @history.undo(edit earlier) { restore(earlier) }
}

pub fn go_forward() {
  var later = copy @bench.job
  if @history.redo(edit later) { restore(later) }
}

fn restore(version: Job) {
  @bench = bench_for(version)
  @saved.set(version)
}

// An open question and the history were about the job that has just been replaced, so they go too.
fn follow_other_tab() {
  @bench = bench_for(@saved.value)
  @history.clear()
}
