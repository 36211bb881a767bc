// The barest finishes of a job, which are always tried before anyone is sent for more cloth.
// Nothing here calls the code that looks for economies.
import ./change { Change }
import ./choice { Topic }
import ./conflict { is_sound }
import ./finish { Cushions, Finish, Source }
import ./job { Job }
import ./plan { length_needed }

// The topics in `kept` stay as they were chosen, and so does the run.
pub spec fn a_barest_finish_fits(job: Job, kept: [Topic]) -> Bool {
  can_be_made(barest(job, :tight, :own, kept))
    or (job.finish.cushions != :tight and can_be_made(barest(job, :seat, :plain, kept)))
}

pub spec fn barest(job: Job, cushions: Cushions, platform: Source, kept: [Topic]) -> Job {
  was = job.finish
  finish = Finish {
    run: was.run,
    motif: if kept.has(:motif) { was.motif } else { :as_it_falls },
    cushions: if kept.has(:cushions) { was.cushions } else { cushions },
    back: if kept.has(:back) { was.back } else { :smooth },
    skirt: if kept.has(:skirt) { was.skirt } else { :bare },
    piping: if kept.has(:piping) or was.piping == :unpiped { was.piping } else { :contrast },
    outside_back: if kept.has(:outside_back) { was.outside_back } else { :plain },
    platform: if kept.has(:platform) { was.platform } else { platform },
  }

  Job { ..job, finish }
}

pub spec fn can_be_made(job: Job) -> Bool {
  is_sound(job) and length_needed(job) <= job.cloth.length
}

pub spec fn begins_with_a_finish(ways: [List<Change>]) -> Bool {
  ways.first() is some(way) and every step in way { step is :choose(_) }
}
