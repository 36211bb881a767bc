// What a sample or a frame would take away from the upholsterer.
import ./change { Change }
import ./effects { after, is_lost, is_overwritten }
import ./entry { Entry, overwritten_by }
import ./job { Count, Job }
import ./measurements { Measurement }

pub data Losses {
  // His own entries that a sample would replace or lose.
  entries: List<Entry> = [],
  // His own measurements that a frame would replace or lose.
  measurements: List<Measurement> = [],
  // How many chairs a frame would leave, if that's fewer than there are.
  fewer_chairs: Count? = none,
}

pub fn losses_from(change: Change, job: Job) -> Losses {
  claim result.are_true_of(change, job)

  match change {
    :sample(sample) => Losses { entries: overwritten_by(sample, job.cloth) }
    :frame(frame) => {
      chairs = change.applied_to(job).chairs
      Losses {
        measurements: job.chair().lost_to(frame),
        fewer_chairs: if chairs < job.chairs { chairs } else { none },
      }
    }
    else => Losses {}
  }
}

pub fn Losses.is_empty(self) -> Bool {
  @entries.is_empty() and @measurements.is_empty() and @fewer_chairs is none
}

// They're all that the change takes away, and nothing else.
pub spec fn Losses.are_true_of(self, wanted: Change, job: Job) -> Bool {
  names_each_entry = every entry: Entry { @entries.has(entry) == overwrites(wanted, entry, job) }
  names_each_measurement = every measurement: Measurement {
    @measurements.has(measurement) == loses(wanted, measurement, job)
  }

  names_the_drop = if drops_a_chair(wanted, job) {
    @fewer_chairs == after(wanted, job).chairs
  } else {
    @fewer_chairs is none
  }

  names_each_entry and names_each_measurement and names_the_drop
}

pub spec fn takes_nothing_away(wanted: Change, job: Job) -> Bool {
  (every entry: Entry { not overwrites(wanted, entry, job) })
    and not drops_a_chair(wanted, job)
    and every measurement: Measurement { not loses(wanted, measurement, job) }
}

spec fn overwrites(wanted: Change, entry: Entry, job: Job) -> Bool {
  wanted is :sample(_) and is_overwritten(entry, job.cloth, after(wanted, job).cloth)
}

spec fn loses(wanted: Change, measurement: Measurement, job: Job) -> Bool {
  wanted is :frame(_) and is_lost(measurement, job, after(wanted, job))
}

spec fn drops_a_chair(wanted: Change, job: Job) -> Bool {
  wanted is :frame(_) and after(wanted, job).chairs < job.chairs
}
