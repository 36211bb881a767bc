// What a set promises, compared with one of its chairs alone.
import ./coverage { is_a_set_of }
import ./job { Job }
import ./layout { in_whole_repeats }
import ./oversize { can_run_sideways, fits_plain_cloth }
import ./own_roll { lay_out_run }
import ./plan { length_needed, on_a_full_roll, plan_for }

pub proof fn a_set_takes_no_more_than_its_chairs_would(job: Job) {
  claim if length_needed(job) returns together {
    if length_needed(job.alone()) returns alone {
      together <= job.chairs * in_whole_repeats(alone, job.cloth)
    }
  }

  // Whichever run is shortest for one chair, the set has been tried in that run too.
  full = on_a_full_roll(job)
  prove on_a_full_roll(job.alone()) == full.alone()
  prove can_run_sideways(full.alone()) == can_run_sideways(full)
  one_run_is_fair(full)
  one_run_is_fair(full.with_run(:upright))
  one_run_is_fair(full.with_run(:sideways))
}

proof fn one_run_is_fair(job: Job) {
  claim if lay_out_run(job) returns set {
    if lay_out_run(job.alone()) returns one {
      set.length <= job.chairs * in_whole_repeats(one.length, job.cloth)
    }
  }
}

// "Whichever way fits" takes the run that's shortest for the set, which may not be so for one
// chair.
pub proof fn each_chair_is_cut_as_it_would_be_alone(job: Job) {
  require job.chairs > 1, job.finish.run != :either, fits_plain_cloth(job)
  claim if plan_for(job) returns together {
    if plan_for(job.alone()) returns alone {
      is_a_set_of(together.own.pieces(), alone.own.cuts, job.chairs)
    }
  }
}
