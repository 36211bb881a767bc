// What a set promises, compared with one of its chairs alone.
import ./coverage { is_a_set_of }
import ./job { Job }
import ./layout { in_whole_repeats }
import ./oversize { fits_plain_cloth }
import ./plan { each_run_is_shared_fairly, length_needed, plan_for }

pub proof fn a_set_takes_no_more_than_its_chairs_would(job: Job) {
  claim if length_needed(job) returns together {
    if length_needed(job.alone()) returns alone {
      together <= job.chairs * in_whole_repeats(alone, job.cloth)
    }
  }

  each_run_is_shared_fairly(job)
}

// "Whichever way fits" takes the run that's shortest for the set, which may not be so for one
// chair.
pub proof fn each_chair_is_cut_as_it_would_be_alone(job: Job) {
  require job.chairs > 1, job.finish.run != :either, fits_plain_cloth(job)
  claim if plan_for(job) returns together {
    if plan_for(job.alone()) returns alone {
      is_a_set_of(together.own.pieces(), alone.own.cuts, job.chairs)
    }
  }
}
