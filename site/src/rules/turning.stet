// What "Whichever way fits" promises, compared with the other runs of the cloth.
import ./change { Change }
import ./conflict { is_sound }
import ./job { Job }
import ./plan { length_needed, plan_for }
import ./remedies { obstacle_to }

pub proof fn turning_never_costs_cloth(job: Job) {
  require is_sound(job)
  claim if plan_for(job) returns before {
    if plan_for(Change.choose(:run(:either)).applied_to(job)) returns after {
      after.own.is_as_good_as(before.own)
    }
  }
}

pub proof fn only_a_nap_or_a_direction_closes_turning(job: Job) {
  require is_sound(job)
  claim if obstacle_to(:run(:either), job) returns obstacle {
    (obstacle is not none) == (job.cloth.has_nap or job.cloth.pattern is :stripe | :upright)
  }

  turning_needs_no_more(job)
}

proof fn turning_needs_no_more(job: Job) {
  require is_sound(job)
  claim if length_needed(job) returns before {
    if length_needed(Change.choose(:run(:either)).applied_to(job)) returns after { after <= before }
  }
}
