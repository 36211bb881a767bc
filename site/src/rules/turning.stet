// What "Whichever way fits" promises, compared with the other runs of the cloth.
import ./change { Change }
import ./conflict { is_sound }
import ./job { Job }
import ./plan { plan_for }
import ./remedies { obstacle_to }

pub proof fn turning_never_costs_cloth(job: Job) {
  require is_sound(job)

  spec before = plan_for(job).own
  spec after = plan_for(Change.choose(:run(:either)).applied_to(job)).own
  claim after.length <= before.length
  claim if after.length == before.length { after.joins() <= before.joins() }
}

pub proof fn only_a_nap_or_a_direction_closes_turning(job: Job) {
  require is_sound(job)
  claim (obstacle_to(:run(:either), job) is not none)
    == (job.cloth.has_nap or job.cloth.pattern is :stripe | :upright)
}
