import random
import ./change { Change }
import ./choice { Topic }
import ./cloth { Cloth, Pattern }
import ./conflict { is_sound }
import ./finish { Finish }
import ./frame { Frame }
import ./job { Job }

// Keeps as many of a generated job's choices as can stand together.
pub fn made_sound(drawn: Job) -> Job {
  var job = Job { ..drawn, finish: Finish {} }
  for topic in Topic.all {
    next = Change.choose(topic.chosen_in(drawn.finish)).applied_to(job)
    if is_sound(next) { job = next }
  }

  job
}

// For page tests, which take too long to run on the hundreds of jobs that a parameter would get.
pub fn job_from_seed(seed: Int) -> Job {
  var rng = random.new(u64(seed))
  cloth = Cloth {
    look: :tulip,
    width: 750 + rng.below(1200),
    length: 100 + rng.below(15_000),
    pattern: Pattern.all[seed % Pattern.all.size],
    repeat_along: 10 + rng.below(1491),
    repeat_across: 10 + rng.below(711),
    has_nap: seed % 3 == 2,
  }

  var job = Job { frame: Frame.all[seed % Frame.all.size], cloth }
  for topic in Topic.all {
    choices = topic.choices()
    job = Change.choose(choices[rng.below(choices.size)]).applied_to(job)
  }

  made_sound(job)
}
