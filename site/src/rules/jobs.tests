// The jobs that tests are run on: typical ones, generated ones, and ones that a seed repeats.
import random
import ./change { Change }
import ./choice { Topic }
import ./cloth { Cloth, Pattern, Sample, Width }
import ./conflict { is_sound }
import ./finish { Finish }
import ./frame { Frame }
import ./job { Count, Job }
import ./measurements { Chair, Measurement, back_above_arm }
import ./oversize { fits_plain_cloth }
import ./plan { length_needed }

// One typical chair, with plenty of a sample cloth.
pub fn job_of(frame: Frame, sample: Sample, finish: Finish = Finish {}) -> Job {
  Job { frame, cloth: sample.cloth(30_000), finish }
}

// How far a measurement is from its least toward its most, in thousandths.
pub type Share = Int where 0 <= it <= 1000

// Six numbers that are generated freely are hardly ever a chair, so its shares are generated.
pub data DrawnJob {
  frame: Frame,
  cloth: Cloth,
  finish: Finish,
  shares: [Share; 6]?,
  chairs: Count,
  plain_width: Width,
}

pub fn DrawnJob.job(self) -> Job {
  measured = @shares.map(shares => chair_at(@frame, shares))
  chairs = 1 + (@chairs - 1) % @frame.largest_set()
  var drawn = Job { frame: @frame, cloth: @cloth, finish: @finish, measured, chairs }

  // A plain cloth that's too narrow for its panels has no plan, so it's widened until they fit.
  drawn.plain_width = @plain_width
  while not fits_plain_cloth(drawn) { drawn.plain_width += 1 }
  drawn
}

// A back that would be too low for its arms is raised.
pub fn chair_at(frame: Frame, shares: [Share]) -> Chair {
  mm = Measurement.all.map(measurement => {
    (least, most) = measurement.limits(frame)
    least + (most - least) * shares[Int(measurement)] / 1000
  })

  back = max(mm[2], mm[5] + back_above_arm)
  Chair { frame, width: mm[0], depth: mm[1], back, border: mm[3], leg: mm[4], arm: mm[5] }
}

// Keeps as many of a generated job's choices as can stand together.
pub fn made_sound(drawn: Job) -> Job {
  var job = Job { ..drawn, finish: Finish {} }
  for topic in Topic.all {
    next = Change.choose(topic.chosen_in(drawn.finish)).applied_to(job)
    if is_sound(next) { job = next }
  }

  job
}

// For page tests, which take too long to run on the hundreds of jobs that a parameter would get.
pub fn job_from_seed(seed: Int) -> Job {
  var rng = random.new(u64(seed))
  cloth = Cloth {
    look: :tulip,
    width: 750 + rng.below(1200),
    length: 100 + rng.below(15_000),
    pattern: Pattern.all[seed % Pattern.all.size],
    repeat_along: 10 + rng.below(1491),
    repeat_across: 10 + rng.below(711),
    has_nap: seed % 3 == 2,
  }

  var job = Job { frame: Frame.all[seed % Frame.all.size], cloth }
  for topic in Topic.all {
    choices = topic.choices()
    job = Change.choose(choices[rng.below(choices.size)]).applied_to(job)
  }

  made_sound(job)
}

pub const dining_in_velvet = Job {
  frame: :dining,
  cloth: Sample.damask.cloth(900_000),
  finish: Finish { motif: :centered },
}

// How much cloth is left over, which is mostly less than none.
pub type Spare = Int where -3000 <= it <= 600

pub fn with_spare(job: Job, spare: Int) -> Job {
  Change.length(max(100, length_needed(job) + spare)).applied_to(job)
}

// A measured set, for a test that has to try the same jobs every time. As with generated numbers,
// many of its measurements are at their limits.
pub fn drawn_from_seed(seed: Int) -> DrawnJob {
  var rng = random.new(u64(seed) + 1_000_000), shares: [Share; 6] = [0; 6]
  for edit share in shares {
    share = [0, 1000, rng.below(1001), rng.below(1001)][rng.below(4)]
  }

  typical = job_from_seed(seed)
  DrawnJob {
    frame: typical.frame,
    cloth: Cloth { ..typical.cloth, look: Sample.all[rng.below(Sample.all.size)] },
    finish: typical.finish,
    shares,
    chairs: 1 + rng.below(8),
    plain_width: 750 + rng.below(2451),
  }
}
