// What a change should do to a job. Claims are stated in these terms, and nothing here calls the
// code that makes the changes, so that a slip there can't alter a claim too.
import ./change { Change }
import ./choice { Choice, Topic }
import ./cloth { Cloth }
import ./entry { Entry }
import ./finish { Finish }
import ./frame { Frame }
import ./job { Job }
import ./measurements { Chair, Measurement }

pub spec fn after(change: Change, job: Job) -> Job {
  (cloth, finish) = (job.cloth, job.finish)
  match change {
    :frame(frame) => {
      chairs = if frame != :dining and job.chairs > 2 { 2 } else { job.chairs }
      Job { ..job, frame, measured: none, chairs }
    }
    :measure(measurement, mm) => if can_measure(measurement, mm, job) {
      remeasured(measurement, mm, job)
    } else {
      job
    }
    :chairs(chairs) => if job.frame == :dining or chairs <= 2 { Job { ..job, chairs } } else { job }
    :sample(sample) => Job { ..job, cloth: Cloth { ..sample.cloth(100), length: cloth.length } }
    :width(width) => Job { ..job, cloth: Cloth { ..cloth, width } }
    :length(length) => Job { ..job, cloth: Cloth { ..cloth, length } }
    :pattern(pattern) => Job { ..job, cloth: Cloth { ..cloth, pattern } }
    :repeat_along(repeat_along) => Job { ..job, cloth: Cloth { ..cloth, repeat_along } }
    :repeat_across(repeat_across) => Job { ..job, cloth: Cloth { ..cloth, repeat_across } }
    :nap(has_nap) => Job { ..job, cloth: Cloth { ..cloth, has_nap } }
    :plain_width(plain_width) => Job { ..job, plain_width }
    :choose(:run(run)) => Job { ..job, finish: Finish { ..finish, run } }
    :choose(:motif(motif)) => Job { ..job, finish: Finish { ..finish, motif } }
    :choose(:cushions(cushions)) => Job { ..job, finish: Finish { ..finish, cushions } }
    :choose(:back(back)) => Job { ..job, finish: Finish { ..finish, back } }
    :choose(:skirt(skirt)) => Job { ..job, finish: Finish { ..finish, skirt } }
    :choose(:piping(piping)) => Job { ..job, finish: Finish { ..finish, piping } }
    :choose(:outside_back(outside_back)) => Job { ..job, finish: Finish { ..finish, outside_back } }
    :choose(:platform(platform)) => Job { ..job, finish: Finish { ..finish, platform } }
  }
}

pub spec fn can_measure(measurement: Measurement, mm: Int, job: Job) -> Bool {
  match measurement {
    :width => if job.frame == :settee { 1000 <= mm <= 2200 } else { 350 <= mm <= 900 }
    :depth => 350 <= mm <= 800
    :back => 300 <= mm <= 1000 and mm >= size_of(:arm, job) + 150
    :border => 50 <= mm <= 300
    :leg => 50 <= mm <= 450
    :arm if job.frame is :dining | :slipper => mm == 0
    :arm => 200 <= mm <= 400 and size_of(:back, job) >= mm + 150
  }
}

spec fn remeasured(measurement: Measurement, mm: Int, job: Job) -> Job {
  require can_measure(measurement, mm, job)

  chair = Chair {
    frame: job.frame,
    width: if measurement == :width { mm } else { size_of(:width, job) },
    depth: if measurement == :depth { mm } else { size_of(:depth, job) },
    back: if measurement == :back { mm } else { size_of(:back, job) },
    border: if measurement == :border { mm } else { size_of(:border, job) },
    leg: if measurement == :leg { mm } else { size_of(:leg, job) },
    arm: if measurement == :arm { mm } else { size_of(:arm, job) },
  }

  Job { ..job, measured: if chair == Chair.typical(job.frame) { none } else { chair } }
}

pub spec fn after_all(changes: [Change], job: Job) -> Job {
  last = changes.last() else return job
  after(last, after_all(changes[..changes.size - 1], job))
}

// Each thing about the job is as it was, or as one of the changes says. A frame speaks for its
// measurements and may bring the number down to 2. A sample speaks for the cloth but its length.
pub spec fn changes_only(named: [Change], was: Job, now: Job) -> Bool {
  (named.has(:frame(now.frame)) or changes_sizes_only(named, was, now))
    and (now.chairs == was.chairs
      or named.has(:chairs(now.chairs))
      or (now.chairs == 2 and named.has(:frame(now.frame))))
    and (now.cloth.length == was.cloth.length or named.has(:length(now.cloth.length)))
    and (named.has(:sample(now.cloth.look)) or changes_cloth_only(named, was.cloth, now.cloth))
    and (now.plain_width == was.plain_width or named.has(:plain_width(now.plain_width)))
    and changes_finish_only(named, was.finish, now.finish)
}

spec fn changes_sizes_only(named: [Change], was: Job, now: Job) -> Bool {
  now.frame == was.frame and every measurement: Measurement {
    size_of(measurement, now) == size_of(measurement, was)
      or named.has(:measure(measurement, size_of(measurement, now)))
  }
}

pub spec fn has_the_same_chairs(was: Job, now: Job) -> Bool {
  now.frame == was.frame and now.measured == was.measured and now.chairs == was.chairs
}

spec fn changes_cloth_only(named: [Change], was: Cloth, now: Cloth) -> Bool {
  now.look == was.look
    and (now.width == was.width or named.has(:width(now.width)))
    and (now.pattern == was.pattern or named.has(:pattern(now.pattern)))
    and (now.repeat_along == was.repeat_along or named.has(:repeat_along(now.repeat_along)))
    and (now.repeat_across == was.repeat_across or named.has(:repeat_across(now.repeat_across)))
    and (now.has_nap == was.has_nap or named.has(:nap(now.has_nap)))
}

spec fn changes_finish_only(named: [Change], was: Finish, now: Finish) -> Bool {
  (now.run == was.run or named.has(:choose(:run(now.run))))
    and (now.motif == was.motif or named.has(:choose(:motif(now.motif))))
    and (now.cushions == was.cushions or named.has(:choose(:cushions(now.cushions))))
    and (now.back == was.back or named.has(:choose(:back(now.back))))
    and (now.skirt == was.skirt or named.has(:choose(:skirt(now.skirt))))
    and (now.piping == was.piping or named.has(:choose(:piping(now.piping))))
    and (now.outside_back == was.outside_back
      or named.has(:choose(:outside_back(now.outside_back))))
    and (now.platform == was.platform or named.has(:choose(:platform(now.platform))))
}

// The entry was the upholsterer's own, since it differed from the chosen sample's, and now it's
// gone.
pub spec fn is_overwritten(entry: Entry, was: Cloth, now: Cloth) -> Bool {
  is_in_use(entry, was)
    and not is_shared(entry, was, was.look.cloth(100))
    and not is_shared(entry, was, now)
}

spec fn is_in_use(entry: Entry, cloth: Cloth) -> Bool {
  match entry {
    :repeat_along => cloth.pattern is :all_over | :upright
    :repeat_across => cloth.pattern != :plain
    :width | :pattern | :nap => true
  }
}

spec fn is_shared(entry: Entry, cloth: Cloth, other: Cloth) -> Bool {
  is_in_use(entry, other) and match entry {
    :width => other.width == cloth.width
    :pattern => other.pattern == cloth.pattern
    :repeat_along => other.repeat_along == cloth.repeat_along
    :repeat_across => other.repeat_across == cloth.repeat_across
    :nap => other.has_nap == cloth.has_nap
  }
}

// The measurement was the upholsterer's own, since it differed from the chosen frame's typical one,
// and now it's gone.
pub spec fn is_lost(measurement: Measurement, was: Job, now: Job) -> Bool {
  size_of(measurement, was) != typical_size(measurement, was.frame)
    and size_of(measurement, was) != size_of(measurement, now)
}

pub spec fn size_of(measurement: Measurement, job: Job) -> Int {
  chair = job.measured else return typical_size(measurement, job.frame)
  match measurement {
    :width => chair.width
    :depth => chair.depth
    :back => chair.back
    :border => chair.border
    :leg => chair.leg
    :arm => chair.arm
  }
}

spec fn typical_size(measurement: Measurement, frame: Frame) -> Int {
  match measurement {
    :width => frame.width
    :depth => frame.depth
    :back => frame.back
    :border => frame.border
    :leg => frame.leg
    :arm => frame.arm
  }
}

pub spec fn is_about(change: Change, topic: Topic) -> Bool {
  match topic {
    :run => change is :choose(:run(_))
    :motif => change is :choose(:motif(_))
    :cushions => change is :choose(:cushions(_))
    :back => change is :choose(:back(_))
    :skirt => change is :choose(:skirt(_))
    :piping => change is :choose(:piping(_))
    :outside_back => change is :choose(:outside_back(_))
    :platform => change is :choose(:platform(_))
  }
}

pub spec fn leaves_alone(changes: [Change], topic: Topic) -> Bool {
  every change in changes { not is_about(change, topic) }
}

pub proof fn one_after_the_other(first: [Change], second: [Change], job: Job) {
  claim after_all(first + second, job) == after_all(second, after_all(first, job))
}

pub proof fn a_choice_can_wait(choice: Choice, others: [Change], job: Job) {
  require leaves_alone(others, choice.topic())
  claim after_all(others, after(:choose(choice), job))
    == after(:choose(choice), after_all(others, job))

  if others.size > 0 { a_choice_can_wait(choice, others[..others.size - 1], job) }
}

pub proof fn a_choice_is_made(choice: Choice, changes: [Change], job: Job) {
  require changes.has(:choose(choice))
  require every change in changes {
    change == :choose(choice) or not is_about(change, choice.topic())
  }

  claim choice.is_in(after_all(changes, job).finish)

  if changes.last() != :choose(choice) {
    a_choice_is_made(choice, changes[..changes.size - 1], job)
  }
}

pub proof fn choices_keep_the_frame_and_cloth(changes: [Change], job: Job) {
  require every change in changes { change is :choose(_) }
  claim has_the_same_chairs(job, after_all(changes, job))
    and after_all(changes, job).cloth == job.cloth
    and after_all(changes, job).plain_width == job.plain_width
}

// None of them is a measurement, a number of chairs or the frame that the job already has.
pub spec fn spares_the_chairs(changes: [Change], job: Job) -> Bool {
  every change in changes {
    change is not :measure(_, _) | :chairs(_) and change != :frame(job.frame)
  }
}

pub proof fn only_a_frame_changes_the_chairs(changes: [Change], job: Job) {
  require spares_the_chairs(changes, job)
  claim after_all(changes, job).frame != job.frame
    or has_the_same_chairs(job, after_all(changes, job))

  if changes.size > 0 {
    only_a_frame_changes_the_chairs(changes[..changes.size - 1], job)
  }
}
