// Everything that can be done to a job.
import ./choice { Choice, Topic }
import ./cloth { Length, Pattern, RepeatAcross, RepeatAlong, Sample, Width }
import ./effects { after, after_all, changes_only, is_about }
import ./frame { Frame }
import ./job { Count, Job }
import ./measurements { Chair, Measurement }

pub type Change =
  | choose(Choice)
  | frame(Frame)
  | measure(Measurement, mm: Int)
  | chairs(Count)
  | sample(Sample)
  | width(Width)
  | length(Length)
  | pattern(Pattern)
  | repeat_along(RepeatAlong)
  | repeat_across(RepeatAcross)
  | nap(Bool)
  | plain_width(Width)

// It's none for a change to the chair or either cloth.
pub fn Change.topic(self) -> Topic? {
  claim every topic: Topic { (result == topic) == is_about(self, topic) }

  :choose(choice) = self else return none
  choice.topic()
}

pub fn Change.applied_to(self, job: Job) -> Job {
  claim result == after(self, job)
  claim every topic: Topic {
    @topic() == topic or topic.chosen_in(result.finish) == topic.chosen_in(job.finish)
  }

  // A measurement or a number that breaks a limit changes nothing.
  var next = job
  match self {
    :choose(choice) => next.finish = choice.applied_to(job.finish)
    :frame(frame) => next = Job {
      ..job,
      frame,
      measured: none,
      chairs: min(job.chairs, frame.largest_set()),
    }
    :measure(measurement, mm) => {
      chair = job.chair().remeasured(measurement, mm) else return job
      next.measured = if chair == Chair.typical(job.frame) { none } else { chair }
    }
    :chairs(chairs) => if chairs <= job.frame.largest_set() { next.chairs = chairs }
    :sample(sample) => next.cloth = sample.cloth(job.cloth.length)
    :width(width) => next.cloth.width = width
    :length(length) => next.cloth.length = length
    :pattern(pattern) => next.cloth.pattern = pattern
    :repeat_along(repeat) => next.cloth.repeat_along = repeat
    :repeat_across(repeat) => next.cloth.repeat_across = repeat
    :nap(has_nap) => next.cloth.has_nap = has_nap
    :plain_width(width) => next.plain_width = width
  }

  next
}

pub fn apply_all(changes: [Change], job: Job) -> Job {
  claim result == after_all(changes, job)
  claim changes_only(changes, job, result)

  var next = job
  for change in changes { next = change.applied_to(next) }
  next
}
