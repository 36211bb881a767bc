// The numbers that can be typed: what each field shows, and how it reads or refuses an entry.
import ./rules/change { Change }
import ./rules/cloth {
  least_repeat, longest, most_repeat_across, most_repeat_along, narrowest, shortest, widest,
}
import ./rules/job { Job }
import ./rules/measurements { Chair, Measurement, back_above_arm }
import ./rules/units { cm, in_cm, in_meters, in_round_meters, read_cm, read_meters, with_unit }

pub type NumberField =
  | measure(Measurement)
  | chairs
  | length
  | width
  | repeat_along
  | repeat_across
  | plain_width

pub data Refusal { message: Text }

pub fn NumberField.label(self) -> Text {
  match self {
    :measure(measurement) => measurement.label
    :chairs => "Number of chairs"
    :length => "Length"
    :width => "Usable width"
    :repeat_along => "Repeat along"
    :repeat_across => "Repeat across"
    :plain_width => "Plain cloth width"
  }
}

pub fn NumberField.unit(self) -> Text {
  match self {
    :chairs => ""
    :length => "m"
    else => "cm"
  }
}

pub fn NumberField.is_about_the_chair(self) -> Bool { self is :measure(_) | :chairs }

// It's none for a repeat that the pattern has no use for.
pub fn NumberField.shown_for(self, job: Job) -> Text? {
  match self {
    :measure(measurement) => in_cm(measurement.on(job.chair()))
    :chairs => "{job.chairs}"
    :length => in_meters(job.cloth.length)
    :width => in_cm(job.cloth.width)
    :repeat_along if job.cloth.step_along() > 1 => in_cm(job.cloth.repeat_along)
    :repeat_across if job.cloth.step_across() > 1 => in_cm(job.cloth.repeat_across)
    :repeat_along | :repeat_across => none
    :plain_width => in_cm(job.plain_width)
  }
}

// The change that an entry asks for. It fails with a Refusal if the entry isn't a number that the
// job allows.
pub fn NumberField.change_for(self, entry: Str, job: Job) -> Change {
  (least, most) = @limits(job)
  number = @read(entry) else fail @refusal_of(entry, @advice(least, most))
  if number < least or number > most { fail @refusal_of(entry, @advice(least, most)) }

  match self {
    :measure(measurement) if job.chair().remeasured(measurement, number) is none =>
      fail @refusal_of(entry, back_and_arm_rule(measurement, job.chair()))
    :measure(measurement) => :measure(measurement, number)
    :chairs => :chairs(number)
    :length => :length(number)
    :width => :width(number)
    :repeat_along => :repeat_along(number)
    :repeat_across => :repeat_across(number)
    :plain_width => :plain_width(number)
  }
}

fn NumberField.limits(self, job: Job) -> (Int, Int) {
  match self {
    :measure(measurement) => measurement.limits(job.frame)
    :chairs => (1, job.frame.largest_set())
    :length => (shortest, longest)
    :width | :plain_width => (narrowest, widest)
    :repeat_along => (least_repeat, most_repeat_along)
    :repeat_across => (least_repeat, most_repeat_across)
  }
}

fn NumberField.read(self, entry: Str) -> Int? {
  match self {
    :chairs => entry.trim().to_int()
    :length => read_meters(entry)
    else => read_cm(entry)
  }
}

fn NumberField.refusal_of(self, entry: Str, reason: Str) -> Refusal {
  Refusal { message: "{@label()} wasn’t changed to “{entry.first_bytes(20)}”. {reason}" }
}

fn NumberField.advice(self, least: Int, most: Int) -> Text {
  range = match self {
    :chairs => return "Give a whole number from {least} to {most}."
    :length => "{in_round_meters(least)} to {in_round_meters(most)}"
    else => "{in_cm(least)} to {in_cm(most)}"
  }

  "Give {with_unit(range, @unit())}, to the nearest millimeter."
}

// A measurement that's within its own limits can only be refused for this.
fn back_and_arm_rule(measurement: Measurement, chair: Chair) -> Text {
  other = if measurement == :back { Measurement.arm } else { Measurement.back }
  "The back must be at least {cm(back_above_arm)} higher than the arm, "
    + "and the {other.label.lower_ascii()} is {cm(other.on(chair))}."
}
