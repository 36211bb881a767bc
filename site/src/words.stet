// What the page calls each choice, and how it explains a conflict and its remedy.
import ./rules/bench { Question }
import ./rules/change { Change }
import ./rules/choice { Choice }
import ./rules/cloth { Cloth, Sample }
import ./rules/conflict { Conflict }
import ./rules/entry { Entry }
import ./rules/frame { Frame, arm_roll, arm_thickness, back_thickness, wing_depth }
import ./rules/job { Job }
import ./rules/losses { Losses, losses_from }
import ./rules/measurements { Chair, Measurement }
import ./rules/oversize { too_tall_panel }
import ./rules/remedies { Obstacle }
import ./rules/units { cm, meters }

// A choice's label, and the instruction to make it.
table names(choice: Choice) -> (Literal, Literal) {
  :run(:upright)            => ("Up the roll", "run the cloth up the roll")
  :run(:sideways)           => ("Sideways", "run the cloth sideways")
  :run(:either)             => ("Whichever way fits", "turn each panel whichever way fits")
  :motif(:as_it_falls)      => ("As it falls", "leave the motif as it falls")
  :motif(:centered)         => ("Centered on back and seat", "center the motif on just the back and seat")
  :motif(:everywhere)       => ("Centered on every panel", "center the motif on every panel")
  :cushions(:tight)         => ("No cushions", "do without cushions")
  :cushions(:seat)          => ("Seat cushion", "have just a seat cushion")
  :cushions(:seat_and_back) => ("Seat and back cushions", "have seat and back cushions")
  :back(:smooth)            => ("Smooth back", "leave off the buttoning")
  :back(:buttoned)          => ("Deep buttoning", "deep-button the back")
  :skirt(:bare)             => ("No skirt", "leave off the skirt")
  :skirt(:kick_pleat)       => ("Kick pleats", "make the skirt with kick pleats")
  :skirt(:box_pleat)        => ("Box pleats", "make the skirt with box pleats")
  :piping(:unpiped)         => ("No piping", "leave off the piping")
  :piping(:straight)        => ("Straight piping", "cut the piping straight")
  :piping(:bias)            => ("Bias piping", "cut the piping on the bias")
  :piping(:contrast)        => ("Piping in plain cloth", "make the piping from plain cloth")
  :outside_back(:own)       => ("Customer’s cloth behind", "put the customer’s cloth on the outside back")
  :outside_back(:plain)     => ("Plain cloth behind", "put plain cloth on the outside back")
  :platform(:own)           => ("Customer’s cloth beneath", "cover the seat in the customer’s cloth")
  :platform(:plain)         => ("Plain cloth beneath", "put plain cloth under the cushion")
}

pub fn label(choice: Choice) -> Text { names(choice).0 }

pub fn chairs(count: Int) -> Text { count.with_noun("chair", "chairs") }

// A chair's thicknesses aren't measured, so the upholsterer is told what they're taken to be.
pub fn assumptions(chair: Chair) -> Text {
  var parts = List<Text>()
  if chair.frame.has_arms() {
    parts.push("arms {cm(arm_thickness)} thick with a {cm(arm_roll)} roll")
  }

  parts.push("a back {cm(back_thickness)} thick")
  if chair.frame.has_wings() { parts.push("wings {cm(wing_depth)} deep") }

  size = "{cm(chair.outer_width())} wide and {cm(chair.outer_depth())} deep"
  "The panels are cut for a chair {size} outside. That assumes {with_and(parts)}. "
    + "A stouter chair needs larger panels than those listed."
}

fn instruction(change: Change, job: Job) -> Text {
  match change {
    :choose(choice) => names(choice).1
    :frame(frame) => change_of_frame(frame, losses_from(change, job), job)
    :measure(measurement, mm) => "make the {measurement.label.lower_ascii()} {cm(mm)}"
    :chairs(count) => "cover just {chairs(count)}"
    :sample(sample) => change_of_cloth(sample, losses_from(change, job), job.cloth)
    :width(width) => "make the width {cm(width)}"
    :length(length) => "get {meters(length)} of the cloth"
    :pattern(pattern) => "make the pattern {pattern.label.lower_ascii()}"
    :repeat_along(repeat) => "make the repeat along the roll {cm(repeat)}"
    :repeat_across(repeat) => "make the repeat across the roll {cm(repeat)}"
    :nap(true) => "use a cloth with a nap"
    :nap(false) => "use a cloth with no nap"
    :plain_width(width) => "use plain cloth {cm(width)} wide"
  }
}

// A frame brings its typical measurements, and may allow fewer chairs, so this names what would go.
fn change_of_frame(frame: Frame, losses: Losses, job: Job) -> Text {
  lost = losses.measurements.map(measurement => as_measured(measurement, job))
  var costs = List<Text>()
  if not lost.is_empty() { costs.push("losing {with_and(lost)}") }
  if losses.fewer_chairs is some(left) { costs.push("going {drop_to(left, job)}") }

  name = frame.label.lower_ascii()
  if costs.is_empty() { return "change to the {name}" }
  "change to the {name} ({costs.join(", and ")})"
}

fn drop_to(left: Int, job: Job) -> Text { "down from {job.chairs} to {chairs(left)}" }

fn as_measured(measurement: Measurement, job: Job) -> Text {
  article = if measurement == :arm { "an" } else { "a" }
  "{article} {measurement.label.lower_ascii()} of {cm(measurement.on(job.chair()))}"
}

// A sample brings its own measurements, so this names any that would replace one that was entered.
fn change_of_cloth(sample: Sample, losses: Losses, cloth: Cloth) -> Text {
  next = sample.cloth(cloth.length)
  replacements = losses.entries.map(entry => as_offered(entry, next))
  name = "{if sample == cloth.look { "another" } else { "the" }} {sample.label.lower_ascii()} cloth"
  if replacements.is_empty() { return "change to {name}" }
  "change to {name} ({replacements.join(", ")})"
}

fn as_offered(entry: Entry, cloth: Cloth) -> Text {
  match entry {
    :width => "{cm(cloth.width)} wide"
    :pattern => cloth.pattern.label.lower_ascii()
    :repeat_along if cloth.step_along() > 1 => "{cm(cloth.repeat_along)} repeat along"
    :repeat_along => "no repeat along"
    :repeat_across if cloth.step_across() > 1 => "{cm(cloth.repeat_across)} repeat across"
    :repeat_across => "no repeat across"
    :nap => if cloth.has_nap { "with a nap" } else { "no nap" }
  }
}

fn as_entered(entry: Entry, cloth: Cloth) -> Text {
  match entry {
    :width => "a usable width of {cm(cloth.width)}"
    :pattern => "the pattern “{cloth.pattern.label}”"
    :repeat_along => "a repeat along of {cm(cloth.repeat_along)}"
    :repeat_across => "a repeat across of {cm(cloth.repeat_across)}"
    :nap => if cloth.has_nap { "a nap" } else { "no nap" }
  }
}

// Such as "Leave off the skirt and cut the piping on the bias", with no full stop. `job` is the
// one that's on the bench now.
pub fn instructions(changes: [Change], job: Job) -> Text {
  require not changes.is_empty()

  sentence = with_and(changes.map(change => instruction(change, job)))
  sentence[..1].upper_ascii() + sentence[1..]
}

fn with_and(take items: List<Text>) -> Text {
  last = items.pop() else return ""
  if items.is_empty() { last } else { "{items.join(", ")} and {last}" }
}

// What's asked. A frame may lose too much for a heading, so that's left to the explanation.
pub fn heading(question: Question, job: Job) -> Text {
  :frame(frame) = question.wanted else return "{instructions([question.wanted], job)}?"
  "Change to {if frame == job.frame { "a typical" } else { "the" }} {frame.label.lower_ascii()}?"
}

// Why the question is asked. `job` is the one that's on the bench now.
pub fn explain(question: Question, job: Job) -> Text {
  var reasons = List<Text>()
  entries = question.losses.entries.map(entry => as_entered(entry, job.cloth))
    + question.losses.measurements.map(measurement => as_measured(measurement, job))
  if not entries.is_empty() {
    reasons.push("That would lose what you entered: {with_and(entries)}.")
  }

  if question.losses.fewer_chairs is some(left) {
    reasons.push("It would bring the set {drop_to(left, job)}.")
  }

  if question.obstacle is some(obstacle) {
    reasons.push(explain_obstacle(obstacle, question.wanted.applied_to(job)))
  }

  reasons.join(" ")
}

// `job` is the one that can't be had.
fn explain_obstacle(obstacle: Obstacle, job: Job) -> Text {
  match obstacle {
    :conflicts(conflicts) => conflicts.map(conflict => reason(conflict, job)).join(" ")
    :too_little_cloth(needed) =>
      "That would take {meters(needed)}, and there’s only {meters(job.cloth.length)}."
  }
}

fn reason(conflict: Conflict, job: Job) -> Text {
  match conflict {
    :turned_pattern => "Cut sideways, an upright pattern would lie on its side."
    :turned_stripe => "Cut sideways, the stripes would run across the chair."
    :turned_nap => "Cut sideways, the nap wouldn’t smooth down the chair."
    :too_tall_to_turn => {
      panel = too_tall_panel(job) else panic("this conflict is about such a panel")
      "Cut sideways, the {panel.part.label.lower_ascii()} won’t fit a width of {cm(job.cloth.width)}."
    }
    :no_motif => "A plain cloth has no motif to center."
    :no_room_for_cushion => "A cushion would make a dining chair too high for the table."
    :nothing_hides_seat => "Plain cloth on the seat would show without a cushion."
    :back_too_thin => "A dining chair’s back is too thinly stuffed for deep buttoning."
    :buttoned_stripe => "Deep buttoning pulls stripes crooked."
    :buttoned_motif => "The folds of deep buttoning would swallow a centered motif."
    :hidden_buttons => "A back cushion would hide deep buttoning."
    :skirt_over_show_wood => "A skirt would hide the wing chair’s polished legs."
    :pleated_nap => "Pressing box pleats would crush the nap."
    :straight_round_wings => "Straight piping puckers round a wing’s curve."
    :plain_back_too_large => too_large_for_plain("outside back", job)
    :plain_seat_too_large => too_large_for_plain("seat", job)
  }
}

fn too_large_for_plain(panel: Str, job: Job) -> Text {
  "Either way round, the {panel} won’t fit plain cloth {cm(job.plain_width)} wide."
}

const in_velvet = Job { frame: :wing, cloth: Sample.velvet.cloth(5000) }

expect instructions([:frame(:club)], in_velvet) == "Change to the club chair"

expect instructions([:choose(:skirt(:bare)), :nap(false), :length(6100)], in_velvet)
  == "Leave off the skirt, use a cloth with no nap and get 6.10\u{a0}m of the cloth"

expect instructions([:choose(:cushions(:seat)), :choose(:skirt(:bare))], in_velvet)
  == "Have just a seat cushion and leave off the skirt"

test "no choice's instruction has a comma, since commas part the steps" (choice: Choice) {
  expect not names(choice).1.contains(",")
}
