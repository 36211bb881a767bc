// Looks for ways to get a job out of a cloth that's too short for it.
import ./barest { a_barest_finish_fits, barest, begins_with_a_finish, can_be_made }
import ./change { Change, apply_all }
import ./choice { Choice, Topic }
import ./cloth { Length }
import ./conflict { is_sound }
import ./effects { a_choice_is_made, after, after_all, choices_keep_the_frame_and_cloth, is_about }
import ./finish { Cushions, Finish, Source }
import ./job { Count, Job }
import ./panels { is_a_possible_set }
import ./plan { length_needed, length_without_waste }

const most_economies_offered = 2

// These go from the trade's usual savings to what a customer would miss most.
const economies: List<Choice> = [
  :outside_back(:plain),
  :platform(:plain),
  :run(:upright),
  :run(:sideways),
  :run(:either),
  :piping(:straight),
  :motif(:centered),
  :motif(:as_it_falls),
  :skirt(:kick_pleat),
  :piping(:contrast),
  :skirt(:bare),
  :back(:smooth),
  :cushions(:seat),
  :cushions(:tight),
]

// The choices that make a barest finish, for when those savings aren't enough.
fn barest_choices(cushions: Cushions, platform: Source) -> List<Choice> {
  [
    :outside_back(:plain),
    :platform(platform),
    :motif(:as_it_falls),
    :piping(:contrast),
    :skirt(:bare),
    :back(:smooth),
    :cushions(cushions),
  ]
}

// A middling choice is only an economy for someone who had chosen a grander one.
fn is_a_step_down(choice: Choice, finish: Finish) -> Bool {
  match choice {
    :piping(:straight) => finish.piping == :bias
    :piping(:contrast) => finish.piping is :straight | :bias
    :motif(:centered) => finish.motif == :everywhere
    :skirt(:kick_pleat) => finish.skirt == :box_pleat
    :cushions(:seat) => finish.cushions == :seat_and_back
    else => not choice.is_in(finish)
  }
}

type Fit = conflict | short(needed: Int) | enough

fn fit_of(job: Job) -> Fit {
  claim (result == :enough) == can_be_made(job)

  if not is_sound(job) { return :conflict }
  needed = length_needed(job)
  if needed <= job.cloth.length { :enough } else { :short(needed) }
}

// The first test only saves searching for a layout that couldn't fit. It isn't proved never to
// turn away one that could, so a claim that a way is found has to rest on fit_of itself.
pub fn fits(job: Job) -> Bool {
  length_without_waste(job) <= job.cloth.length and fit_of(job) == :enough
}

pub spec fn makes_it_fit(way: [Change], job: Job) -> Bool { can_be_made(after_all(way, job)) }

// Each step is a choice of finish, and none is about a topic that's kept.
spec fn changes_other_choices(way: [Change], kept: [Topic]) -> Bool {
  every step in way {
    step is :choose(_) and every topic in kept { not is_about(step, topic) }
  }
}

// For a job that's short as it stands. Covering fewer chairs is never the remedy for an option.
pub fn ways_to_make_do(job: Job) -> List<List<Change>> {
  claim if is_sound(job) and length_needed(job) > job.cloth.length { not result.is_empty() }
  claim if is_sound(job) {
    every way in result { makes_it_fit(way, job) }
  }

  claim if a_barest_finish_fits(job, []) { begins_with_a_finish(result) }
  claim every chairs: Count {
    result.has([:chairs(chairs)]) == (fewer_that_fit(job) == chairs)
  }

  ways = ways_to_fit(job, [])
  fewer = fewer_that_fit(job) else return ways
  ways + [[Change.chairs(fewer)]]
}

// The most chairs, short of the whole set, that the cloth will do with this finish.
fn fewer_that_fit(job: Job) -> Count? {
  claim if result is some(most) { most < job.chairs and will_do(most, job) }
  claim every chairs in (result else 0) + 1..job.chairs { not will_do(chairs, job) }

  for chairs in reverse 1..job.chairs {
    if length_needed(Job { ..job, chairs }) <= job.cloth.length { return chairs }
  }

  none
}

spec fn will_do(chairs: Int, job: Job) -> Bool {
  require 1 <= chairs <= job.chairs

  length_needed(Job { ..job, chairs }) <= job.cloth.length
}

// Single economies come first, or several together if none is enough alone. The last way is to
// find more cloth. The topics in `kept` are left as they are.
pub fn ways_to_fit(job: Job, kept: [Topic]) -> List<List<Change>> {
  claim if is_a_possible_set(job) and length_needed(job) > job.cloth.length {
    not result.is_empty()
  }

  claim if is_sound(job) {
    every way in result { makes_it_fit(way, job) }
  }

  claim if a_barest_finish_fits(job, kept) { begins_with_a_finish(result) }
  claim every way in result { changes_other_choices(way, kept) or way is [:length(_)] }

  steps = steps_down(economies, job, kept)
  var ways = enough_alone(steps, job)
  if ways.is_empty() and enough_together(steps, job) is some(changes) { ways.push(changes) }
  if ways.is_empty() and enough_when_barest(job, kept) is some(changes) { ways.push(changes) }
  if Length.of(length_needed(job)) is some(length) { ways.push([:length(length)]) }
  ways
}

fn steps_down(choices: [Choice], job: Job, kept: [Topic]) -> List<Change> {
  claim changes_other_choices(result, kept)
  claim every choice: Choice {
    result.has(:choose(choice))
      == (choices.has(choice)
        and is_a_step_down(choice, job.finish)
        and not kept.has(choice.topic()))
  }

  choices
    .filter(choice => is_a_step_down(choice, job.finish) and not kept.has(choice.topic()))
    .map(choice => Change.choose(choice))
}

fn enough_alone(steps: [Change], job: Job) -> List<List<Change>> {
  claim every way in result {
    makes_it_fit(way, job) and every step in way { steps.has(step) }
  }

  var ways = List<List<Change>>()
  for step in steps {
    if fits(step.applied_to(job)) { ways.push([step]) }
    if ways.size == most_economies_offered { break }
  }

  ways
}

// Takes each step that saves something, until the job fits.
fn enough_together(steps: [Change], job: Job) -> List<Change>? {
  claim if result is some(way) {
    makes_it_fit(way, job) and every step in way { steps.has(step) }
  }

  var taken = List<Change>(), shortest = length_needed(job)
  for step in steps {
    trial = taken.filter(it => it.topic() != step.topic()) + [step]
    match fit_of(apply_all(trial, job)) {
      :enough => return without_needless(trial, job)
      :short(needed) if needed < shortest => (taken, shortest) = (trial, needed)
      :short(_) | :conflict => continue
    }
  }

  none
}

// Steps that are taken one at a time can miss a finish that fits. One may save nothing until
// another is taken, and plain cloth beneath a cushion keeps the cushion from being given up.
fn enough_when_barest(job: Job, kept: [Topic]) -> List<Change>? {
  claim if a_barest_finish_fits(job, kept) { result is not none }
  claim if result is some(way) { makes_it_fit(way, job) and changes_other_choices(way, kept) }

  if job.finish.cushions != :tight and try_barest_finish(:seat, :plain, job, kept) is some(way) {
    return way
  }

  try_barest_finish(:tight, :own, job, kept)
}

fn try_barest_finish(
  cushions: Cushions,
  platform: Source,
  job: Job,
  kept: [Topic],
) -> List<Change>? {
  proved require cushions == :tight or (cushions == :seat and job.finish.cushions != :tight)
  claim (result is not none) == can_be_made(barest(job, cushions, platform, kept))
  claim if result is some(way) { makes_it_fit(way, job) and changes_other_choices(way, kept) }

  choices = barest_choices(cushions, platform)
  steps = steps_down(choices, job, kept)
  next = apply_all(steps, job)
  prove every choice in choices {
    if steps.has(:choose(choice)) { choice.is_in(next.finish) }
  } by {
    if steps.has(:choose(choice)) { a_choice_is_made(choice, steps, job) }
  }

  proof choices_keep_the_frame_and_cloth(steps, job)
  prove next == barest(job, cushions, platform, kept)
  if fit_of(next) == :enough { without_needless(steps, job) } else { none }
}

// A large saving that came late may have made a small, early one pointless.
fn without_needless(changes: [Change], job: Job) -> List<Change> {
  proved require makes_it_fit(changes, job)
  claim makes_it_fit(result, job) and every step in result { changes.has(step) }

  var needed: List<Change> = changes
  for candidate in reverse changes {
    others = needed.filter(it => it != candidate)
    if fits(apply_all(others, job)) { needed = others }
  }

  // More pieces can happen to pack better, so a change that was needed may not be any longer.
  if needed.size < changes.size { without_needless(needed, job) } else { needed }
}
