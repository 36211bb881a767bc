// The job in hand, and the question that's waiting for an answer, if a change has raised one.
import ./change { Change, apply_all }
import ./conflict { Conflict, conflicts_in, is_sound }
import ./effects {
  a_choice_can_wait, after, after_all, changes_only, choices_keep_the_frame_and_cloth,
  has_the_same_chairs, is_lost, is_overwritten, only_a_frame_changes_the_chairs, size_of,
}
import ./entry { Entry }
import ./job { Job }
import ./losses { Losses, losses_from, takes_nothing_away }
import ./measurements { Measurement }
import ./plan { length_needed }
import ./remedies { Obstacle, concessions_for, frees, is_open, obstacle_to, remedies_for }

pub data Question {
  wanted: Change,
  // It's none if the only reason to ask is that something of the upholsterer's would be lost.
  obstacle: Obstacle?,
  losses: Losses = Losses {},
  // Each offer lists the other changes that would come with the one that's wanted.
  offers: List<List<Change>>,
}

pub type Bench { pub readonly job: Job, pub readonly question: Question? = none }
  // The job never holds a conflict, and nor would it after any offer.
  claim is_sound(@job)
  claim if @question is some(question) {
    every offer in question.offers { is_sound(after_all(offer, after(question.wanted, @job))) }
  }
  // A question gives the true reasons for asking.
  claim if @question is some(question) { question.is_true_of(@job) }
  // A question always has an offer, and each one grants what was wanted.
  claim if @question is some(question) {
    not question.offers.is_empty()
      and every offer in question.offers { grants(offer, question.wanted, @job) }
  }

// It has a reason, and leaves none out. An offer changes other things only if they're in the way.
spec fn Question.is_true_of(self, job: Job) -> Bool {
  asked_for = after(@wanted, job)
  @losses.are_true_of(@wanted, job) and match @obstacle {
    some(obstacle) => obstacle.explains(asked_for)
      and every offer in @offers { not offer.is_empty() }
    none => is_sound(asked_for)
      and not takes_nothing_away(@wanted, job)
      and every offer in @offers { offer.is_empty() }
  }
}

// After the offer, the job has what was wanted, and no conflict. Only an offer of another frame
// changes a measurement or the number of chairs, and only an option's changes the plain width.
spec fn grants(offer: [Change], wanted: Change, job: Job) -> Bool {
  asked_for = after(wanted, job)
  outcome = after_all(offer, asked_for)
  is_sound(outcome)
    and after(wanted, outcome) == outcome
    and (outcome.frame != asked_for.frame or has_the_same_chairs(asked_for, outcome))
    and (wanted is :choose(_) or outcome.plain_width == asked_for.plain_width)
    and if wanted is :choose(choice) { frees(offer, choice, job) }
}

// It's none if the job has a conflict, as one that was saved by hand might.
pub fn Bench.of(job: Job) -> Bench? {
  claim (result is none) == not is_sound(job)
  claim if result is some(bench) { bench.job == job and bench.question is none }

  if is_sound(job) { Bench { job } } else { none }
}

// An older version of the page placed motifs differently, so a job that it saved may now be too
// tall to run sideways. That opens in "whichever way fits", and asks about running it sideways
// again.
pub fn Bench.reopened(job: Job) -> Bench? {
  claim if is_sound(job) {
    result is some(bench) and bench.job == job and bench.question is none
  }

  claim if every conflict: Conflict { conflict.is_in(job) == (conflict == :too_tall_to_turn) } {
    result is some(bench)
      and bench.job == after(:choose(:run(:either)), job)
      and bench.question?.wanted == :choose(:run(:sideways))
  }

  if not Conflict.too_tall_to_turn.is_in(job) { return Bench.of(job) }
  var bench = try Bench.of(Change.choose(:run(:either)).applied_to(job))
  bench.request(:choose(:run(:sideways)))
  bench
}

// Makes the change if nothing stands in its way, and otherwise only asks.
pub fn Bench.request(edit self, wanted: Change) {
  spec asked_for = after(wanted, old @job)
  claim @job == if @question is none { asked_for } else { old @job }
  claim if @question is some(question) { question.wanted == wanted }

  // A change to the chair or the cloth is only questioned if it conflicts, or takes away something
  // of the upholsterer's own.
  spec is_harmless = is_sound(asked_for) and takes_nothing_away(wanted, old @job)
  claim if wanted is not :choose(_) { (@question is none) == is_harmless }

  // A finish is only questioned if it's closed, which it never is if it has no conflict and fits.
  claim if wanted is :choose(choice) { (@question is none) == is_open(choice, old @job) }
  claim if is_harmless and length_needed(asked_for) <= asked_for.cloth.length {
    @job == asked_for and @question is none
  }

  // No earlier choice is dropped without asking.
  claim changes_only([wanted], old @job, @job)

  // Nor does a sample take away any of the upholsterer's own entries.
  claim if wanted is :sample(_) {
    every entry: Entry { not is_overwritten(entry, old @job.cloth, @job.cloth) }
  }

  // Nor does any request take away one of his measurements, unless he has entered another for it.
  claim every measurement: Measurement {
    if is_lost(measurement, old @job, @job) {
      wanted == :measure(measurement, size_of(measurement, @job))
    }
  }

  // The number of chairs only changes to one that he has entered, and that's never questioned.
  claim @job.chairs == old @job.chairs or wanted == :chairs(@job.chairs)
  claim if wanted is :chairs(_) { @question is none }

  // The plain cloth is the workshop's, so no sample, frame or option brings another width.
  claim @job.plain_width == old @job.plain_width or wanted == :plain_width(@job.plain_width)

  question = question_about(wanted, @job) else {
    self = Bench { job: wanted.applied_to(@job) }
    return
  }

  @question = question
}

pub fn Bench.decline(edit self) {
  claim identical(@job, old @job) and @question is none

  @question = none
}

// Takes one of the question's offers. A second press finds no question, and does nothing.
pub fn Bench.accept(edit self, offer: List<Change>) {
  claim @question is none
  claim @job == match old @question {
    some(question) if question.offers.has(offer) =>
      after_all(offer, after(question.wanted, old @job))
    else => old @job
  }

  // The frame, the cloth and the finish stay as they were, but for what was named.
  claim if old @question is some(question) {
    changes_only([question.wanted] + offer, old @job, @job)
  }

  question = @question.take() else return
  if question.offers.has(offer) { @job = question.outcome(offer, @job) }
}

// Makes several changes that were asked for together, if they leave no conflict.
pub fn Bench.make_all(edit self, changes: [Change]) {
  claim if is_sound(after_all(changes, old @job)) {
    @job == after_all(changes, old @job) and @question is none
  } else {
    identical(self, old self)
  }

  claim changes_only(changes, old @job, @job)

  self = Bench.of(apply_all(changes, @job)) else return
}

pub fn Question.outcome(self, offer: [Change], job: Job) -> Job {
  claim result == after_all(offer, after(@wanted, job))

  apply_all(offer, @wanted.applied_to(job))
}

// What would be asked before this change was made, if anything.
pub fn question_about(wanted: Change, job: Job) -> Question? {
  claim if result is none { is_sound(wanted.applied_to(job)) }
  claim if wanted is :choose(choice) { (result is none) == is_open(choice, job) }
  claim if result is some(question) { question.wanted == wanted and question.is_true_of(job) }
  claim if result is some(question) {
    not question.offers.is_empty() and every offer in question.offers { grants(offer, wanted, job) }
  }

  if wanted is :choose(choice) {
    obstacle = try obstacle_to(choice, job)
    offers = remedies_for(choice, job)
    prove every offer in offers { grants(offer, wanted, job) } by {
      a_choice_can_wait(choice, offer, job)
      only_a_frame_changes_the_chairs(offer, after(wanted, job))
    }

    return Question { wanted, obstacle, offers }
  }

  next = wanted.applied_to(job)
  losses = losses_from(wanted, job)
  if is_sound(next) {
    if losses.is_empty() { return none }
    return Question { wanted, obstacle: none, losses, offers: [[]] }
  }

  offers = concessions_for(wanted, job)
  prove every offer in offers { grants(offer, wanted, job) } by {
    choices_keep_the_frame_and_cloth(offer, next)
  }

  Question { wanted, obstacle: :conflicts(conflicts_in(next)), losses, offers }
}
