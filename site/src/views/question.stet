// Asks before a change that needs something else to give way.
import widgets/dialog
import ../rules/change { Change }
import ../rules/job { Job }
import ../rules/plan { length_needed }
import ../rules/units { meters }
import ../words
import ../workshop

pub view QuestionDialog() {
  question = workshop.question else return

  <dialog.AlertDialog
    aria-labelledby="question"
    aria-describedby="question-reason"
    on.close={workshop.decline()}
  >
    <div class="question">
      <p class="caps">"Something has to give"</p>
      <h2 id="question">{words.heading(question, workshop.job)}</h2>
      <p id="question-reason">{words.explain(question, workshop.job)}</p>
      if question.obstacle is not none { <p class="caps">"Go ahead, and also"</p> }
      for i, offer in question.offers key i {
        <Offer
          changes={offer}
          outcome={question.outcome(offer, workshop.job)}
          on.click={workshop.accept(offer)}
        />
      }
      <button class="primary" autofocus on.click={workshop.decline()}>
        "Leave everything as it was"
      </button>
    </div>
  </dialog.AlertDialog>
}

pub view Offer(changes: List<Change>, outcome: Job, ...button) {
  dropped = changes
    .filter_map(change => change.topic())
    .map(topic => "“{words.label(topic.chosen_in(workshop.job.finish))}”")
  needed = length_needed(outcome)

  <button class="plain offer" ...>
    <strong>
      if changes.is_empty() { "Go ahead" } else { "{words.instructions(changes, workshop.job)}" }
    </strong>
    <small>
      if not dropped.is_empty() { "Drops {dropped.join(" and ")}. " }
      "The layout then takes {meters(needed)}"
      if needed > outcome.cloth.length {
        ", which is {meters(needed - outcome.cloth.length)} more than there is"
      }
      "."
    </small>
  </button>
}
