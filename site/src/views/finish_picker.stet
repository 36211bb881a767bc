// The finish's options. Each says what it would cost, or why it can't be had and what would free
// it.
import browser
import icons { Icon }
import ../rules/bench { question_about }
import ../rules/change { Change }
import ../rules/choice { Choice, Topic }
import ../rules/plan { length_needed }
import ../rules/units { meters }
import ../words
import ../workshop

pub view FinishPicker() {
  <p class="advice">"Press a crossed-out option to take it with the change that frees it."</p>
  for topic in Topic.all {
    <fieldset>
      <legend class="caps">{topic.label}</legend>
      for i, choice in topic.choices() key i {
        <Option choice={choice} id="option-{topic.name}-{i}" note_id="note-{topic.name}-{i}"/>
      }
    </fieldset>
  }
}

// This isn't a radio button, since an arrow key would then raise a question at each closed option.
view Option(choice: Choice, id: HtmlName, note_id: HtmlName) {
  live change = Change.choose(choice)
  live next = @change.applied_to(workshop.job)
  live is_chosen = choice.is_in(workshop.job.finish)
  live question = if @is_chosen { none } else { question_about(@change, workshop.job) }

  // Leaving a field enters what was typed there, which can move the options. So an option takes the
  // focus from one only once its click has landed, and gives way if the entry raises a question.
  action choose() {
    skip if running

    document.element("button#{id}").focus(prevent_scroll: true)
    await next_draw()
    if workshop.question is none { workshop.request(@change) }
  }

  <button
    id={id}
    class="plain option"
    class.closed={@question is not none}
    aria-pressed={@is_chosen}
    aria-label={words.label(choice)}
    aria-describedby={note_id}
    on.mousedown={if document.query_selector("input:focus") is not none { event.prevent_default() }}
    on.click={choose()}
  >
    <span class="mark">
      if @question is not none { <Icon name={icons.x}/> }
    </span>
    <span class="name">{words.label(choice)}</span>
    if @question is some(question) {
      <span class="why" id={note_id}>
        <span class="reason">{words.explain(question, workshop.job)}</span>
        if question.offers.first() is some(offer) {
          <span class="remedy">"To free it: {words.instructions(offer, workshop.job)}."</span>
        }
      </span>
    } else {
      <span class="cost" id={note_id}>
        if not @is_chosen {
          {difference(length_needed(@next) - workshop.plan.own.length)}
        }
      </span>
    }
  </button>
}

fn difference(extra: Int) -> Text {
  if extra == 0 { return "same length" }
  if extra > 0 { "+{meters(extra)}" } else { "saves {meters(-extra)}" }
}
