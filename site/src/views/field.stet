// A field for a number, which shows the job's own value again once an entry has been dealt with.
import ../number_field { NumberField }
import ../undo_keys
import ../workshop

// Fields that are given the same `refusal` share it, so only the latest of theirs shows.
pub view Field(field: NumberField, edit refusal: Text?) {
  live number = field.shown_for(workshop.job)
  live shown = @number else ""
  live frame = if field.is_about_the_chair() { some(workshop.job.frame) } else { none }

  // A refusal is out of date once the number changes, or the frame that sets its limits.
  task forget_refusal {
    restart on @number, @frame

    @refusal = none
  }

  fn enter(entry: Str) {
    change = field.change_for(entry, workshop.job) catch refused {
      @refusal = refused.message
      return
    }

    @refusal = none
    workshop.request(change)
  }

  // The browser's own undo would bring back an earlier entry's text, without entering it. So the
  // keys are only left to it while something is being typed.
  fn press(key: KeyEvent, text: Str) {
    if text == @shown { undo_keys.press_with_nothing_typed(key) }
  }

  // Its menus have that undo too.
  fn before_edit(change: TextEvent, text: Str) {
    if text == @shown and change.input_type == "historyUndo" { change.prevent_default() }
  }

  <label>
    <span class="caps">{field.label()}</span>
    <span class="input">
      <input
        aria-label={field.label()}
        inputmode="decimal"
        autocomplete="off"
        placeholder="none"
        disabled={@number is none}
        value={@shown}
        on.keydown={press(event, value)}
        on.beforeinput={before_edit(event, value)}
        on.change={enter(value)}
      />
      {field.unit()}
    </span>
  </label>
}

pub view RefusalNote(refusal: Text?) {
  if refusal is some(message) { <p class="refusal" role="alert">{message}</p> }
}
