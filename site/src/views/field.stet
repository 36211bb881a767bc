// A field for a number, which shows the job's own value again once an entry has been dealt with.
import ../rules/units { with_unit }
import ../undo_keys

pub view Field(label: Str, unit: Str, shown: Str, applies: Bool = true, on.enter: Text) {
  // The browser's own undo would bring back an earlier entry's text, without entering it. So the
  // keys are only left to it while something is being typed.
  fn press(key: KeyEvent, text: Str) {
    if text == shown { undo_keys.press(KeyEvent { ..key, in_text_field: false }) }
  }

  // Its menus have that undo too.
  fn before_edit(change: TextEvent, text: Str) {
    if text == shown and change.input_type == "historyUndo" { change.prevent_default() }
  }

  <label>
    <span class="caps">{label}</span>
    <span class="input">
      <input
        aria-label={label}
        inputmode="decimal"
        autocomplete="off"
        placeholder="none"
        disabled={not applies}
        value={shown}
        on.keydown={press(event, value)}
        on.beforeinput={before_edit(event, value)}
        on.change={on.enter(value)}
      />
      {unit}
    </span>
  </label>
}

pub fn refusal_of(entry: Str, label: Str, reason: Str) -> Text {
  "{label} wasn’t changed to “{entry.first_bytes(20)}”. {reason}"
}

pub fn advice_on(limits: Str, unit: Str) -> Text {
  "Give {with_unit(limits, unit)}, to the nearest millimeter."
}
