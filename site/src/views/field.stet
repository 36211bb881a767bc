// A field for a number, which shows the job's own value again once an entry has been dealt with.
import ../rules/units { with_unit }

pub view Field(label: Str, unit: Str, shown: Str, applies: Bool = true, on.enter: Text) {
  <label>
    <span class="caps">{label}</span>
    <span class="input">
      <input
        aria-label={label}
        inputmode="decimal"
        autocomplete="off"
        placeholder="none"
        disabled={not applies}
        value={shown}
        on.change={on.enter(value)}
      />
      {unit}
    </span>
  </label>
}

pub fn refusal_of(entry: Str, label: Str, reason: Str) -> Text {
  "{label} wasn’t changed to “{entry.first_bytes(20)}”. {reason}"
}

pub fn advice_on(limits: Str, unit: Str) -> Text {
  "Give {with_unit(limits, unit)}, to the nearest millimeter."
}
