// The customer's cloth: a sample to start from, and its measurements. Also the plain cloth's width.
import ../rules/change { Change }
import ../rules/cloth { Length, Pattern, RepeatAcross, RepeatAlong, Sample, Width }
import ../rules/units
import ../workshop
import ./field { Field, advice_on, refusal_of }
import ./weave { Swatch }

table Measure   | label: Str          | unit: Str | limits: Str {
  length        | "Length"            | "m"       | "0.1 to 1000"
  width         | "Usable width"      | "cm"      | "75 to 320"
  repeat_along  | "Repeat along"      | "cm"      | "1 to 150"
  repeat_across | "Repeat across"     | "cm"      | "1 to 72"
  plain_width   | "Plain cloth width" | "cm"      | "75 to 320"
}

// It's none if the entry isn't a number within the measure's limits.
fn Measure.change_to(self, entry: Str) -> Change? {
  match self {
    :length => :length(try Length.of(try units.read_meters(entry)))
    :width => :width(try Width.of(try units.read_cm(entry)))
    :repeat_along => :repeat_along(try RepeatAlong.of(try units.read_cm(entry)))
    :repeat_across => :repeat_across(try RepeatAcross.of(try units.read_cm(entry)))
    :plain_width => :plain_width(try Width.of(try units.read_cm(entry)))
  }
}

pub view ClothPicker() {
  live cloth = workshop.job.cloth

  <div class="tiles" role="group" aria-label="Sample cloths">
    for sample in Sample.all {
      <button
        class="plain tile"
        aria-pressed={@cloth.look == sample}
        on.click={workshop.request(:sample(sample))}
      >
        <Swatch sample={sample}/>
        {sample.label}
      </button>
    }
  </div>
  <div class="measures">
    <MeasureField measure={:length} mm={@cloth.length}/>
    <MeasureField measure={:width} mm={@cloth.width}/>
    <label>
      <span class="caps">"Pattern"</span>
      <select
        aria-label="Pattern"
        value={@cloth.pattern}
        on.change={workshop.request(:pattern(value))}
      >
        for pattern in Pattern.all { <option value={pattern.name}>{pattern.label}</option> }
      </select>
    </label>
    <MeasureField
      measure={:repeat_along}
      mm={@cloth.repeat_along}
      applies={@cloth.step_along() > 1}
    />
    <MeasureField
      measure={:repeat_across}
      mm={@cloth.repeat_across}
      applies={@cloth.step_across() > 1}
    />
    <label class="nap">
      <input type="checkbox" checked={@cloth.has_nap} on.change={workshop.request(:nap(checked))}/>
      "Has a nap"
    </label>
    if @cloth.step_across() > 1 {
      <p class="advice">
        "Measure a width that has a motif in the middle"
        if @cloth.step_along() > 1 {
          ", and the length from {units.cm(@cloth.repeat_along / 2)} before a motif’s center"
        }
        "."
      </p>
    }
  </div>
}

pub view PlainWidthField() {
  <div class="plain-width">
    <MeasureField measure={:plain_width} mm={workshop.job.plain_width}/>
  </div>
}

view MeasureField(measure: Measure, mm: Int, applies: Bool = true) {
  var refused: Text? = none
  live shown = if not applies {
    ""
  } else if measure == :length {
    units.in_meters(mm)
  } else {
    units.in_cm(mm)
  }

  task forget_refusal {
    restart on mm, applies

    @refused = none
  }

  fn enter(entry: Str) {
    @refused = entry
    workshop.request(measure.change_to(entry) else return)
    @refused = none
  }

  <Field
    label={measure.label}
    unit={measure.unit}
    shown={@shown}
    applies={applies}
    on.enter={enter(value)}
  />
  if @refused is some(refused) {
    <p class="refusal" role="alert">
      {refusal_of(refused, measure.label, advice_on(measure.limits, measure.unit))}
    </p>
  }
}
