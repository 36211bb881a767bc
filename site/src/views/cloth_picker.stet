// The customer's cloth: a sample to start from, and its measurements. Also the plain cloth's width.
import ../number_field { NumberField }
import ../rules/cloth { Pattern, Sample }
import ../rules/units
import ../workshop
import ./field { Field, RefusalNote }
import ./weave { Swatch }

pub view ClothPicker() {
  live cloth = workshop.job.cloth

  <div class="tiles" role="group" aria-label="Sample cloths">
    for sample in Sample.all {
      <button
        class="plain tile"
        aria-pressed={@cloth.look == sample}
        on.click={workshop.request(:sample(sample))}
      >
        <Swatch sample={sample}/>
        {sample.label}
      </button>
    }
  </div>
  <div class="measures">
    <ClothField field={:length}/>
    <ClothField field={:width}/>
    <label>
      <span class="caps">"Pattern"</span>
      <select
        aria-label="Pattern"
        value={@cloth.pattern}
        on.change={workshop.request(:pattern(value))}
      >
        for pattern in Pattern.all { <option value={pattern.name}>{pattern.label}</option> }
      </select>
    </label>
    <ClothField field={:repeat_along}/>
    <ClothField field={:repeat_across}/>
    <label class="nap">
      <input type="checkbox" checked={@cloth.has_nap} on.change={workshop.request(:nap(checked))}/>
      "Has a nap"
    </label>
    if @cloth.step_across() > 1 {
      <p class="advice">
        "Measure a width that has a motif in the middle"
        if @cloth.step_along() > 1 {
          ", and the length from {units.cm(@cloth.repeat_along / 2)} before a motif’s center"
        }
        "."
      </p>
    }
  </div>
}

pub view PlainWidthField() {
  <div class="plain-width">
    <ClothField field={:plain_width}/>
  </div>
}

// Each of these has a refusal of its own.
view ClothField(field: NumberField) {
  var refusal: Text? = none

  <Field field={field} refusal={edit @refusal}/>
  <RefusalNote refusal={@refusal}/>
}
