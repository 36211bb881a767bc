// The measurements of the customer's own chair.
import ../rules/measurements { Chair, Measurement, back_above_arm, measurements_of }
import ../rules/units { cm, in_cm, read_cm }
import ../workshop
import ./field { Field, advice_on, refusal_of }
import ./measuring_guide { MeasuringGuide }

pub view ChairFields() {
  var refusal: Text? = none
  live chair = workshop.job.chair()

  task forget_refusal {
    restart on @chair

    @refusal = none
  }

  fn measure(measurement: Measurement, entry: Str) {
    mm = read_cm(entry)
    if mm is some(given) and @chair.remeasured(measurement, given) is not none {
      @refusal = none
      workshop.request(:measure(measurement, given))
    } else {
      @refusal = refusal_of(entry, measurement.label, reason_against(mm, measurement, @chair))
    }
  }

  <div class="sizes">
    for measurement in measurements_of(@chair.frame) {
      <Field
        label={measurement.label}
        unit="cm"
        shown={in_cm(measurement.on(@chair))}
        on.enter={measure(measurement, value)}
      />
    }
  </div>
  <div class="guide">
    if @refusal is some(refusal) { <p class="refusal" role="alert">{refusal}</p> }
    <MeasuringGuide chair={@chair}/>
  </div>
}

// An entry that's within its own limits can only have been refused for the back and the arm.
fn reason_against(entry: Int?, measurement: Measurement, chair: Chair) -> Text {
  if entry is some(mm) and measurement.allows(mm, chair.frame) {
    other = if measurement == :back { Measurement.arm } else { Measurement.back }
    return "The back must be at least {cm(back_above_arm)} higher than the arm, "
      + "and the {other.label.lower_ascii()} is {cm(other.on(chair))}."
  }

  (least, most) = measurement.limits(chair.frame)
  advice_on("{in_cm(least)} to {in_cm(most)}", "cm")
}
