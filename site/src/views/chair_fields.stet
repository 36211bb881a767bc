// The measurements of the customer's own chair, and how many there are.
import ../rules/measurements { Chair, Measurement, back_above_arm, measurements_of }
import ../rules/units { cm, in_cm, read_cm }
import ../words
import ../workshop
import ./field { Field, advice_on, refusal_of }
import ./measuring_guide { MeasuringGuide }

pub view ChairFields() {
  var refusal: Text? = none
  live chair = workshop.job.chair()
  live chairs = workshop.job.chairs

  task forget_refusal {
    restart on @chair, @chairs

    @refusal = none
  }

  fn measure(measurement: Measurement, entry: Str) {
    mm = read_cm(entry)
    if mm is some(given) and @chair.remeasured(measurement, given) is not none {
      @refusal = none
      workshop.request(:measure(measurement, given))
    } else {
      @refusal = refusal_of(entry, measurement.label, reason_against(mm, measurement, @chair))
    }
  }

  fn count(entry: Str) {
    most = @chair.frame.largest_set()
    if entry.trim().to_int() is some(number) and 1 <= number <= most {
      @refusal = none
      workshop.request(:chairs(number))
    } else {
      @refusal = refusal_of(entry, "Number of chairs", "Give a whole number from 1 to {most}.")
    }
  }

  <div class="sizes">
    for measurement in measurements_of(@chair.frame) {
      <Field
        label={measurement.label}
        unit="cm"
        shown={in_cm(measurement.on(@chair))}
        on.enter={measure(measurement, value)}
      />
    }
    <Field label="Number of chairs" unit="" shown="{@chairs}" on.enter={count(value)}/>
  </div>
  <div class="guide">
    if @refusal is some(refusal) { <p class="refusal" role="alert">{refusal}</p> }
    <MeasuringGuide chair={@chair}/>
    <p class="advice assumed">{words.assumptions(@chair)}</p>
  </div>
}

// An entry that's within its own limits can only have been refused for the back and the arm.
fn reason_against(entry: Int?, measurement: Measurement, chair: Chair) -> Text {
  if entry is some(mm) and measurement.allows(mm, chair.frame) {
    other = if measurement == :back { Measurement.arm } else { Measurement.back }
    return "The back must be at least {cm(back_above_arm)} higher than the arm, "
      + "and the {other.label.lower_ascii()} is {cm(other.on(chair))}."
  }

  (least, most) = measurement.limits(chair.frame)
  advice_on("{in_cm(least)} to {in_cm(most)}", "cm")
}
