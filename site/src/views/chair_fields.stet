// The measurements of the customer's own chair, and how many there are.
import ../rules/measurements { measurements_of }
import ../words
import ../workshop
import ./field { Field, RefusalNote }
import ./measuring_guide { MeasuringGuide }

pub view ChairFields() {
  // There's room over the guide for one refusal, so these fields share it.
  var refusal: Text? = none
  live chair = workshop.job.chair()

  <div class="sizes">
    for measurement in measurements_of(@chair.frame) {
      <Field field={:measure(measurement)} refusal={edit @refusal}/>
    }
    <Field field={:chairs} refusal={edit @refusal}/>
  </div>
  <div class="guide">
    <RefusalNote refusal={@refusal}/>
    <MeasuringGuide chair={@chair}/>
    <p class="advice assumed">{words.assumptions(@chair)}</p>
  </div>
}
