// The job in words, which stands in for the controls on a printout.
import ../rules/choice { Topic }
import ../rules/cloth { Cloth, Sample }
import ../rules/measurements { Chair, measurements_of }
import ../rules/units { cm }
import ../words
import ../workshop

pub view Ticket(...p) {
  job = workshop.job
  finish = Topic.all.map(topic => words.label(topic.chosen_in(job.finish)))

  <p ...>
    <b>"{job.frame.label}. Number of chairs: {job.chairs}. "</b>
    "{sizes(job.chair())}. {words.assumptions(job.chair())} "
    "{describe(job.cloth)}. {finish.join(". ")}."
    if workshop.plan.plain.length > 0 { " Plain cloth width {cm(job.plain_width)}." }
  </p>
}

fn sizes(chair: Chair) -> Text {
  measurements_of(chair.frame).map(it => "{it.label} {cm(it.on(chair))}").join(". ")
}

fn describe(cloth: Cloth) -> Text {
  var text = "{cloth.pattern.label} cloth, {cm(cloth.width)} wide"
  if cloth.step_across() > 1 { text += ", repeating every {cm(cloth.repeat_across)} across" }
  if cloth.step_along() > 1 { text += " and {cm(cloth.repeat_along)} along" }
  if cloth.has_nap { text += ", with a nap" }
  text
}

expect describe(Sample.ticking.cloth(1000))
  == "Stripe cloth, 137\u{a0}cm wide, repeating every 9.5\u{a0}cm across"

expect describe(Sample.damask.cloth(1000))
  .ends_with("46.5\u{a0}cm across and 64\u{a0}cm along, with a nap")
