// The frames, each with the length that it would take in the present cloth and finish.
import ../rules/bench { question_about }
import ../rules/change { Change }
import ../rules/frame { Frame }
import ../rules/plan { length_needed }
import ../rules/units { meters }
import ../workshop
import ./sketch { Sketch }

pub view FramePicker() {
  <div class="tiles" role="group" aria-label="Frames">
    for frame in Frame.all { <FrameTile frame={frame}/> }
  </div>
}

view FrameTile(frame: Frame) {
  live next = Change.frame(frame).applied_to(workshop.job)
  live asks = question_about(:frame(frame), workshop.job) is not none

  <button
    class="plain tile"
    aria-label={frame.label}
    aria-describedby="takes-{frame.name}"
    aria-pressed={workshop.job.frame == frame}
    on.click={workshop.request(:frame(frame))}
  >
    <Sketch frame={frame}/>
    <span>{frame.label.cut(' ').0}</span>
    <small id="takes-{frame.name}">
      if not @asks {
        needed = length_needed(@next)
        <span class.too-long={needed > @next.cloth.length}>{meters(needed)}</span>
      } else {
        <i>"asks first"</i>
      }
    </small>
  </button>
}
