// Suggests ways to make do, when the cloth is too short.
import ../rules/change { apply_all }
import ../rules/economies { ways_to_make_do }
import ../workshop
import ./question { Offer }

pub view Shortage() {
  if workshop.plan.own.length > workshop.job.cloth.length {
    <section class="shortage" aria-labelledby="make-do">
      <h2 id="make-do" class="caps">"To make it fit"</h2>
      // Each way has a button of its own, so a press on one can't end as a click on another.
      for way in ways_to_make_do(workshop.job) key way {
        <Offer
          changes={way}
          outcome={apply_all(way, workshop.job)}
          on.click={workshop.make_do(way)}
        />
      }
    </section>
  }
}
