// The answer to the customer's question.
import ../rules/units { meters }
import ../words
import ../workshop

pub view Verdict() {
  live needed = workshop.plan.own.length
  live brought = workshop.job.cloth.length
  live plain = workshop.plan.plain.length
  live is_short = @needed > @brought

  <div class="verdict" class.short={@is_short} role="status">
    <div class="ruling">
      <strong class="stamp">
        if @is_short { "Not enough" } else { "Enough cloth" }
      </strong>
      <span class="set">"for {words.chairs(workshop.job.chairs)}"</span>
    </div>
    <dl>
      <Figure label="Layout takes" length={@needed}/>
      <Figure label="Customer has" length={@brought}/>
      <Figure
        label={if @is_short { "Short by" } else { "To spare" }}
        length={(@brought - @needed).abs()}
      />
      if @plain > 0 { <Figure label="Plain cloth" length={@plain}/> }
    </dl>
  </div>
}

view Figure(label: Str, length: Int) {
  <div><dt class="caps">{label}</dt><dd>{meters(length)}</dd></div>
}
