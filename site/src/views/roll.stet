// The cutting layout. It's drawn in millimeters, with the cut end of the roll on the left and the
// near selvedge at the bottom.
import extra/zoomable { Zoomable }
import ../rules/layout { Cut, Layout }
import ../rules/piece { Area, seam_allowance }
import ../rules/units { cm, meters, with_unit }
import ../spotlight { Lightable }
import ../workshop
import ./weave { Weave, own_weave, plain_weave }

pub view CuttingLayout() {
  <figure id="own-roll">
    <Roll
      weave={own_weave}
      label="Cutting layout"
      layout={workshop.plan.own}
      brought={workshop.job.cloth.length}
    />
    <figcaption>
      <b class="caps">"Fig. 3"</b>
      "Cutting layout, on cloth {cm(workshop.job.cloth.width)} wide. Each tag points to its panel’s top. "
      "Cut on the solid line, and sew on the dashed one, {cm(seam_allowance)} inside."
      if workshop.job.cloth.step_along() > 1 {
        " Set the tape’s zero {cm(workshop.job.cloth.repeat_along / 2)} before a motif’s center."
      }
      if workshop.job.cloth.step_across() > 1 {
        " A motif’s center has to be {cm(workshop.job.cloth.width / 2)} from the edge."
      }
      if workshop.job.cloth.has_nap { " The nap smooths from left to right." }
    </figcaption>
  </figure>
  if workshop.plan.plain.length > 0 {
    plain = workshop.plan.plain
    <figure id="plain-roll">
      <Roll weave={plain_weave} label="Plain cloth layout" layout={plain} brought={plain.length}/>
      <figcaption>
        <b class="caps">"Fig. 4"</b>
        "Cut these from the workshop’s plain cloth, {cm(plain.cloth.width)} wide."
      </figcaption>
    </figure>
  }
}

view Roll(weave: Int, label: Str, layout: Layout, brought: Int) {
  width = Int(layout.cloth.width)

  // A long remnant runs off the edge of the figure, so that the panels stay large enough to read.
  shown = max(max(layout.length, min(brought, layout.length * 5 / 4)), 9 * width / 2)
  on_show = min(brought, shown * 11 / 10)

  // Lettering is measured in this, so it's the same size however long the roll is.
  em = shown / 80

  <div class="table-top">
    <Zoomable label={label}>
      <svg
        class="roll"
        viewBox="{-em} {-width - 3 * em} {shown + 2 * em} {width + 7 * em}"
        font-size={em}
        role="img"
        aria-label="{label}, {meters(layout.length)} long"
      >
        <defs><Weave number={weave} cloth={layout.cloth}/></defs>
        <g transform="rotate(-90)" fill="url(#weave-{weave})">
          <rect class="cloth" width={width} height={on_show}/>
          for i, cut in layout.cuts key i { <CutPiece cut={cut}/> }
          if layout.length > brought {
            <rect class="missing" y={brought} width={width} height={layout.length - brought}/>
          }
        </g>
        for i, cut in layout.cuts key i { <Tag cut={cut} em={em}/> }
        <Dimension length={layout.length} y={-width - em} em={em}/>
        if layout.length > brought {
          <text
            class="cloth-end"
            x={brought}
            y={7 * em / 2}
            text-anchor={if brought > shown / 2 { "end" } else { "start" }}
          >
            "The cloth ends at {meters(brought)}"
          </text>
        }
        <Tape length={shown} em={em}/>
      </svg>
    </Zoomable>
  </div>
}

view CutPiece(cut: Cut) {
  <Lightable part={workshop.plan.part_numbered(cut.piece.number)} class="piece">
    <Outline class="cut" area={cut.area} inset={0}/>
    <Outline class="seam" area={cut.area} inset={seam_allowance}/>
  </Lightable>
}

view Outline(area: Area, inset: Int, ...rect) {
  <rect
    x={area.near + inset}
    y={area.start + inset}
    width={area.far - area.near - 2 * inset}
    height={area.end - area.start - 2 * inset}
    ...
  />
}

view Tag(cut: Cut, em: Int) {
  (along, across) = tag_place(cut, em)
  narrowest = min(cut.area.end - cut.area.start, cut.area.far - cut.area.near)
  radius = (narrowest * 2 / 5).clamp(em * 6 / 10, em * 9 / 10)

  <g class="tag" transform="translate({along} {-across}) scale({F64(radius) / 10.0})">
    <path
      transform="rotate({if cut.heading == :upright { -90 } else { 0 }})"
      d="M0 -15.5L7.7 -6.4A10 10 0 1 1 -7.7 -6.4z"
    />
    <text class.long={cut.piece.section is not none}>{cut.piece.label()}</text>
  </g>
}

// Narrow pieces lie closer together than their tags are wide, so those tags are staggered.
fn tag_place(cut: Cut, em: Int) -> (Int, Int) {
  area = cut.area
  (along, across) = (area.end - area.start, area.far - area.near)
  if along < 2 * em and across > 5 * em {
    return (area.start + along / 2, area.near + across * (1 + area.start / along % 3) / 4)
  }

  if across < em and along > 5 * em {
    return (area.start + along * (1 + area.near / across % 4) / 5, area.near + across / 2)
  }

  (area.start + along / 2, area.near + across / 2)
}

view Dimension(length: Int, y: Int, em: Int) {
  <g class="dimension">
    <path d="M0 {y}H{length}M0 {y - em / 2}v{em * 3 / 2}M{length} {y - em / 2}v{em * 3 / 2}"/>
    <text transform="translate({length / 2})" y={y - em / 2}>{meters(length)}</text>
  </g>
}

view Tape(length: Int, em: Int) {
  step = length.ceil_div(16_000)

  <g class="tape">
    <path d="M0 {em / 2}H{length}"/>
    for tick in 0..=length / (100 * step) {
      x = tick * 100 * step
      <path d="M{x} {em / 2}v{if tick % 5 == 0 { em * 2 / 3 } else { em / 3 }}"/>
      if tick % 10 == 0 {
        <text x={x} y={em * 9 / 4}>{with_unit("{x / 1000}", "m")}</text>
      }
    }
  </g>
}
