// The cutting layout. It's drawn in millimeters, with the cut end of the roll on the left and the
// near selvedge at the bottom.
import extra/zoomable { Zoomable }
import ../drawing/stretches { Stretch, span_for, stretches_of }
import ../drawing/tags { Tag, tags_in }
import ../rules/layout { Cut, Layout }
import ../rules/piece { Area, seam_allowance }
import ../rules/units { cm, meters, with_unit }
import ../spotlight { Lightable }
import ../workshop
import ./weave { Weave, own_weave, plain_weave }

pub view CuttingLayout() {
  <figure id="own-roll">
    <Roll
      weave={own_weave}
      label="Cutting layout"
      layout={workshop.plan.own}
      brought={workshop.job.cloth.length}
    />
    <figcaption>
      <b class="caps">"Fig. 3"</b>
      "Cutting layout, on cloth {cm(workshop.job.cloth.width)} wide. Each tag points to its panel’s top. "
      "Cut on the solid line, and sew on the dashed one, {cm(seam_allowance)} inside."
      if workshop.job.finish.piping == :straight {
        " Piping strips that lie side by side share a tag."
      }
      if workshop.job.cloth.step_along() > 1 {
        " Set the tape’s zero {cm(workshop.job.cloth.repeat_along / 2)} before a motif’s center."
      }
      if workshop.job.cloth.step_across() > 1 {
        " A motif’s center has to be {cm(workshop.job.cloth.width / 2)} from the edge."
      }
      if workshop.job.cloth.has_nap { " The nap smooths from left to right." }
    </figcaption>
  </figure>
  if workshop.plan.plain.length > 0 {
    plain = workshop.plan.plain
    <figure id="plain-roll">
      <Roll weave={plain_weave} label="Plain cloth layout" layout={plain} brought={plain.length}/>
      <figcaption>
        <b class="caps">"Fig. 4"</b>
        "Cut these from the workshop’s plain cloth, {cm(plain.cloth.width)} wide."
      </figcaption>
    </figure>
  }
}

view Roll(weave: Int, label: Str, layout: Layout, brought: Int) {
  span = span_for(layout, brought)

  <div class="table-top">
    <Zoomable label={label}>
      <div class="roll" role="img" aria-label="{label}, {meters(layout.length)} long">
        for i, stretch in stretches_of(layout, span) key i {
          <RollStretch
            weave={weave}
            layout={layout}
            brought={brought}
            stretch={stretch}
            span={span}
          />
        }
      </div>
    </Zoomable>
  </div>
}

view RollStretch(weave: Int, layout: Layout, brought: Int, stretch: Stretch, span: Int) {
  width = Int(layout.cloth.width)
  (is_first, is_last) = (stretch.start == 0, stretch.end >= layout.length)

  // Lettering is measured in this, so it's the same size however long the roll is.
  em = span / 80

  // The cloth is cropped just past a break, to keep a line that's on it. Its ends use the margin.
  left = if is_first { -em } else { stretch.start - em / 12 }
  right = if is_last { stretch.end + 2 * em } else { stretch.end + em / 12 }

  <svg
    class="stretch"
    viewBox="{stretch.start - em} {-width - 3 * em} {span + 2 * em} {width + 7 * em}"
    font-size={em}
  >
    if is_first {
      <defs><Weave number={weave} cloth={layout.cloth}/></defs>
    }
    <Cropped x={left} y={-width - em} width={right - left} height={width + 2 * em}>
      <g transform="rotate(-90)" fill="url(#weave-{weave})">
        <rect class="cloth" width={width} height={min(brought, right + em)}/>
        for i, cut in layout.cuts.filter(cut => stretch.shows(cut)) key i { <CutPiece cut={cut}/> }
        if min(layout.length, stretch.end) > brought {
          <rect class="missing" y={brought} width={width} height={layout.length - brought}/>
        }
      </g>
    </Cropped>
    <g>
      for i, tag in tags_in(stretch, layout.cuts, em) key i { <PieceTag tag={tag}/> }
    </g>
    <Dimension length={layout.length} stretch={stretch} y={-width - em} em={em}/>
    if layout.length > brought and stretch.start < brought <= stretch.end {
      <text
        class="cloth-end"
        x={brought}
        y={7 * em / 2}
        text-anchor={if brought > stretch.start + span / 2 { "end" } else { "start" }}
      >
        "The cloth ends at {meters(brought)}"
      </text>
    }
    <Tape stretch={stretch} em={em}/>
  </svg>
}

view Cropped(x: Int, y: Int, width: Int, height: Int, children: view()) {
  <svg x={x} y={y} width={width} height={height} viewBox="{x} {y} {width} {height}">children()</svg>
}

view CutPiece(cut: Cut) {
  <Lightable part={workshop.plan.part_numbered(cut.piece.number)} class="piece">
    <Outline class="cut" area={cut.area} inset={0}/>
    <Outline class="seam" area={cut.area} inset={seam_allowance}/>
  </Lightable>
}

view Outline(area: Area, inset: Int, ...rect) {
  <rect
    x={area.near + inset}
    y={area.start + inset}
    width={area.far - area.near - 2 * inset}
    height={area.end - area.start - 2 * inset}
    ...
  />
}

view PieceTag(tag: Tag) {
  label = tag.cut.piece.label()

  <g class="tag" transform="translate({tag.along} {-tag.across}) scale({F64(tag.radius) / 10.0})">
    <path
      transform="rotate({if tag.cut.heading == :upright { -90 } else { 0 }})"
      d="M0 -15.5L7.7 -6.4A10 10 0 1 1 -7.7 -6.4z"
    />
    <text class.long={label.size > 2}>{label}</text>
  </g>
}

// The line runs through every stretch, and has an arrowhead wherever it goes on in the next.
view Dimension(length: Int, stretch: Stretch, y: Int, em: Int) {
  end = min(length, stretch.end)

  <g class="dimension">
    <path d="M{stretch.start} {y}H{end}"/>
    if stretch.start == 0 {
      <path d="M0 {y - em / 2}v{em * 3 / 2}"/>
      <text transform="translate({end / 2})" y={y - em / 2}>{meters(length)}</text>
    }
    if end == length {
      <path d="M{end} {y - em / 2}v{em * 3 / 2}"/>
    } else {
      <path d="M{end - em} {y - em / 3}L{end} {y}L{end - em} {y + em / 3}"/>
    }
  </g>
  if end < length {
    <text class="continued" x={end} y={y - 2 * em / 3}>"continues below"</text>
  }
}

view Tape(stretch: Stretch, em: Int) {
  <g class="tape">
    <path d="M{stretch.start} {em / 2}H{stretch.end}"/>
    for tick in stretch.start.ceil_div(100)..=stretch.end / 100 {
      x = tick * 100
      <path d="M{x} {em / 2}v{if tick % 5 == 0 { em * 2 / 3 } else { em / 3 }}"/>
      if tick % 10 == 0 {
        <text x={x} y={em * 9 / 4}>{with_unit("{x / 1000}", "m")}</text>
      }
    }
  </g>
}
