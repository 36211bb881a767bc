// The chair as it would look, covered with the pieces in the layout.
import ../drawing/chair { assembled }
import ../drawing/drape { drape_of }
import ../drawing/facet { Facet }
import ../drawing/shape { Shape, assembled_bounds }
import ../drawing/space { path_on_paper, path_through }
import ../rules/panels { Panel, source_of }
import ../workshop
import ./marks { Marks }
import ./weave { own_weave, plain_weave }

pub view FinishedChair() {
  live job = workshop.job
  live shapes = assembled(@job.chair(), @job.finish)

  <figure id="finished">
    <svg
      class="dye-{@job.cloth.look.name}"
      viewBox={assembled_bounds(@shapes).view_box(40.0)}
      role="img"
      aria-label="{@job.frame.label}, covered"
    >
      for i, shape in @shapes key i { <Covered shape={shape}/> }
    </svg>
    <figcaption><b class="caps">"Fig. 2"</b>"Made up, from these very pieces."</figcaption>
  </figure>
}

view Covered(shape: Shape) {
  facets = shape.facets.filter(facet => facet.faces_us())
  panel = workshop.plan.panels.first_where(it => shape.part == it.part)
  piping = workshop.job.finish.piping

  <g>
    <path class="outline" d={facets.map(facet => facet.path()).join("")}/>
    for i, facet in facets key i {
      if panel is some(found) {
        <Cloth facet={facet} panel={found} twin={shape.twin}/>
      } else {
        <path class="wood" d={facet.path()}/>
      }
      <path class="shade" d={facet.path()} opacity={facet.shade() * 0.5}/>
    }
    <Marks shape={shape}/>
    if piping != :unpiped {
      cords = shape.cords.map(cord => path_on_paper(cord)).join("")
      <path class="cord-edge" d={cords}/>
      <path class="cord" class.contrast={piping == :contrast} d={cords}/>
    }
  </g>
}

// The patterns themselves are in the layouts' figures.
view Cloth(facet: Facet, panel: Panel, twin: Int) {
  drape = drape_of(workshop.plan, panel, twin)
  number = if source_of(panel.part, workshop.job.finish) == :own { own_weave } else { plain_weave }

  <path
    d="{path_through(drape.outline_on_roll(facet))}z"
    transform={drape.onto(facet)}
    fill="url(#weave-{number})"
    stroke="url(#weave-{number})"
    stroke-width="3"
  />
}
