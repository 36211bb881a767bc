// The exploded line drawing, whose numbers are those in the cutting layout.
import ../drawing/balloons { Balloon, balloon_radius, balloons_for }
import ../drawing/chair { exploded }
import ../drawing/shape { Shape }
import ../drawing/space { bounds_of, path_on_paper, path_through }
import ../spotlight { Lightable }
import ../workshop
import ./marks { Marks }

pub view ExplodedChair() {
  live chair = workshop.job.chair()
  live finish = workshop.job.finish
  live panels = workshop.plan.panels
  live shapes = exploded(@chair, @finish)
  live spots = @shapes.flat_map(shape => shape.pulled_out(shape.points()))
  live radius = balloon_radius(bounds_of(@spots))
  live numbers = balloons_for(@panels, @shapes, @radius)
  live bounds = bounds_of(@spots + @numbers.map(it => it.center))

  <figure id="exploded">
    <svg
      viewBox={@bounds.view_box(1.2 * @radius)}
      role="img"
      aria-label="{@chair.frame.label}, exploded"
    >
      for i, shape in @shapes key i { <PulledOut shape={shape}/> }
      for balloon in @numbers key balloon.number { <Number balloon={balloon} radius={@radius}/> }
    </svg>
    <figcaption>
      <b class="caps">"Fig. 1"</b>
      if spotlight.panel is some(lit) {
        chairs = workshop.job.chairs
        <mark>
          "No. {lit.number}, {lit.part.label.lower_ascii()}: cut {chairs * lit.count}"
          if chairs > 1 { ", which is {lit.count} for each chair" }
          "."
        </mark>
      } else {
        "{@chair.frame.label}, exploded. Pick out a panel to find it on the roll."
      }
    </figcaption>
  </figure>
}

view PulledOut(shape: Shape) {
  offset = shape.pull.on_paper()

  <Lightable
    part={shape.part}
    class.timber={shape.part is none}
    transform="translate({offset.x} {offset.y})"
  >
    <path class="outline" d={shape.facets.map(facet => facet.path()).join("")}/>
    for i, facet in shape.facets key i {
      <path
        class="facet"
        class.shaded={facet.shade() > 0.45}
        class.wrong-side={not facet.faces_us()}
        d={facet.path()}
      />
    }
    <Marks shape={shape}/>
    if shape.part == :piping {
      <path class="cord-edge" d={path_on_paper(shape.points())}/>
      <path class="cord" d={path_on_paper(shape.points())}/>
    }
  </Lightable>
}

view Number(balloon: Balloon, radius: F64) {
  (center, target) = (balloon.center, balloon.target)

  <Lightable part={workshop.plan.part_numbered(balloon.number)} class="balloon">
    <path d={path_through([target, center])}/>
    <circle class="dot" cx={target.x} cy={target.y} r={radius / 6.0}/>
    <circle cx={center.x} cy={center.y} r={radius}/>
    <text x={center.x} y={center.y} font-size={radius * 1.15}>"{balloon.number}"</text>
  </Lightable>
}
