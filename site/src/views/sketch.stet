// A small line drawing of a frame in its plainest finish.
import ../drawing/chair { assembled }
import ../drawing/shape { Shape, assembled_bounds }
import ../rules/finish { Finish }
import ../rules/frame { Frame }
import ../rules/measurements { Chair }

pub view Sketch(frame: Frame) {
  live shapes = assembled(Chair.typical(frame), Finish {})

  <svg viewBox={assembled_bounds(@shapes).view_box(20.0)} aria-hidden="true">
    <Lines shapes={@shapes}/>
  </svg>
}

pub view Lines(shapes: List<Shape>) {
  for i, facet in shapes.flat_map(shape => shape.facets) key i {
    if facet.faces_us() { <path d={facet.path()}/> }
  }
}
